# Reviews

## 2027-01-07, of b16a0dd

One bug, which only delays segments. No wrong answer, lost data or panic was seen.

**Tried,** on the built server with a fake elevation service: odd CSV, numbers and ids; uploading the sheet of rejected rows again; odd bodies for a correction; strangers and each role; paging; odd, failing and hanging elevation answers; a cut-off upload, a second server on the same data, and a change of settings. For size: 12 full files at once with a kill, 500,000 segments waiting for one corrected proposal, 10,000 manholes at one position, and 100 twin pipes. Six random runs, with four callers and two kills each, were checked from outside for tolerance, slope, cover, ties and lost files.

### Bug: a point that the elevation service fails holds up the upload's other segments for minutes

**Input.** With the default settings, register `M0` to `M10000`, with `Mi` at (50i, 0). Upload 10,000 rows, where row i, from 0, is `Si,50i,0,98.5,50(i+1),0,98.2,200`. The elevation service answers 500 at once to any call that has a manhole whose i ends in 50, and 100 m for every point otherwise.

**Right answer.** The 200 segments at those manholes wait, and the other 9,800 are accepted without a long wait. README.md says that a point that the service refuses "holds up only its own segments". If it answers `null` for the same points, those 9,800 are accepted in under a second.

**What it did.** After two minutes, all 10,000 were still `awaiting_elevation`. The last sound one was accepted after seven to eight minutes. Other failures take longer:

| Rows | The service | Segments with good points | Accepted |
|-|-|-|-|
| 100 | doesn't answer a call with `M50` for 70 s | 98 | none after 6 minutes, all after 22 |
| 1,000 | does that for each i that ends in 50 | 980 | none after 16 minutes, 500 after 25 |
| 10,000 | answers 422 at once if i mod 50 is under 40 | 1,800 | none after 15 minutes, 1,167 after 25 |

The last two runs were stopped at 25 minutes. Other uploads weren't held up in any of them.

### For the owner to decide

Each of these was seen, and the documents or the tickets allow it.

1. **Replacing a whole upload can take out a pipe that the same survey found again.** The network has a 200 mm pipe from A to B with a blank id. A re-survey has that very row, and a 600 mm twin, also with a blank id. The first is rejected as a duplicate, so `POST /uploads/ID/replace` puts the twin in the 200 mm pipe's place, though the crew saw both. Should a duplicate in the same upload leave the pair to a reviewer?
2. **A slip in a correction is final.** Confirming a proposal at (0, 50) with `{"x":0,"y":502}` answers 200, leaves a manhole there for good, and rejects its segment as `manhole_moved`. A small correction can cost a segment too: moving a proposal 0.1 m rejected one whose end was 0.45 m from it on the other side. This is the open question in NOTES.md.
3. **Retiring a pipe can let in an older survey of it.** With `y2025` and `y2026` both conflicting, retiring the pipe as abandoned accepted `y2025` with no review, and left `y2026` conflicting. The reviewer has to reject both first to get no pipe there.
4. **Ditto marks can hide a row without warning.** In a file written by hand, a lone `"` as the last cell of two rows in a row reads as one quoted cell. The upload answers 201, and the second row is neither a segment nor in rejected.csv. That's valid CSV, and the original file is kept. Should a cell with a line break be flagged?
5. **A wide pipe can pass with its top above the ground.** A 2,000 mm pipe whose invert is 1 m down is accepted. README.md gives this limit, and the owner settled it earlier.
6. **A manhole that's added later can split the network.** A pipe that was surveyed to (50.4, 10) is accepted on D at (50, 10). Once E is registered at (50.4, 10), a re-survey of that pipe is accepted on E with no conflict, so the network has it twice.
7. **Small things.** A row of just commas above the header refuses the file with "the column upstream_x is missing", though an empty line there is ignored. The id `'98-12` is read as `98-12`. A manhole can be registered as `..`, or with a line break in its id, and is then listed but can't be fetched by that id.
