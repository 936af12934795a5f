# Reviews

## 2027-01-07, of b16a0dd

One bug, which only delays segments. No wrong answer, lost data or panic was seen.

**Tried,** on the built server with a fake elevation service: odd CSV, numbers and ids; uploading the sheet of rejected rows again; odd bodies for a correction; strangers and each role; paging; odd, failing and hanging elevation answers; a cut-off upload, a second server on the same data, and a change of settings. For size: 12 full files at once with a kill, 500,000 segments waiting for one corrected proposal, 10,000 manholes at one position, and 100 twin pipes. Six random runs, with four callers and two kills each, were checked from outside for tolerance, slope, cover, ties and lost files.

### Bug: a point that the elevation service fails holds up the upload's other segments for minutes

**Input.** With the default settings, register `M0` to `M10000`, with `Mi` at (50i, 0). Upload 10,000 rows, where row i, from 0, is `Si,50i,0,98.5,50(i+1),0,98.2,200`. The elevation service answers 500 at once to any call that has a manhole whose i ends in 50, and 100 m for every point otherwise.

**Right answer.** The 200 segments at those manholes wait, and the other 9,800 are accepted without a long wait. README.md says that a point that the service refuses "holds up only its own segments". If it answers `null` for the same points, those 9,800 are accepted in under a second.

**What it did.** After two minutes, all 10,000 were still `awaiting_elevation`. The last sound one was accepted after seven to eight minutes. Other failures take longer:

| Rows | The service | Segments with good points | Accepted |
|-|-|-|-|
| 100 | doesn't answer a call with `M50` for 70 s | 98 | none after 6 minutes, all after 22 |
| 1,000 | does that for each i that ends in 50 | 980 | none after 16 minutes, 500 after 25 |
| 10,000 | answers 422 at once if i mod 50 is under 40 | 1,800 | none after 15 minutes, 1,167 after 25 |

The last two runs were stopped at 25 minutes. Other uploads weren't held up in any of them.

### For the owner to decide

Each of these was seen, and the documents or the tickets allow it.

1. **Replacing a whole upload can take out a pipe that the same survey found again.** The network has a 200 mm pipe from A to B with a blank id. A re-survey has that very row, and a 600 mm twin, also with a blank id. The first is rejected as a duplicate, so `POST /uploads/ID/replace` puts the twin in the 200 mm pipe's place, though the crew saw both. Should a duplicate in the same upload leave the pair to a reviewer?
2. **A slip in a correction is final.** Confirming a proposal at (0, 50) with `{"x":0,"y":502}` answers 200, leaves a manhole there for good, and rejects its segment as `manhole_moved`. A small correction can cost a segment too: moving a proposal 0.1 m rejected one whose end was 0.45 m from it on the other side. This is the open question in NOTES.md.
3. **Retiring a pipe can let in an older survey of it.** With `y2025` and `y2026` both conflicting, retiring the pipe as abandoned accepted `y2025` with no review, and left `y2026` conflicting. The reviewer has to reject both first to get no pipe there.
4. **Ditto marks can hide a row without warning.** In a file written by hand, a lone `"` as the last cell of two rows in a row reads as one quoted cell. The upload answers 201, and the second row is neither a segment nor in rejected.csv. That's valid CSV, and the original file is kept. Should a cell with a line break be flagged?
5. **A wide pipe can pass with its top above the ground.** A 2,000 mm pipe whose invert is 1 m down is accepted. README.md gives this limit, and the owner settled it earlier.
6. **A manhole that's added later can split the network.** A pipe that was surveyed to (50.4, 10) is accepted on D at (50, 10). Once E is registered at (50.4, 10), a re-survey of that pipe is accepted on E with no conflict, so the network has it twice.
7. **Small things.** A row of just commas above the header refuses the file with "the column upstream_x is missing", though an empty line there is ignored. The id `'98-12` is read as `98-12`. A manhole can be registered as `..`, or with a line break in its id, and is then listed but can't be fetched by that id.

## 2027-01-07, second review, of 333fb0c

The code is the same as above, and this looks where that review didn't. Two bugs: one lets in a pipe that a reviewer turned down, and the other only delays segments. No panic was seen.

**Tried,** on the built server with a fake elevation service:
- **Stored data:** a journal or an original file that's cut short, altered or missing; writes that fail for lack of room; a data folder that's linked, or replaced while in use; and data from three earlier releases (fc08564, c16fad9 and 4e535b3), with a rollback to each.
- **Size:** 510,000 manholes and a million segments, with paging and a restart; both quotas; and sending a file again at each quota.
- **The elevation service:** five-minute outages (401, 502, 503, hanging) and the recovery; a long `Retry-After`; and one that's slow, flaky, serial, limited to 100 points, or limited in its rate.
- **Other:** cover that's exact, and 1 mm short, at 9,999 heights; the sheet of rejected rows after reviewers' decisions; joined and very wide files; odd ids in paths; bad settings; idempotency keys; a changed password and a restart; and disabling a crew in mid-upload.

### Bug: sending the sheet back unmended lets in a pipe that a reviewer rejected

**Input.** With the default settings and the ground at 100 m, register A at (0, 0). A crew uploads `first` with the row `S1,0,0,98.5,50,0,98.2,200`, which proposes a manhole. A reviewer rejects row 2 with the note "a private drain", and confirms the proposal. The crew downloads `/uploads/first/rejected.csv`, and uploads it unchanged as `again`.

**Right answer.** S1 is rejected again, or at least stays out of the network. README.md says that "a sheet that isn't mended is rejected again". A crew that mends other rows and sends the whole sheet back, as README.md invites, sends this row too.

**What it did.** Row 2 of `again` was `accepted` a moment later, with no reviewer's decision and no warning, though the row itself said `by_reviewer` and "a private drain". Row 2 of `first` stayed rejected. The same happened in two other ways:
- The segment was rejected by hand while it was `awaiting_elevation`.
- The sheet had a `duplicate` of a pipe that a reviewer then retired as "dug up". Sending the sheet put that pipe back in the network.

The tickets make a rejection final only for its own segment, and say that nothing duplicates a retired pipe. So the owner may prefer to narrow README.md's sentence, and warn the crews.

### Bug: a rate limit at the elevation service makes a 20-second job take over 8 minutes

**Input.** With the default settings, register `M0` to `M2000`, with `Mi` at (50i, 0). Upload 2,000 rows, where row i, from 0, is `Si,50i,0,98.5,50(i+1),0,98.2,200`. The elevation service answers 100 m for every point, but takes one call a second: it answers 429 at once, with no `Retry-After`, to a call that comes within a second of the last one that it served.

**Right answer.** All 2,000 are accepted in not much more than 20 s, since they take 20 calls and no point is refused. With no limit they take 0.2 s. No document promises a time, and tries did stay within NOTES.md's ten minutes, but this is minutes where seconds would do.

**What it did.** The last segments were accepted after 513 s. The last four calls were served at 129, 130, 257 and 513 s, and the service was idle nearly all that time.

| Rows | A call that's too early gets | The limit allows | It took |
|-|-|-|-|
| 1,000 | 429 | 10 s | 63 s |
| 9,999 | 429 | 100 s | 18, 28 and 28 minutes, in three runs |
| 9,999 | 503 | 100 s | 28 minutes |
| 9,999 | 429 with `Retry-After: 1` | 100 s | 187 s |

### For the owner to decide

Each of these was seen, and no document rules it out.

1. **A request that's slightly wrong can make a final decision.** `POST /uploads/2026/replace` with `{"upload":"2025","row":2}`, which is the body for replacing one pipe, ignored the body and replaced all 1,500. `POST /manholes/ID/confirm?x=0.2&y=50` ignored the position, and confirmed the manhole uncorrected. Should both answer 400?
2. **Reading the network during a replacement can show both pipes.** With 1,500 pipes, replacing the upload between two pages of `GET /segments?status=accepted` gave 2,500 in all, and nothing says that the list changed. The stored network was right, but paging is the only way to export it.
3. **A lost original can't be put back by sending it again.** If its file on disk is missing or damaged, the download answers 503. Uploading the same file under the same id answers 200, and the download still answers 503.
4. **Two files that are joined are both read by the first header.** The second header is a `bad_row`, and the rows after it go on. Where it had the two ends' coordinates in the other order, a pipe was accepted flowing the wrong way. Should a second header refuse the file?
5. **A journal that's cut short just after a kill passes for a crash.** With half of it gone, the server started with two of five uploads, and logged only that it had removed 7 KB of incomplete lines. After a clean stop, or a kill 70 s after the last write, it refused to start. This is the store library's way, and README.md says nothing of backups.
6. **One row with over 1,000 cells refuses the whole file,** with a 400, even if they're blank. Neither README.md nor NOTES.md gives that limit.
