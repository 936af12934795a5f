# Notes

## Rules that must always hold
1. A snapped endpoint never moves farther than the tolerance.
2. If two manholes lie equally close to an endpoint, its segment is held, and only a reviewer chooses between them.
3. No accepted segment flows uphill, or falls less than the minimum slope for its diameter.
4. No accepted invert is above the ground at its manhole minus the required cover.
5. A proposed manhole joins the network only when a reviewer confirms it.
6. Nothing that a crew uploaded is lost: the file is kept as it was sent, and each of its segments is accepted, superseded, retired, rejected with a reason, or still waiting.
7. A waiting segment is never stranded: either a reviewer has a decision to make on it, or the service is taking it further.
8. A segment is judged by its own row's numbers, the standards for its diameter and the ground at its own manholes, and the reason for a rejection is true.
9. Confirming a proposal never puts a manhole within the tolerance of an existing one.
10. A tied end is never left with a list other than the existing manholes that are nearest to it.
11. A reviewer can end any segment's wait, and that rejection is final.
12. No pipe joins the network beside another between the same two manholes unless a reviewer decided that it should.
13. A pipe leaves the network only by a reviewer's decision, and its record is kept.
14. A replacement never leaves both pipes in the network, or neither, whatever else happens at that moment.
15. A pipe that's accepted on a corrected manhole was checked at the corrected position.
16. A manhole that's already in the network never moves.
17. Sending back an unchanged sheet never lets in a row that a reviewer rejected.
18. Replacing a whole upload never takes out a pipe that one of its rows was rejected for duplicating.
19. No correction moves a proposal farther than 5 m, or than the tolerance if that's larger.

## Other rules
- A bad row is rejected alone. A file is refused whole, and isn't kept, if it isn't CSV, lacks or repeats a column, has a cell that may hide a row, even in its header, or has no segments or too many.
- A quote mark that has only spaces before it in its cell refuses the file, as does text after a closing quote.
- A line break in a cell is an LF, a CR or both. The sheet of rejected rows writes it as one space in any `detail`, and in a crew's own cell only if that would have the sheet refused.
- A number in a file is never rounded: a row with one finer than a millimeter is rejected.
- A row is bad if a cell that's read has over 100 bytes. Only the first 120 or so are shown, though the original file has them all.
- In the sheet of rejected rows, one that had a cell too many or too few has a `?` after each number, and is rejected again until the crew takes those off.
- A file may have several columns named `reason`, and any of them can make a row `resent`. The cell has to be just that word, in lower case, apart from spaces around it.
- Blank rows and unknown columns are ignored, as is the case of a column's name.
- An upload's id has up to 100 letters, digits, dots, dashes and underscores, and all crews share one set of ids.
- A row that can't be read, flows uphill or has no minimum slope is rejected before snapping, so it proposes no manhole.
- An endpoint snaps to an existing manhole even if a proposed one is closer. With no existing one near, it shares the proposals within the tolerance, and only makes its own if there are none.
- A segment is judged by the settings at the time of its upload, and a confirmation by the tolerance at the time of confirming.
- A pending segment is snapped again just before it's accepted, so a manhole that was added meanwhile can take an end, or make a tie.
- While the elevation service fails, segments wait for as long as it takes, or until a reviewer rejects them. A try is due at most ten minutes after the last, but only a few are made each second while they fail.
- A second survey of a pipe is rejected as a duplicate if an accepted pipe has the same id, manholes, diameter and inverts. One that differs in its id or numbers, even by 1 mm or with its ends swapped, is conflicting.
- A conflicting segment is snapped again whenever it's judged again. It keeps the ground that it shows, however long it has waited, unless an end moves, and is then checked afresh, so it isn't a duplicate of a pipe at the manholes that it has left.
- A decision that's both `no_conflict` and `outdated` answers `no_conflict`. In the moment between losing its last conflict and being judged again, a segment can still be accepted by `/keep-both`.
- Replacing a whole upload goes by how things stood when the call began. It has every outdated conflicting segment of that upload snapped again, whether or not its id matches a pipe's.
- An upload is earlier than another if it was saved first, whatever the clock said. Those from before there were conflicts go by their times.
- A pipe that's taken out shows who did that as `reviewed_by`, and still shows what it `replaces`.
- A rejected segment has one reason, which is the first that was found.
- An endpoint with no manhole waits until every proposal within the tolerance is decided, and is then snapped like any other. Its segment is rejected if that leaves no manhole within the tolerance: as `manhole_moved` if one of the proposals that it last listed was confirmed out of its reach, and otherwise as `manhole_rejected`.
- A corrected manhole counts only at its corrected position. That's where it has to be clear of other manholes, and where it can take or tie an end, even one that wasn't waiting for it.
- A decision's body and query are checked before its manhole, segment or upload is looked up, so a bad one answers 400 even if that's unknown or decided. A null coordinate or an unknown field is bad, as it is for registering.
- Where a decision takes no body, `{}` may have white space and any content type. A `?` with nothing after it isn't a query parameter.
- A proposal that's made after the endpoint's row counts too, but is listed with it only once its segment is snapped again, as when one of its earlier proposals is decided.
- A decision on a proposal is final, but a later upload can propose the same place again. A proposal stays open even if its segments have been rejected.
- A reviewer can choose only among the tied manholes, and the choice gives way if a closer one is added before the segment is accepted.
- Each start of the service snaps again any tie that's out of date, such as one that an earlier release saved.
- A reviewer's choice stands against a later manhole that's just as close, so that doesn't make a conflicting segment outdated.
- A manhole that's registered or confirmed within a tied end's own tolerance has both ends of that segment snapped again a moment later, even while the elevation service fails. Until then, a reviewer chooses from the old list. Registering doesn't by itself change any other waiting segment.
