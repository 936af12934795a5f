# Sewer segment snapping service

This HTTP service rebuilds a city's sewer records from field surveys. Crews upload files of the pipe segments that they measured. The service snaps each end of a segment to the nearest manhole within a tolerance, and fetches the height of the ground there from the city's elevation service. The pipe joins the network if it flows downhill, is steep enough for its diameter, and lies deep enough. Otherwise the crew is told why it was rejected.

Reviewers decide what the service can't: whether a new manhole is real, which of two equally close manholes a pipe reaches, and whether a new survey replaces a pipe's record.

## A first survey

You need Stet, Python 3 and curl. Run these commands in one shell, from the project's folder.

Build the service, which takes about a minute, and start it. `demo/flat_ground.py` stands in for the city's elevation service, and says that the ground is at 100 m everywhere.

```sh
stet build
python3 demo/flat_ground.py 9000 &
ground=$!
DATA=$(mktemp -d) ELEVATION_URL=http://127.0.0.1:9000 \
  ADMIN_NAME=admin ADMIN_PASSWORD='a long password' tmp/main &
server=$!
until curl -s -o /dev/null 127.0.0.1:8080/healthz; do sleep 1; done
```

Log in, and define `api` to call the service as the admin.

```sh
token=$(curl -s 127.0.0.1:8080/login --json '{"name":"admin","password":"a long password"}' |
  sed 's/.*"token":"\([^"]*\)".*/\1/')
api() {
  route=$1; shift
  curl -s -w '\n' -H "Authorization: Bearer $token" "127.0.0.1:8080$route" "$@"
}
```

Register two manholes, upload a survey of three pipes, and wait for it to be checked.

```sh
api /manholes --json '{"manholes":[{"id":"A","x":0,"y":0},{"id":"B","x":50,"y":0}]}'
api /uploads/elm-street -X PUT --data-binary @- <<END
id,upstream_x,upstream_y,upstream_invert,downstream_x,downstream_y,downstream_invert,diameter_mm
S1,0.1,0.2,98.5,49.9,0,98.2,200
S2,50,0,98.2,100,0,97.9,200
S3,50,0,98.2,0,0,98.5,200
END
until api /uploads/elm-street | grep -q '"awaiting_elevation":0'; do sleep 1; done
api /uploads/elm-street/segments
api /uploads/elm-street/rejected.csv
```

S1 has snapped to A and B, and is `accepted`. S3 is rejected because it flows uphill. S2 ends where there's no manhole, so it has proposed one. Confirm that, and the network has both S1 and S2.

```sh
proposal=$(api '/manholes?status=proposed' | sed 's/.*"id":"\([^"]*\)".*/\1/')
api "/manholes/$proposal/confirm" -X POST
until api /uploads/elm-street | grep -q '"accepted":2'; do sleep 1; done
api '/segments?status=accepted'
```

Stop both programs when you're done.

```sh
kill $server $ground
```

## Survey files

A survey is a CSV file with the columns of the example, in any order. The `id` column is optional, and an id has up to 100 bytes of UTF-8. Coordinates are meters on the city's map grid, and not degrees. An invert is the height of the pipe's inside bottom, in meters above the elevation service's datum. Both have up to three decimals. Rows are numbered as in a spreadsheet, so the header is row 1.

You choose each upload's id, and it's safe to send the same file again under it. A file may have 4 MiB and 10,000 segments. An account may upload 500,000 segments and 1 GiB in all.

A quote mark after other text in an unquoted cell is ordinary text, as in `8" clay`. One at the start of a cell opens a quoted cell, which may span lines. Ditto marks (`"`) in two rows would read as one such cell, and a row would be lost. So a cell that has a line break, and at least as many commas as separate the header's columns, refuses the file. The reply is a 400 that names the line where that row begins.

## What becomes of a segment

A segment waits in one of the first four statuses, until it's accepted or rejected.

| `status` | Meaning |
|-|-|
| `held` | An end is equally close to several manholes, listed as `tied`. |
| `awaiting_manhole` | An end has no manhole nearby, only those listed as `proposed`. |
| `awaiting_elevation` | Both ends are snapped, and the ground is being fetched. |
| `conflicting` | It's sound, but an accepted pipe joins the same two manholes. |
| `accepted` | It's in the network. |
| `superseded` | A reviewer put another segment in its place. |
| `retired` | A reviewer took it out of the network. |
| `rejected` | It stays out, and has a `reason` and a `detail` in words. |

| `reason` | Meaning |
|-|-|
| `bad_row` | A cell can't be read, or there are too many or too few. |
| `resent` | The row was rejected before, as described below. |
| `unknown_diameter` | No minimum slope is set for so narrow a pipe. |
| `uphill` | The downstream invert is above the upstream one. |
| `zero_length` | Both ends snap to the same place. |
| `too_flat` | It falls less than the minimum slope for its diameter. |
| `too_shallow` | An invert has less than the required cover. |
| `no_ground` | The elevation service has no data at one of its manholes. |
| `duplicate` | An accepted pipe has the same id, manholes, diameter and inverts. |
| `manhole_rejected` | A reviewer rejected the manhole that was proposed for an end. |
| `manhole_moved` | A reviewer confirmed that manhole out of the end's reach. |
| `by_reviewer` | A reviewer rejected the segment. |

### Mending rejected rows

`GET /uploads/ID/rejected.csv` is a sheet of the rows that have been rejected so far, with their reasons. A crew can mend it, and upload it under a new id. Its rows are judged afresh, mended or not, so one may also be accepted because the manholes, the ground or the settings have changed.

The exception is a row that says `by_reviewer`, `duplicate` or `resent` in a column named `reason`. It's rejected at once as `resent`, and proposes nothing. Only a wrong count of cells comes before this reason. Clear that cell to have the row judged afresh.

## Reviewing

Decisions are final, so each answers 400 to any query parameter, and changes nothing. Rejecting a proposal, keeping both pipes and replacing a whole upload do the same for any body but an empty one or `{}`. No decision waits for the elevation service.

Below, `SEGMENT` stands for `/uploads/ID/segments/ROW`.

### Proposed manholes

An end with no manhole nearby proposes one. `POST /manholes/ID/confirm` adds it to the network, and its segments go on. After `POST /manholes/ID/reject`, its ends snap to any manholes in their reach, or else their segments are rejected.

A confirmation may correct the position, with both `x` and `y` in its body. That may move the proposal by at most 5 m, or by the current tolerance if that's larger. The manhole keeps its id, and shows where it was proposed as `proposed_at`. Its pipes are measured from the corrected position and get their ground there, but still show the coordinates that were surveyed. If that position is beyond the tolerance of a waiting end, and no other manhole is in reach, the segment is rejected as `manhole_moved`.

A confirmation answers 409 with the first of these that applies:
- `decided` means that the manhole isn't an open proposal.
- `too_far` means that the correction is too long.
- `too_close` means that an existing manhole is within the tolerance, or exactly at it, and names the nearest. If the message speaks of "the corrected position", check that position and confirm again. A proposal that's itself too close can be rejected.

### Ties

`POST SEGMENT/resolve` settles a held segment, with a manhole's id in `upstream`, `downstream` or both. A manhole that's registered or confirmed meanwhile joins the tie a moment later if it's just as close, and takes the end if it's closer.

### Second surveys of a pipe

A sound segment is conflicting if an accepted pipe joins its manholes, in either direction. Its `conflicts` lists the pipes that are there now, each with its `upload`, `row`, `id`, `diameter_mm`, `upstream_invert` and `downstream_invert`. A moment after those change, the segment is rejected if it repeats one of them, and goes on by itself if none is left.

`POST SEGMENT/replace` accepts it in the place of one of its conflicts, which the body gives by `upload` and `row`. The new pipe names the old one in `replaces`, and the old one names it in `replaced_by`. `POST SEGMENT/keep-both` accepts it beside its conflicts, as for twin pipes.

Both answer 409 `no_conflict` if the segment isn't conflicting, now repeats an accepted pipe, or names a pipe that isn't among its conflicts. They answer 409 `outdated` if a manhole that was added meanwhile would take or tie an end, and the segment is then snapped and checked again.

`POST /uploads/ID/replace` settles a whole re-survey, and says how many conflicting segments it `replaced` and `left`. It passes over those that would get either 409. Any other replaces a pipe if all of these hold:
- Exactly one of its conflicts has its id. Two blank ids are equal.
- That pipe is from an earlier upload.
- No row of this upload has been rejected as that pipe's duplicate.
- No other conflicting segment of this upload has that id and those manholes.

### Rejecting and retiring

`POST SEGMENT/reject` rejects any waiting segment, with a `note`. Its proposals stay open. A segment that isn't waiting answers 409 `decided`.

`POST SEGMENT/retire` takes an accepted pipe out of the network, with a `note` that becomes its `detail`. Any other segment answers 409 `not_accepted`.

A retired or superseded pipe still shows its numbers, manholes and ground, and `reviewed_by` says who took it out. Nothing conflicts with it or duplicates it, and its manholes stay.

## Routes

The roles are `crew`, `reviewer` and `admin`, and each can do all that the one before can.

| Route | Role | What it does |
|-|-|-|
| `GET /healthz` | none | Says that the service is up. |
| `POST /login` | none | Logs in with `name` and `password`. |
| `POST /logout` | crew | Logs out. |
| `POST /password` | crew | Changes `old_password` to `password`. |
| `PUT /uploads/ID` | crew | Uploads a survey. |
| `GET /uploads`, `GET /uploads/ID` | crew | Shows uploads, newest first, with a count for each status. |
| `GET /uploads/ID/file` | crew | Downloads the original file. |
| `GET /uploads/ID/rejected.csv` | crew | Downloads the rejected rows. |
| `GET /uploads/ID/segments`, `GET SEGMENT` | crew | Shows an upload's segments. |
| `GET /segments?status=STATUS` | crew | Lists segments. The network is those that are `accepted`. |
| `GET /manholes?status=STATUS` | crew | Lists manholes that are `existing` (the default), `proposed` or `rejected`. |
| `GET /manholes/ID` | crew | Shows a manhole. |
| `POST /manholes` | reviewer | Registers up to 10,000 existing manholes, all or none. |
| `POST /manholes/ID/confirm`, `…/reject` | reviewer | Decides a proposal. |
| `POST SEGMENT/resolve`, `…/reject`, `…/replace`, `…/keep-both`, `…/retire` | reviewer | Decides a segment. |
| `POST /uploads/ID/replace` | reviewer | Settles a whole re-survey. |
| `GET /members` | reviewer | Lists the accounts. |
| `POST /members` | admin | Adds an account with a `name`, `password` and `role`. |
| `POST /members/ID/disable` | admin | Disables an account. |

A list comes in pages of 100 items, or up to 1,000 with `?limit=`, but fewer if they're large. If a page has `next`, send that as `?from=` to get more.

## Settings

The service reads these environment variables. A segment is judged by the settings at the time of its upload, and by the ground as it was when it was fetched. An accepted pipe isn't checked again when those change.

| Setting | Default | Meaning |
|-|-|-|
| `ELEVATION_URL` | required | The city's elevation service |
| `ADMIN_NAME`, `ADMIN_PASSWORD` | | The first account |
| `SNAP_TOLERANCE` | `0.5` | How far an endpoint may move, in meters |
| `REQUIRED_COVER` | `1` | How far below the ground an invert has to be, in meters |
| `MIN_SLOPES` | in src/standards.stet | The minimum slope for each diameter |
| `HOST`, `PORT` | `127.0.0.1`, `8080` | Where it listens |
| `DATA` | `data` | Its data folder |

`MIN_SLOPES` pairs diameters in millimeters with slopes in percent, as in `100:2,150:1,200:0.4`. A size in between has the narrower one's slope, and one below them all is rejected.

### The elevation service

The service calls `POST $ELEVATION_URL/elevations` with up to 200 points, as in `{"points":[{"x":0.000,"y":0.000}]}`, and expects `{"elevations":[100.25]}` in the same order. A `null`, or a height beyond ±9,000 m such as -9999, means that there's no data at that point, and its segments are rejected. An error never means "no data", whatever its status. After any failure the segments wait, and the call is tried again until it works or a reviewer rejects them.

Unless the elevation service is off or busy, a call that fails is followed by one for a single point. If that's answered, the failed call is split in two at once, and otherwise after its third try. So a point that's refused at once holds up only its own segments. If 1% of a full file's manholes are refused, the other segments are judged within a minute. If every call fails, that file causes fewer than 10,000 calls in the first five minutes.

## Limits

**In files**
- Ditto marks can hide a row if the second is in an earlier column than the first. Write the values out, and compare the upload's count of `segments` with the file.
- Files that are joined into one are all read by the first header, so upload them separately.
- A row of over 1,000 cells refuses the file, as does a row of commas above the header. Delete the extra cells, or that row.
- A level pipe, or one with both ends at one point, still proposes manholes. Reject any that aren't real.

**In the network**
- Cover is measured to the invert, so a wide pipe can pass with its top above the ground. Slope is taken over the horizontal distance between the two manholes.
- A row that's `resent`, or still awaits the ground, doesn't spare its pipe when a whole upload is replaced. Decide twin pipes singly.
- Retiring a pipe lets one of its conflicting surveys in. To leave no pipe there, reject those first.
- Paging through the network during a replacement can list both the old pipe and the new one. List it again afterwards.
- A manhole that's registered beside another can get a pipe recorded twice, once on each. Look for a neighbor before registering one, and retire a pipe that was doubled.
- A manhole whose id is `..`, or has a line break, can't be fetched by that id. Find it in `GET /manholes`.
- Nothing corrects or removes a manhole that's in the network, or brings back a pipe that was taken out. A correction is final.

**In running the service**
- Sending a lost original again doesn't restore it. And if the data's journal is cut short after the service was killed, that passes for a crash, and it starts without those changes. Keep backups of the data folder.
- An elevation service that fails most points, but not all, can get tens of thousands of calls in seconds. Have it answer `null` where it has no data, and 429 or 503 when it's overloaded.
- Calls that hang, and a rate limit without `Retry-After`, may delay an upload by many minutes.
- Nobody can disable an admin or reset a password. A member who forgets theirs needs a new account.
- Manholes may be registered at any distance from one another, even several at one position. Each end near such a position is held with all of them listed, which takes memory: about 100 MB for a full file and 50 manholes. With 200 the file is refused, but ties that are already held take in any number.
- Replacing a whole upload is one change, and other writers wait for it: about 1 s for 10,000 pipes, or 3 s if a further 480,000 segments conflict at their manholes. Many more than that could exceed the store's limits on one change, and the call would be refused.

**With earlier releases**
- Once a manhole has been corrected, or a row rejected as `resent`, a release from before that feature won't start on the data. Nor does one from before `resent` go on trying a segment whose own call has failed under this one.
- A release from before there were conflicts may have doubled pipes, which stay accepted until a reviewer replaces or retires them. It won't start on the data once this one has saved an upload or a conflict.

## What's proved

`stet prove --thorough` proves these for every input. The proofs take the libraries' word for how tables, jobs and HTTP calls work. They trust the program's own record of what's queued, and say nothing about time.

**For every route and job**
- No accepted pipe has an end that moved farther than the tolerance, flows uphill, falls less than its minimum slope, or has an invert above the ground minus the cover.
- A waiting segment lists only manholes and proposals within the tolerance, though a proposal may since have been corrected out of its reach.
- A segment's measurements are the numbers in its own row's cells. They and its standards stay the same from its upload to its acceptance.
- A pipe is accepted only on the manholes that are nearest at that moment, so a closer one that's added later doesn't take its end. If another is as close, a reviewer chose this one from a tie.
- A pipe is accepted with its manholes' own positions, and its length and slope are checked between those. So one on a corrected manhole was checked at the corrected position.
- Only a reviewer rejects a segment by hand, and only a waiting one.
- No pipe joins the network beside another between the same two manholes, unless it was conflicting and a reviewer accepted it.
- Only a reviewer takes a pipe out of the network. Its row, manholes and ground are kept, with who took it out.
- A replacement is one step: the old pipe is superseded, a conflicting segment between the same manholes is accepted, and each names the other. The call for a whole upload keeps each pipe that one of its rows was rejected for duplicating.
- No waiting segment is stranded. Either it's queued to be checked, or a reviewer has something to decide: a tie, an open proposal, or a conflict with an accepted pipe that it doesn't repeat.
- A tied end lists just its nearest existing manholes, or else it's queued for a check that puts the list right.
- No proposal is confirmed at a position that has an existing manhole within the tolerance that's set then.
- Only a reviewer or an admin makes a manhole exist. No manhole, upload or segment is removed, and a segment that's rejected, superseded or retired never changes again.
- A manhole that's in the network never moves. A proposal moves only as it's confirmed, by at most 5 m or the tolerance that's set then, and just those that do record where they were proposed.

**Of an upload, once its file has been split into rows**
- Each cell is the one under its column's name, less any spaces around it and a spreadsheet's `'` mark, so the id `'007` is read as `007`. A bad or resent row keeps at most 120 bytes of a cell.
- A row is `resent` just if it has a cell for each column, and one of the three words under `reason`.
- A row is called bad only if it is.
- Each row that was read is saved. It's rejected at once only if it's bad or resent, flows uphill or has no minimum slope, and otherwise gets the city's standards for its own diameter.
- An end is snapped to its nearest manhole, or is tied between all that are equally close. It waits for a proposal only if no manhole is within the tolerance, and makes a new one only if no open proposal is.

**Of the step that checks a segment**
- A pipe's ground is what was read from the elevation service's answer for the positions of its own two manholes, as corrected, and is within ±9,000 m.
- Once its manholes are settled and the ground is known, a sound segment is a duplicate if it repeats an accepted pipe, is conflicting if any other joins its manholes, and is otherwise accepted.
- A conflicting segment is judged again in the same way, on the ground that was fetched for it, unless a new manhole takes or ties an end.
- A segment goes on waiting only for an open proposal, a tie, the ground or a conflict.
- An end that's waiting for proposals is neither snapped, nor rejected for want of a manhole, while any proposal within the tolerance is open.
- A tie is held, unless the other end's proposals have all been decided and it has no manhole.
- Each reason for a rejection is true, as are the manholes and numbers that are saved with it.

Three more rules aren't proved, but are **checked on every change**. No pipe is a duplicate, an upload has a segment for each row that was read and never gains another, and an account stays within its quota of segments.

## What's only tested

`stet test --thorough --scripts` tests the following, and no proof covers it.

- **Files.** A file is decoded and split into rows, none but blank ones are skipped, and a cell that may hide one refuses the file.
- **Other inputs.** The standards are read from the settings. The elevation service's answer is read and rounded to millimeters, and a height is told from "no data".
- **Decisions.** A reviewer's request makes the decision that it asks for, or none if it has a query or a body that isn't read. Any waiting segment can be rejected, and its ground is then no longer asked for. An `outdated` segment is queued for a check. A whole upload replaces just the pipes that it should.
- **Confirmations.** Any proposal that's clear of other manholes can be confirmed, and a refusal names the nearest one. A correction moves a proposal to the position in the request, and can go as far as its limit.
- **Background work.** A queued check runs, is tried until it succeeds, and puts a tie right even in an outage. A start mends the ties that an earlier release left. A point that the elevation service refuses doesn't hold up other segments, and a service that fails every call isn't flooded.
- **Replies.** Replies and downloads show what's stored, and put each rejection into words. The sheet writes the three words that make a row `resent`, so an unchanged sheet lets in no row that was rejected by a reviewer or as a duplicate.
- **Access and failures.** Each route refuses the roles that may not use it. Files and waiting segments survive crashes, races and outages.

The whole server is also compared with a plain model, through uploads, registrations, reviews, corrections, replacements and crashes. test/largest.py sends the largest inputs to the built server, and the densest at tolerances from 0 to 100 m. test/readme.py runs the example above. AGENTS.md is a guide to the code and its tests.
