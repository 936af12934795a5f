# Sewer segment snapping service

An HTTP service that rebuilds a city's sewer network from field surveys. Crews upload files of pipe segments. Each endpoint snaps to the nearest manhole within a tolerance, and each pipe's direction, slope and cover are checked before it joins the network. Reviewers confirm new manholes, at a corrected position if need be, settle ties, and decide when a new survey replaces a pipe's record.

## A first survey

You need Stet, Python 3 and curl. Run these commands in one shell, from the project's folder.

Build the service, which takes about a minute, and start it. `demo/flat_ground.py` stands in for the city's elevation service, and says that the ground is at 100 m everywhere.

```sh
stet build
python3 demo/flat_ground.py 9000 &
ground=$!
DATA=$(mktemp -d) ELEVATION_URL=http://127.0.0.1:9000 \
  ADMIN_NAME=admin ADMIN_PASSWORD='a long password' tmp/main &
server=$!
until curl -s -o /dev/null 127.0.0.1:8080/healthz; do sleep 1; done
```

Log in, and define `api` to call the service as the admin.

```sh
token=$(curl -s 127.0.0.1:8080/login --json '{"name":"admin","password":"a long password"}' |
  sed 's/.*"token":"\([^"]*\)".*/\1/')
api() {
  route=$1; shift
  curl -s -w '\n' -H "Authorization: Bearer $token" "127.0.0.1:8080$route" "$@"
}
```

Register two manholes, upload a survey of three pipes, and wait for it to be checked.

```sh
api /manholes --json '{"manholes":[{"id":"A","x":0,"y":0},{"id":"B","x":50,"y":0}]}'
api /uploads/elm-street -X PUT --data-binary @- <<END
id,upstream_x,upstream_y,upstream_invert,downstream_x,downstream_y,downstream_invert,diameter_mm
S1,0.1,0.2,98.5,49.9,0,98.2,200
S2,50,0,98.2,100,0,97.9,200
S3,50,0,98.2,0,0,98.5,200
END
until api /uploads/elm-street | grep -q '"awaiting_elevation":0'; do sleep 1; done
api /uploads/elm-street/segments
api /uploads/elm-street/rejected.csv
```

S1 has snapped to A and B, and is `accepted`. S3 is rejected because it flows uphill. S2 ends where there's no manhole, so it has proposed one. Confirm that, and the network has both S1 and S2.

```sh
proposal=$(api '/manholes?status=proposed' | sed 's/.*"id":"\([^"]*\)".*/\1/')
api "/manholes/$proposal/confirm" -X POST
until api /uploads/elm-street | grep -q '"accepted":2'; do sleep 1; done
api '/segments?status=accepted'
```

Stop both programs when you're done.

```sh
kill $server $ground
```

## Running it

    stet build
    ELEVATION_URL=http://127.0.0.1:9000 ADMIN_NAME=admin ADMIN_PASSWORD='a long password' tmp/main

| Setting | Default | Meaning |
|-|-|-|
| `ELEVATION_URL` | required | The city's elevation service |
| `ADMIN_NAME`, `ADMIN_PASSWORD` | | The first account |
| `SNAP_TOLERANCE` | `0.5` | How far an endpoint may move, in meters |
| `REQUIRED_COVER` | `1` | How far below the ground an invert has to be, in meters |
| `MIN_SLOPES` | `100:2,150:1,200:0.4,` … `900:0.046`, in src/standards.stet | Diameters in mm, each with its minimum slope in percent. A size in between has the narrower one's slope, and one below them all is rejected |
| `HOST`, `PORT`, `DATA` | `127.0.0.1`, `8080`, `data` | Where it listens, and its data folder |

It calls `POST $ELEVATION_URL/elevations` with up to 200 points, as in `{"points":[{"x":0.000,"y":0.000}]}`, and expects `{"elevations":[100.25]}` in the same order. A `null`, or a height beyond ±9,000 m such as -9999, means that there's no data at that point, and its segments are rejected. An error never means "no data", whatever its status. After any failure the segments wait, and the call is tried again until it works or a reviewer rejects them.

Unless the service is off or busy, a call that fails is followed by one for a single point. If that's answered, the failed call is split in two at once, and otherwise after its third try. So a point that the service refuses at once holds up only its own segments: if it refuses 1% of a full file's manholes, the other segments are judged within a minute. If it fails every call, that file causes fewer than 10,000 calls in the first five minutes. Calls that hang, and a rate limit without `Retry-After`, may still delay an upload by many minutes.

## Surveys and segments

A survey is CSV with those columns in any order, and `id` is optional. An id has up to 100 bytes of UTF-8. Coordinates are meters on the city's map grid, and not degrees. Inverts are meters above the elevation service's datum. Both have up to three decimals. A file may have 4 MiB and 10,000 segments, and an account may upload 500,000 segments and 1 GiB in all.

A quote mark after other text in an unquoted cell is ordinary text, as in `8" clay`. One at the start of a cell opens a quoted cell, which may span lines. But a cell that has a line break, and at least as many commas as separate the header's columns, refuses the file with a 400 that names the line where its row begins. That's how ditto marks (`"`) in two rows would read, and a row would be lost. The sheet of rejected rows writes line breaks in a reviewer's note as spaces, so that it can be sent back.

| A segment's `status` | Means |
|-|-|
| `held` | An end is equally close to several manholes, which are listed as `tied`. A moment after another is registered or confirmed, it joins the list if it's just as close, and takes the end if it's closer |
| `awaiting_manhole` | An end has no manhole nearby, only those listed as `proposed` |
| `awaiting_elevation` | Both ends are snapped, and the ground is being fetched |
| `conflicting` | It's sound, but an accepted pipe joins the same two manholes, in either direction. `conflicts` lists the pipes that are there now, each with its `upload`, `row`, `id`, `diameter_mm`, `upstream_invert` and `downstream_invert`. A moment after those change, it's rejected if it repeats one, and goes on by itself if none is left |
| `accepted` | It's in the network. If it took a pipe's place, `replaces` has that pipe's `upload` and `row` |
| `superseded` | It was in the network, until `reviewed_by` put the segment in `replaced_by` in its place |
| `retired` | It was in the network, until `reviewed_by` took it out, with the note in `detail` |
| `rejected` | It has a `detail` in words, and a `reason`: `bad_row`, `resent`, `unknown_diameter`, `uphill`, `zero_length`, `too_flat`, `too_shallow`, `no_ground`, `duplicate`, `manhole_rejected`, `manhole_moved` or `by_reviewer` |

A row that says `by_reviewer`, `duplicate` or `resent` in a column named `reason`, as in a sheet of rejected rows that's sent back, is rejected at once as `resent`, and proposes nothing. Clear that cell to have it judged afresh. Only a wrong count of cells comes before this reason. The sheet's other rows are judged afresh, mended or not, so one may be accepted if the manholes, the ground or the settings have changed.

A superseded or retired pipe still shows its numbers, manholes and ground. Nothing conflicts with it or duplicates it, and its manholes stay.

## Routes

The roles are `crew`, `reviewer` and `admin`, and each can do all that the one before can. A list with `next` has more, so send that as `?from=`. A page has 100 items, or up to 1,000 with `?limit=`, but fewer if they're large.

| Route | Role | Does |
|-|-|-|
| `POST /login`, `GET /healthz` | none | Logs in with `name` and `password`, or says that it's up |
| `POST /logout`, `POST /password` | crew | Logs out, or changes `old_password` to `password` |
| `PUT /uploads/ID` | crew | Uploads a survey under an id that you choose. It's safe to send the same file again |
| `GET /uploads`, `GET /uploads/ID` | crew | Shows uploads, newest first, with a count for each status |
| `GET /uploads/ID/file` | crew | Downloads the original file |
| `GET /uploads/ID/rejected.csv` | crew | Downloads the rows that are rejected so far, with their reasons. It can be mended and uploaded |
| `GET /uploads/ID/segments`, `…/segments/ROW` | crew | Shows an upload's segments. The header is row 1 |
| `GET /segments?status=STATUS` | crew | Lists the network (`accepted`), the ties to review (`held`), or another status |
| `GET /manholes?status=STATUS`, `GET /manholes/ID` | crew | Shows manholes that are `existing` (the default), `proposed` or `rejected`. One that was corrected has `proposed_at`, with the `x` and `y` at which it was proposed |
| `POST /manholes` | reviewer | Registers up to 10,000 existing manholes, all or none |
| `POST /manholes/ID/confirm`, `…/reject` | reviewer | Decides a proposal. A confirmation may correct its position, with both `x` and `y`. Confirming answers 409 `too_close`, and names the nearest manhole, if an existing one is within the tolerance or exactly at it. If it names "the corrected position", check that position and confirm again. A proposal that's itself too close can be rejected, and its ends then snap to the manholes in their reach |
| `POST /uploads/ID/segments/ROW/resolve` | reviewer | Settles a tie, with a manhole's id in `upstream`, `downstream` or both |
| `POST /uploads/ID/segments/ROW/reject` | reviewer | Rejects a segment that's `held`, `awaiting_manhole`, `awaiting_elevation` or `conflicting`, with a `note`. Its proposals stay open. Any other answers 409 `decided` |
| `POST /uploads/ID/segments/ROW/replace` | reviewer | Accepts a conflicting segment in the place of one of its conflicts, given by `upload` and `row` |
| `POST /uploads/ID/segments/ROW/keep-both` | reviewer | Accepts a conflicting segment beside its conflicts, as for twin pipes |
| `POST /uploads/ID/segments/ROW/retire` | reviewer | Takes an accepted pipe out of the network, with a `note`. Any other segment answers 409 `not_accepted` |
| `POST /uploads/ID/replace` | reviewer | Settles a whole re-survey, and says how many conflicting segments it `replaced` and `left`. One replaces a pipe if exactly one of its conflicts has its id, that pipe is from an earlier upload, no row of this upload has been rejected as its duplicate, and no other conflicting segment of this upload has that id and those manholes. Two blank ids are equal |
| `GET /members` | reviewer | Lists the accounts |
| `POST /members`, `POST /members/ID/disable` | admin | Adds an account with a `name`, `password` and `role`, or disables one |

Decisions are final, so every confirm, reject, resolve, replace, keep-both and retire answers 400 to any query parameter. Replacing a whole upload, keeping both and rejecting a proposal answer 400 to any body but an empty one or `{}`. Nothing changes then.

A correction may move a proposal by at most 5 m, or by the current tolerance if that's larger. A longer one answers 409 `too_far`, which comes after `decided` and before `too_close`. A corrected manhole keeps its id. Its pipes are measured from the corrected position and get their ground there, but still show the coordinates that were surveyed. `too_close` and later uploads go by that position too. If it's beyond the tolerance of a waiting end, and no other manhole is in reach, that segment is rejected as `manhole_moved`.

Replacing or keeping both answers 409 `no_conflict` if the segment isn't conflicting, now repeats an accepted pipe, or names a pipe that isn't among its conflicts. It answers 409 `outdated` if a manhole that was added meanwhile would take or tie an end, and the segment is then snapped and checked again. The call for a whole upload passes over both kinds. No decision waits for the elevation service.

## Limits

- Cover is measured to the invert, so a wide pipe can pass with its top above the ground. Slope is taken over the horizontal distance between the two manholes.
- Manholes may be registered at any distance from one another, even several at one position. Each end near such a position is held with all of them listed, which takes memory: about 100 MB for a full file and 50 manholes. With 200 the file is refused, but ties that are already held take in any number.
- Nobody can disable an admin or reset a password. A member who forgets theirs needs a new account.
- Nothing corrects or removes a manhole that's in the network, or brings back a pipe that was taken out. A correction is final.
- Once a manhole has been corrected, or a row rejected as `resent`, an earlier release won't start on the data. Nor does it go on trying a segment whose own call has failed under this one.
- Pipes that an earlier release doubled stay accepted until a reviewer replaces or retires them. That release won't start on the data once this one has saved an upload or a conflict.
- Replacing a whole upload is one change, and other writers wait for it: about 1 s for 10,000 pipes, or 3 s if a further 480,000 segments conflict at their manholes. Many more than that could exceed the store's limits on one change, and the call would be refused.
- A row that's `resent`, or still awaits the ground, doesn't spare its pipe when a whole upload is replaced. Decide twin pipes singly.
- Ditto marks can hide a row if the second is in an earlier column than the first. Write the values out, and compare the upload's count of `segments` with the file.
- Retiring a pipe lets one of its conflicting surveys in. To leave no pipe there, reject those first.
- Paging through the network during a replacement can list both the old pipe and the new one. List it again afterwards.
- A manhole that's registered beside another can get a pipe recorded twice, once on each. Look for a neighbor before registering one, and retire a pipe that was doubled.
- A level pipe, or one with both ends at one point, still proposes manholes. Reject any that aren't real.
- Files that are joined into one are all read by the first header, so upload them separately. A row of over 1,000 cells refuses the file, as does a row of commas above the header, so delete the extra cells or that row.
- A manhole whose id is `..`, or has a line break, can't be fetched by that id. Find it in `GET /manholes`.
- An elevation service that fails most points, but not all, can get tens of thousands of calls in seconds. Have it answer `null` where it has no data, and 429 or 503 when it's overloaded.
- Sending a lost original again doesn't restore it, and a journal that's cut short after a kill passes for a crash. Keep backups of the data folder.

## What's proved

These take the libraries' word for how tables, jobs and HTTP calls work. A segment is judged by the settings at the time of its upload, and by the ground as it was when it was fetched. An accepted pipe isn't checked again when those change.

**For every route and job:**
- No accepted pipe has an end that moved farther than the tolerance, flows uphill, falls less than its minimum slope, or has an invert above the ground minus the cover.
- A waiting segment lists only manholes and proposals within the tolerance, though a proposal may since have been corrected out of its reach.
- A segment's measurements are the numbers in its own row's cells. They and its standards stay the same from its upload to its acceptance.
- A pipe is accepted only on the manholes that are nearest at that moment, so a closer one that's added later doesn't take its end. If another is as close, a reviewer chose this one from a tie.
- Only a reviewer rejects a segment by hand, and only a waiting one. That they can reject any waiting one, and that its ground is no longer asked for, is only tested.
- No pipe joins the network beside another between the same two manholes, unless it was conflicting and a reviewer accepted it.
- Only a reviewer takes a pipe out of the network. Its row, manholes and ground are kept, with who took it out.
- A replacement is one step: the old pipe is superseded, a conflicting segment between the same manholes is accepted, and each names the other. The call for a whole upload keeps each pipe that one of its rows was rejected for duplicating. Which of the others it replaces is only tested.
- No waiting segment is stranded. Either it's queued to be checked, or a reviewer has something to decide: a tie, an open proposal, or a conflict with an accepted pipe that it doesn't repeat.
- No proposal is confirmed at a position that has an existing manhole within the tolerance that's set then. That any other can be confirmed, and which manhole a refusal names, is only tested.
- A tied end lists just its nearest existing manholes, or else it's queued for a check that puts the list right. That a start mends the lists that an earlier release left is only tested.
- Only a reviewer or an admin makes a manhole exist. No manhole, upload or segment is removed, and a segment that's rejected, superseded or retired never changes again.
- A manhole that's in the network never moves. A proposal moves only as it's confirmed, by at most 5 m or the tolerance that's set then, and just those that do record where they were proposed. That it moves to the position in the request, and can go as far as that limit, is only tested.
- A pipe is accepted with its manholes' own positions, and its length and slope are checked between those. So one on a corrected manhole was checked at the corrected position.

The proofs trust the program's own record of what's queued, and say nothing about time. That a queued check runs, is tried until it succeeds, and puts a tie right even in an outage, is only tested. So is that a point that the elevation service refuses doesn't hold up other segments, and that a failing service isn't flooded.

**Of an upload:**
- Each cell is the one under its column's name, less any spaces around it and a spreadsheet's `'` mark, so the id `'007` is read as `007`. A bad or resent row keeps at most 120 bytes of a cell.
- A row is `resent` just if it has a cell for each column, and one of the three words under `reason`. That the sheet writes those words there is only tested.
- A row is called bad only if it is. Decoding the file, splitting it into rows, refusing a cell that may hide one, and skipping none but blank ones, is only tested.
- Each row that was read is saved. It's rejected at once only if it's bad or resent, flows uphill or has no minimum slope, and otherwise gets the city's standards for its own diameter. Reading those from the settings is only tested.
- An end is snapped to its nearest manhole, or is tied between all that are equally close. It waits for a proposal only if no manhole is within the tolerance, and makes a new one only if no open proposal is.

**Of the step that checks a segment:**
- A pipe's ground is what the elevation service answered for the positions of its own two manholes, as corrected, and is within ±9,000 m. Reading that answer, rounding it to millimeters, and telling a height from "no data", is only tested.
- Once its manholes are settled and the ground is known, a sound segment is a duplicate if it repeats an accepted pipe, is conflicting if any other joins its manholes, and is otherwise accepted.
- A conflicting segment is judged again in the same way, on the ground that was fetched for it, unless a new manhole takes or ties an end.
- A segment goes on waiting only for an open proposal, a tie, the ground or a conflict.
- An end that's waiting for proposals is neither snapped, nor rejected for want of a manhole, while any proposal within the tolerance is open.
- A tie is held, unless the other end's proposals have all been decided and it has no manhole.
- Each reason for a rejection is true, as are the manholes and numbers that are saved with it. Putting it into words is only tested.

**Checked on every change:** no pipe is a duplicate, an upload has a segment for each row that was read and never gains another, and an account stays within its quota of segments.

**Also only tested:** that a reviewer's request makes the decision that it asks for, or none if it has a query or a body that isn't read, and that an `outdated` segment is queued for a check; the replies and downloads, and that an unchanged sheet lets in no row that was rejected by a reviewer or as a duplicate; the other roles' limits; and that files and waiting segments survive crashes, races and outages. The whole server is compared with a plain model (src/model/model.tests) through uploads, registrations, reviews, corrections, replacements and crashes. test/largest.py sends the largest inputs to the built server, and the densest at tolerances from 0 to 100 m.
