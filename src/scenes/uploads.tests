// Sending a survey file, and keeping it.
import tasks
import server/fakes
import server/scenarios { Peers, anonymous, becomes_true, power_loss, start, wait }
import ../main { with_server }
import ./helpers/api { hire, register, survey, upload, verdicts, verdicts_on }
import ./helpers/city { a_to_b, b_to_c, c_to_new, on_the_street, s1_at }
import ./helpers/terrain { Terrain, sloping }

with scenarios, Peers = Terrain { height_at: sloping }

// Three pipes from A to D, with these cells in a ninth column.
fn with_notes(first: Str, second: Str, third: Str) -> Text {
  survey([
    "S1,0,0,98.5,50,0,98.2,200,{first}",
    "S2,50,0,98.2,100,0,97.9,200,{second}",
    "S3,100,0,97.9,150,0,97.6,200,{third}",
  ]).replace("diameter_mm", "diameter_mm,note")
}

test "an upload keeps its file byte for byte" {
  with_server(() => {
    crew = hire("cy", "crew")
    file = concat([survey([a_to_b]), "not UTF-8: ", [0xff], "\r\n"])
    expect crew.call_with_bytes("PUT", "/uploads/elm", file).status() == 201

    power_loss()
    start([])
    expect crew.get("/uploads/elm/file").bytes() == file
    expect crew.get("/uploads/elm").int_at("segments") == 2
    expect anonymous().get("/uploads/elm/file").status() == 401
  })
}

test "a file that's sent again is kept once, and another can't take its id" {
  with_server(() => {
    (cy, di) = (hire("cy", "crew"), hire("di", "crew"))
    expect upload(cy, "oak", [a_to_b]).status() == 201
    expect upload(cy, "oak", [a_to_b]).status() == 200
    expect upload(cy, "oak", [a_to_b, a_to_b]).status() == 409
    expect upload(di, "oak", [a_to_b]).status() == 409
    expect upload(di, "a%20b", [a_to_b]).status() == 400
    expect di.put("/uploads/elm", "x,y\n1,2\n", :text).contains("upstream_x is missing")

    wait(1s)
    expect upload(di, "elm", [a_to_b]).status() == 201
    newest = di.get("/uploads?limit=1")
    expect newest.text_at("uploads.0.id") == "elm"
    rest = di.get("/uploads?from={newest.text_at("next")}")
    expect rest.int_at("uploads.size") == 1 and rest.text_at("uploads.0.id") == "oak"
  })
}

test "an upload's id has up to 100 letters" {
  on_the_street((crew, _) => {
    expect upload(crew, "e".repeat(101), [s1_at("98.5")]).status() == 400
    expect verdicts_on(crew, "e".repeat(100), survey([s1_at("98.5")])) == ["accepted"]
  })
}

test "ditto marks that would swallow a row refuse the file" {
  on_the_street((crew, _) => {
    refusal = crew.put("/uploads/elm", with_notes("clay", `"`, `"`), :text)
    expect refusal.status() == 400 and refusal.text_at("message").contains("line 3 ")
    expect crew.get("/uploads/elm").status() == 404
  })
}

test "a note may have an inch mark, or span lines" {
  on_the_street((crew, reviewer) => {
    register(reviewer, [("D", "150", "0")])
    file = with_notes(`8" clay`, "\"cracked,\nroots\"", `6" PVC`)
    expect verdicts_on(crew, "elm", file) == ["accepted", "accepted", "accepted"]
    expect crew.get("/uploads/elm/file").body == file
  })
}

test "a space before a quoted cell, or text after it, refuses the file" {
  on_the_street((crew, _) => {
    file = survey(["{s1_at("98.5")},NOTE"]).replace("diameter_mm", "diameter_mm,note")
    for note in [` "clay"`, `"clay" pipe`] {
      expect crew.put("/uploads/elm", file.replace("NOTE", note), :text).status() == 400
      expect crew.get("/uploads/elm").status() == 404
    }

    expect verdicts_on(crew, "elm", file.replace("NOTE", `"clay"`)) == ["accepted"]
  })
}

test "a row of over 1,000 cells refuses the file, as does a row of commas above the header" {
  on_the_street((crew, _) => {
    too_wide = upload(crew, "elm", [s1_at("98.5"), b_to_c + ",".repeat(993)])
    expect too_wide.status() == 400 and too_wide.text_at("message").contains("line 3")

    headless = crew.put("/uploads/elm", ",,,,,,,\n{survey([s1_at("98.5")])}", :text)
    expect headless.status() == 400 and headless.contains("the column upstream_x is missing")

    widest = survey([s1_at("98.5"), b_to_c + ",".repeat(992)])
    expect verdicts_on(crew, "elm", widest) == ["accepted", "bad_row"]
  })
}

test "a second header is a bad row, and the rows after it go on" {
  on_the_street((crew, _) => {
    joined = survey([s1_at("98.5")]) + survey([b_to_c])
    expect verdicts_on(crew, "elm", joined) == ["accepted", "bad_row", "accepted"]
  })
}

test "an upload that's cut off saves nothing" {
  on_the_street((crew, _) => {
    token = anonymous().post("/login", "name=cy&password=cy+password", :form).text_at("token")
    file = survey([a_to_b])
    head = "PUT /uploads/elm HTTP/1.1\r\nhost: 127.0.0.1\r\nauthorization: Bearer {token}\r\n"
      + "connection: close\r\ncontent-length: {file.size}\r\n\r\n"

    // What arrives is a valid file, but for a 20 mm pipe.
    _ = fakes.send_request(8090, head + file[..file.size - 2], true, 0)
    expect crew.get("/uploads/elm").status() == 404

    (reply, _) = fakes.send_request(8090, head + file, false, 0)
    expect reply.starts_with("HTTP/1.1 201")
    expect verdicts(crew, "elm") == ["accepted"]
  })
}

test "two crews that survey the same pipes at once add one pipe and one proposal" {
  on_the_street((cy, _) => {
    di = hire("di", "crew")
    simulate(only: [], () => {
      _ = tasks.all(
        () => upload(cy, "elm", [a_to_b, c_to_new]),
        () => upload(di, "oak", [a_to_b, c_to_new]),
      )
      wait(1s)
    })

    expect (verdicts(cy, "elm") + verdicts(cy, "oak")).sorted()
      == ["accepted", "awaiting_manhole", "awaiting_manhole", "duplicate"]
    expect cy.get("/manholes?status=proposed").int_at("manholes.size") == 1
  })
}

// This runs many times, each with a crash, a power loss, a bad disk or a lost call somewhere.
test "whatever fails, an upload is kept whole and once, and its segments are decided" {
  set_time_limit(5m)
  on_the_street((crew, _) => {
    rows: [Str] = [a_to_b, c_to_new, "S4,50,0,99,100,0,98,200"]
    first = simulate(() => {
      reply = upload(crew, "elm", rows)
      wait(1s)
      reply
    })

    again = upload(crew, "elm", rows).status()
    expect again == 200 or (again == 201 and first.end is not :status(201))
    expect becomes_true(
      15m,
      () => crew.get("/uploads/elm").int_at("counts.awaiting_elevation") == 0,
    )
    expect verdicts(crew, "elm") == ["accepted", "awaiting_manhole", "too_shallow"]
    expect crew.get("/uploads/elm/file").body == survey(rows)
    expect crew.get("/manholes?status=proposed").int_at("manholes.size") == 1
  })
}
