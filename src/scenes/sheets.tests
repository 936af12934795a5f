// The sheet of rejected rows, and sending it back.
import csv
import server/scenarios { Peers, wait }
import ./helpers/api {
  accepted_rows, register, reject, retire, segment, sheet_of, survey, upload, verdicts, verdicts_on,
}
import ./helpers/city { a_to_b, c_to_new, on_the_street, s1_at, with_a_pipe, with_a_proposal }
import ./helpers/terrain { Terrain, sloping }

with scenarios, Peers = Terrain { height_at: sloping }

type Position = Int where 0 <= it <= 7
type Typo = number(u8) | padded_number(zeros: u8, u8) | words(Text)
type Slip = extra(Position, Typo) | wrong(Position, Typo) | left_out(Position)
type Slips = List<Slip> where 1 <= it.size <= 10

fn Typo.cell(self) -> Text {
  match self {
    :number(number) => "{number}"
    :padded_number(zeros, number) => "{number}.{"0".repeat(zeros)}1"
    :words(text) => text
  }
}

// A sound row, but for the slip.
fn Slip.cells(self) -> List<Text> {
  var cells: List<Text> = ["S1", "0", "0", "98", "50", "0", "97", "200"]
  match self {
    :extra(at, typo) => cells.insert(at, typo.cell())
    :wrong(at, typo) => cells[at] = typo.cell()
    :left_out(at) => _ = cells.remove(at)
  }

  cells
}

test "the rejected segments download with their reasons, and can be mended and sent again" {
  on_the_street((crew, _) => {
    _ = upload(crew, "elm", [a_to_b, "007,50,-0.1,97,100,0,97.5,200", "=1+1,0,0,98,50,0,97.9,200"])
    wait(2s)
    sheet = crew.get("/uploads/elm/rejected.csv")
    expect sheet.header("content-type").starts_with("text/csv")

    rows = csv.rows(sheet.body, ',') catch _ { panic("that isn't CSV") }
    expect rows.map(cells => cells.join("|")) == [
      "row|id|upstream_x|upstream_y|upstream_invert|downstream_x|downstream_y|downstream_invert|"
        + "diameter_mm|reason|detail",
      "3|'007|50|-0.1|97|100|0|97.5|200|uphill|The downstream invert is above the upstream invert.",
      "4|'=1+1|0|0|98|50|0|97.9|200|too_flat|The slope from A to B is less than 0.4%.",
    ]

    _ = crew.put("/uploads/mended", sheet.body.replace("97.5", "96.5"), :text)
    expect verdicts(crew, "mended") == ["accepted", "too_flat"]
    expect segment(crew, "mended").text_at("id") == "007"
    expect crew.get("/uploads/oak/rejected.csv").status() == 404
  })
}

test "a row with a cell too many isn't made to look sound by the sheet" {
  on_the_street((crew, _) => {
    // The invert 97.500 was written with a comma, so 500 is under diameter_mm.
    _ = upload(crew, "elm", ["S1,0,0,98,50,0,97,500,200"])
    sheet = sheet_of(crew, "elm")
    expect sheet.contains("2,S1,0?,0?,98?,50?,0?,97?,500?,bad_row,")
    _ = crew.put("/uploads/again", sheet, :text)
    expect verdicts(crew, "again") == ["bad_row"]
  })
}

test "a sheet that isn't mended is rejected again, for the same reasons or as resent" (
  slips: Slips,
) {
  on_the_street((crew, _) => {
    var file = csv.Writer.for_programs(',')
    for slip in slips { file.write_row(slip.cells()) }
    _ = upload(crew, "elm", [file.take_text(), "so that the sheet has a row"])
    reasons = verdicts(crew, "elm")
      .filter(verdict => verdict is not ("accepted" | "conflicting" | "awaiting_manhole"))
      .map(reason => if reason == "duplicate" { Text("resent") } else { reason })

    _ = crew.put("/uploads/again", sheet_of(crew, "elm"), :text)
    expect verdicts(crew, "again") == reasons
  })
}

test "a row that a reviewer rejected stays out until the crew clears its reason" {
  with_a_proposal("98.2", (crew, reviewer, proposal) => {
    _ = reject(reviewer, "first", note: "a private drain")
    (decision, afresh) = each(("confirm", "accepted"), ("reject", "awaiting_manhole"))
    expect reviewer.post("{proposal}/{decision}", "").status() == 200

    expect verdicts_on(crew, "again", sheet_of(crew, "first")) == ["resent"]
    expect verdicts_on(crew, "third", sheet_of(crew, "again")) == ["resent"]
    expect segment(crew, "third").text_at("detail").contains("Clear its reason cell")
    expect crew.get("/manholes?status=proposed").int_at("manholes.size") == 0

    cleared = sheet_of(crew, "third").replace(",resent,", ",,")
    expect verdicts_on(crew, "fourth", cleared) == [afresh]
  })
}

test "a duplicate in a sheet doesn't bring back a retired pipe, but a mended row is judged afresh" {
  with_a_pipe((crew, reviewer) => {
    expect verdicts_on(crew, "two", survey([s1_at("98.5")])) == ["duplicate"]
    expect retire(reviewer, "first").status() == 200
    expect verdicts_on(crew, "again", sheet_of(crew, "two")) == ["resent"]
    expect accepted_rows(crew).is_empty()

    expect verdicts_on(crew, "slip", survey([s1_at("95.8")])) == ["uphill"]
    mended = sheet_of(crew, "slip").replace("95.8", "98.5")
    expect verdicts_on(crew, "mended", mended) == ["accepted"]
  })
}

test "a sheet can be sent back, whatever line breaks and commas went into it" {
  on_the_street((crew, reviewer) => {
    (line_break, commas) = (each("\n", "\r\n", "\r"), ",".repeat(12))
    odd = "one{line_break}two{commas}"
    register(reviewer, [(odd, "0", "50")])

    // The file is wide enough for that to be an id.
    rows = [c_to_new, "\"{odd}\",0,0,97,50,0,98,200", "\"S\n3\",0,0,98,0,50,98,200"]
    file = survey(rows).replace("_mm\n", "_mm{commas}\n").replace("200\n", "200{commas}\n")
    expect verdicts_on(crew, "elm", file) == ["awaiting_manhole", "uphill", "too_flat"]
    expect reject(reviewer, "elm", 2, note: odd).text_at("detail") == odd

    sheet = sheet_of(crew, "elm")
    expect sheet.contains("by_reviewer,\"one two{commas}\"")
    expect verdicts_on(crew, "again", sheet) == ["resent", "uphill", "too_flat"]
    expect segment(crew, "again", 4).text_at("id") == "S\n3"
  })
}
