const header = "id,upstream_x,upstream_y,upstream_invert,downstream_x,downstream_y,downstream_invert,diameter_mm\n"

fn reading_of(line: Str) -> Reading { read(header + line)[0].reading }

test "a survey that's written out reads back the same" (survey: Survey) {
  (up, down) = (survey.upstream, survey.downstream)
  ends = "{up.at.x},{up.at.y},{up.invert},{down.at.x},{down.at.y},{down.invert}"
  expect reading_of("S1,{ends},{survey.diameter}") == :survey(survey)
}

test "columns are found by name, as a spreadsheet saves them" {
  names = "\u{feff}Diameter_mm,note, downstream_invert ,downstream_y,downstream_x,"
    + "upstream_invert,upstream_y,upstream_x\r\n"
  rows = read(concat([names, "\r\n,,,,,,,\r\n200,\"caf", [0xe9], ", left\", 6 ,5,4,3,2,1\r\n"]))
  expect rows.size == 1 and rows[0].number == 4
  expect rows[0].reading == reading_of(",1,2,3,4,5,6,200")
}

test "a bad row says what's wrong with it" {
  bad_x = each("", "east", "NaN", "1.0001", "100000000.001", "1e99")
  expect reading_of("S1,{bad_x},0,9,50,0,8,200") == :misfit(:bad_cell(:upstream_x))
  expect reading_of("S1,0,0,9,50,0,10001,200") == :misfit(:bad_cell(:downstream_invert))
  expect reading_of("S1,0,0,9,50,0,8,0.2") == :misfit(:bad_cell(:diameter_mm))
  expect reading_of("{"S".repeat(101)},0,0,9,50,0,8,200") == :misfit(:bad_cell(:id))
  expect reading_of("S1,0,0,9,5,50,0,8,200") == :misfit(:wrong_cell_count)
  expect reading_of("S1,0,0") == :misfit(:wrong_cell_count)
}

test "only a wrong count of cells comes before a reason from a sheet" {
  names = header.replace("\n", ", Reason ,note,reason\n")
  reason = each("by_reviewer", "duplicate", "resent")
  lines = [
    "S1,0,0,9,50,0,8,200, {reason} ,,",
    "S1,east,0,8,50,0,9,200,uphill,,{reason}",
    "S1,0,0,9,50,0,8,200,{reason},",
    "S1,0,0,9,50,0,8,200,not {reason},{reason},",
  ]

  readings = read(names + lines.join("\n")).map(row => row.reading)
  expect readings is [:misfit(:resent), :misfit(:resent), :misfit(:wrong_cell_count), :survey(_)]
}

test "an id in another code page is a bad cell" {
  rows = read(concat([header, "S", [0xf6], ",0,0,9,50,0,8,200\nSö,0,0,9,50,0,8,200"]))
  expect rows[0].reading == :misfit(:bad_cell(:id))
  expect rows[1].reading is :survey(_) and rows[1].cells.get(:id) == "Sö"
}

test "a huge cell is cut short, and its row is bad" {
  rows = read(concat([header, List.filled(100_000, u8(0xff)), ",0,0,9,50,0,8,200"]))
  expect rows[0].cells.get(:id).size <= 120
  expect rows[0].reading == :misfit(:bad_cell(:id))

  // Its first digits alone would be a good number.
  expect reading_of("S1,0,0,9.{"0".repeat(200)}1,50,0,8,200")
    == :misfit(:bad_cell(:upstream_invert))
}

type IdByte = u8 where it is 'a'..='z' | 0x80..=0xff

test "a segment's id is the very bytes that the crew sent" (id: List<IdByte>) {
  sent: List<u8> = id.map(byte => u8(byte))
  row = read(concat([header, sent, ",0,0,9,50,0,8,200"]))[0]
  if row.reading is :survey(_) { expect row.cells.get(:id).bytes == sent }
}

type Line = sound | bad | short | blank | empty_cells | two_lines

test "every row that isn't blank is read once, under its own number" (lines: List<Line>) {
  var file = header + "first,0,0,9,50,0,8,200", wanted: List<(Int, Text)> = [(2, "first")]
  for index, line in lines {
    id = "S{index}"
    file.add(match line {
      :sound => "\n{id},0,0,9,50,0,8,200"
      :bad => "\r\n{id},0,0,deep,50,0,8,200"
      :short => "\n{id}"
      :blank => "\n"
      :empty_cells => "\n, ,,"
      :two_lines => "\n{id},0,0,9,50,0,8,\"2\n00\""
    })

    if line is not (:blank | :empty_cells) { wanted.push((index + 3, id)) }
  }

  expect read(file).map(row => (row.number, Text(row.cells.get(:id)))) == wanted
}

test "a cell that spans lines refuses the file once it has as many commas as the header" {
  (before, line_break) = (header + "\"S\n1\",0,0,9,50,0,8,200\n\n", each("\n", "\r\n", "\r"))
  expect read("{before}\",,,{line_break},,,\",0,0,9,50,0,8,200")[1].reading is :survey(_)

  // Its row is the fourth, and begins on the fifth line.
  _ = read("{before}\"S\n2\",\",,,{line_break},,,,\"") catch e {
    expect e.status == 400 and "{e}".contains("line 5 ")
    return
  }

  panic("that file was read")
}

table Remark  | cell: Str {
  plain       | "clay"
  ditto       | "\""
  inches      | "8\" clay"
  inches_last | "clay 8\""
  quoted      | "\"a,b,c,d,e,f,g,h,i \"\"\""
  two_lines   | "\"cracked,\nroots\""
}

type Place = Int where 0 <= it <= 8

fn with_remark(line: Str, place: Place, remark: Remark) -> Text {
  var cells = line.trim().split(',').map(cell => Text(cell))
  cells.insert(place, remark.cell)
  cells.join(",")
}

test "each row that a crew typed is read, or else ditto marks have refused the file" (
  heading: Remark,
  remarks: [Remark; 4],
  place: Place,
) {
  var lines: List<Text> = [with_remark(header, place, heading)]
  for index, remark in remarks {
    lines.push(with_remark("S{index},0,0,9,50,0,8,200", place, remark))
  }

  rows = read(lines.join(each("\n", "\r\n"))) catch e {
    expect e.status == 400 and (heading is :ditto or remarks.has(:ditto))
    return
  }

  expect rows.map(row => Text(row.cells.get(:id))) == ["S0", "S1", "S2", "S3"]
  expect rows.all(row => row.reading is :survey(_))
}

test "a file that can't be read is refused whole" {
  row = "S1,0,0,9,50,0,8,200\n"
  missing = header.replace("diameter_mm", "size") + row
  repeated = header.replace("id,", "upstream_x,") + row
  for file in [Text(), header, missing, repeated, header + row + "\"S2,0"] {
    expect read(file) fails error.Error { status: 400, .. }
  }

  expect read(header + row.repeat(10_000)).size == 10_000
  expect read(header + row.repeat(10_001)) fails error.Error { status: 413, .. }
}

test "any bytes are read or refused" (bytes: List<u8>) {
  _ = read(concat([header, bytes])) catch e {
    expect e.status == 400
    return
  }
}
