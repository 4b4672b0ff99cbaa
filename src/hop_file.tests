import ./samples { header, hop_csv, proposal_csv, withdrawal }

const valid = "H1,28,4,Mill,50,8,120,dish,7100,20,Farm,50.1,8,140,horn,7300,23"

fn refusal(text: Str) -> Text {
  _ = parse(text) catch e { return "{e}" }
  "accepted"
}

fn refusal_after(before: Str, after: Str) -> Text {
  refusal(hop_csv([valid.replace(before, after)]))
}

test "each column goes to its end of the hop" {
  expect parse(hop_csv([valid])) == [
    Hop {
      id: "H1",
      a: End {
        station: Station { site: "Mill", position: Position(50.0, 8.0, 120.0), model: "dish" },
        transmitter: Transmitter { frequency: 7100, power_dbm: 20.0 },
      },
      b: End {
        station: Station { site: "Farm", position: Position(50.1, 8.0, 140.0), model: "horn" },
        transmitter: Transmitter { frequency: 7300, power_dbm: 23.0 },
      },
      bandwidth: 28,
      noise_figure_db: 4.0,
    },
  ]
}

test "a spreadsheet's line endings, spaces, blank rows and other columns are accepted" {
  text =
    "\u{feff}{header},\"licensed to\"\r\n{valid.replace(",", " , ")},Acme\r\n{",".repeat(17)}\r\n"
  expect parse(text) == parse(hop_csv([valid]))
}

test "short blank rows and repeated other columns are accepted" {
  text = each(
    hop_csv([valid, "  "]),
    hop_csv([",,,", valid]),
    "{",".repeat(16)}\n{hop_csv([valid])}",
    "{header},note,note\n{valid},x,y\n",
  )
  expect parse(text) == parse(hop_csv([valid]))
}

// What a file may have besides its hops. A blank row is given by its number of commas.
type Place = Int where 0 <= it <= 17
type OtherColumn { place: Place, is_named: Bool }
type RowLayout { blank_rows_before: List<Place>, is_quoted: Bool, is_spaced: Bool, is_crlf: Bool }

fn RowLayout.lines(self, cells: [Text]) -> Text {
  quote = if @is_quoted { `"` } else { "" }
  space = if @is_spaced { " \t" } else { "" }
  ending = if @is_crlf { "\r\n" } else { "\n" }
  blank_rows = @blank_rows_before.map(commas => "{space}{",".repeat(commas)}{ending}")
  row = cells.map(cell => "{quote}{space}{cell}{space}{quote}").join(",")
  blank_rows.join("") + row + ending
}

test "blank rows, other columns and spaces change no hop, and no error's line" (
  others: List<OtherColumn>,
  first: RowLayout,
  second: RowLayout,
) {
  var names: List<Text> = header.split(',').map(name => "{name}")
  var cells: List<Text> = valid.split(',').map(cell => "{cell}")
  for other in others {
    names.insert(other.place, if other.is_named { "note" } else { "" })
    cells.insert(other.place, if second.is_quoted { `a, ""b""` } else { "a" })
  }

  text = first.lines(names) + second.lines(cells)
  expect parse(text) == parse(hop_csv([valid]))
  expect refusal(first.lines(names) + second.lines([""])) == "the file has no hops"

  line = text.count("\n") + second.blank_rows_before.size + 1
  expect refusal(text + second.lines(cells)) == "line {line}: an earlier hop has the same name"
}

// Either could lose a transmitter without a word.
test "a row of the wrong length is refused, and so is a repeat of a column that's needed" {
  expect refusal_after(",7300,23", each("", ",7300,23,"))
    == "a row has a different number of cells than the header, on line 2"
  expect refusal("{header},b_power_dbm\n{valid},0\n") == "two columns have the same name, on line 1"
}

test "a quote after a space is refused" {
  text = "{header}, owner\n{valid}, \"\n{valid.replace("H1", "H2")}, \"\n"
  expect refusal(text).starts_with("an unquoted cell contains a quote, on line 2")
}

// What may be typed into a cell that takes any text.
table Typed | text: Str {
  word      | "x"
  ditto     | `"`
  opening   | `"x`
  closing   | `x"`
  quoted    | `"x, ""y"""`
}

// Where it's typed: in a first or a last column of remarks, or as a site's name.
type FreeColumn = first | site | last

fn FreeColumn.line(self, cells: Str, typed: Typed) -> Text {
  match self {
    :first => "{typed.text},{cells}"
    :site => cells.replace("Mill", typed.text)
    :last => "{cells},{typed.text}"
  }
}

// A row that's none is a blank line.
test "in a file that's accepted, each line after the header is blank or one hop" (
  column: FreeColumn,
  heading: Typed,
  rows: List<Typed?>,
  is_crlf: Bool,
) {
  var lines: List<Text> = [column.line(header, heading)]
  var ids = List<Text>()
  for at, row in rows {
    if row is some(typed) {
      lines.push(column.line(valid.replace("H1", "H{at}"), typed))
      ids.push("H{at}")
    } else {
      lines.push("")
    }
  }

  hops = parse(lines.join(if is_crlf { "\r\n" } else { "\n" })) catch e {
    if ([heading] + rows.filter_map(row => row)).all(typed => typed is :word | :quoted) {
      expect ids.is_empty() and "{e}" == "the file has no hops"
    }

    return
  }

  expect hops.map(hop => hop.id) == ids
}

test "a line break in any cell is refused, with the line where the first such cell begins" {
  var rows: List<List<Text>> = [
    "{header},note",
    ",".repeat(17),
    "{valid},x",
    "{valid.replace("H1", "H2")},x",
  ].map(row => row.split(',').map(cell => "{cell}"))
  (row, column) = (each(0..4), each(0..18))
  rows[row][column] = "\"{rows[row][column]}{each("\n", "\r", "\r\n")}\""
  rows[3][17] = "\"a later\nbreak\""

  // The first line is empty, so that lines and rows don't have the same numbers.
  expect refusal("\n" + rows.map(cells => cells.join(",")).join("\n"))
    == "line {row + 2}: a cell has a line break, and a stray quote may be the cause"
}

test "an end with no frequency and no power only receives" {
  expect parse(hop_csv([valid.replace("7300,23", ",")]))[0].b.transmitter is none
}

test "a hop that makes no sense is refused, with its line" {
  expect refusal(hop_csv([valid, valid])) == "line 3: an earlier hop has the same name"
  expect refusal_after("Farm", "Mill") == "line 2: both ends have the same site name"
  expect refusal_after("50.1,8,140", "50,8,120") == "line 2: both ends are in the same place"
  expect refusal_after("7100", "")
    == "line 2: an end needs both a frequency and a power, or neither"
  expect refusal(hop_csv([valid.replace("7100,20", ",").replace("7300,23", ",")]))
    == "line 2: neither end has a transmitter"
}

test "one place is refused as both ends, however it's written" {
  (a, b) = each(("0,-180,120", "0,180,120"), ("90,8,120", "90,50,120"))
  expect refusal(hop_csv([valid.replace("50,8,120", a).replace("50.1,8,140", b)]))
    == "line 2: both ends are in the same place"
  expect refusal_after("50.1,8,140", "50,8,120.002") == "accepted"
}

test "a cell that's out of range is refused, with its column" {
  expect refusal_after("50.1", "90.1") == "b_latitude: must be from -90 to 90, on line 2"
  expect refusal_after("50.1", "NaN") == "b_latitude: must be from -90 to 90, on line 2"
  expect refusal_after("7100", "0")
    == "a_frequency_mhz: must be at least 300 and at most 3000000, on line 2"
  expect refusal_after("horn", " ") == "b_antenna: can't be blank, on line 2"
}

test "a slip in a number is refused, and not read as another number" {
  slip = each("2_0", `"2,0"`, "\u{ff12}0")
  expect refusal_after("7100,20", "7100,{slip}") == "a_power_dbm: must be a number, on line 2"
  expect refusal_after("7100", slip).starts_with("a_frequency_mhz: must be a number")
}

test "the header is checked even if there are no hops" {
  expect refusal(hop_csv([])) == "the file has no hops"
  expect refusal("hop\n") == "bandwidth_mhz: there's no column with this name, on line 1"
  expect refusal("") == "hop: there's no column with this name, on line 1"
}

test "a hops file's missing column is reported at its first hop, if that row's length is right" {
  short_header = header.trim_suffix(",b_power_dbm")
  expect refusal("{short_header}\n\n{valid.trim_suffix(",23")}\n")
    == "b_power_dbm: there's no column with this name, on line 3"
  expect refusal("{short_header}\n{valid}\n")
    == "a row has a different number of cells than the header, on line 2"
}

test "the first line break or stray quote is reported, before any wrong column or hop" {
  start = "{each(header, "hop,hop")}\n{valid.replace("Farm", "Mill")}\n"
  expect refusal("{start}\"\n\"\nx\"\n")
    == "line 3: a cell has a line break, and a stray quote may be the cause"
  expect refusal("{start}x\"\n\"\n\"\n").starts_with("an unquoted cell contains a quote, on line 3")
}

test "a damaged file is read or refused, and never panics" (position: u16, new_byte: u8) {
  var bytes = hop_csv([valid, valid.replace("H1", "H2")]).into_bytes()
  bytes[Int(position) % bytes.size] = new_byte
  _ = refusal(bytes.utf8_lossy())
}

fn row_named(id: Str) -> Text { valid.replace("H1", id) }

// H1 and H2 are licensed.
fn proposal_in(text: Str) -> Proposal {
  parse_proposal(text, parse(hop_csv([valid, row_named("H2")])))
}

fn proposal_refusal(text: Str) -> Text {
  _ = proposal_in(text) catch e { return "{e}" }
  "accepted"
}

test "a proposal adds, changes and withdraws hops" {
  louder = valid.replace("7100,20", "7100,25")
  expect proposal_in(proposal_csv([withdrawal("H2"), "add,{row_named("H3")}", "change,{louder}"]))
    == Proposal {
      added: parse(hop_csv([row_named("H3")])),
      changed: parse(hop_csv([louder])),
      withdrawn: ["H2"],
    }
}

test "only a withdrawal's name is used" {
  row = each(valid, valid.replace("Farm", "Mill"), "H1{",junk".repeat(16)}")
  expect proposal_in(proposal_csv(["withdraw,{row}"])) == Proposal { withdrawn: ["H1"] }
}

test "a proposal may be laid out as any hops file may" {
  text =
    "\u{feff}\r\n,,\r\nnote,{header}, action ,note\r\n\r\nx,{valid.replace(",", " , ")}, change ,y"
  expect proposal_in(text) == Proposal { changed: parse(hop_csv([valid])) }
}

test "any other action is refused, with its line" {
  action = each("", "Add", "ADD", "remove", "added", "0")
  message = proposal_refusal(proposal_csv([withdrawal("H2"), "{action},{row_named("H3")}"]))
  expect message.starts_with("action: ") and message.contains("on line 3")
}

test "a name that doesn't suit its action is refused, with its line" {
  expect proposal_refusal(proposal_csv(["", "add,{valid}"]))
    == "line 3: a hop with this name is already licensed, so it can't be added"
  expect proposal_refusal(proposal_csv([each("change,{row_named("H3")}", withdrawal("h1"))]))
    == "line 2: no licensed hop has this name, so it can't be changed or withdrawn"
  expect proposal_refusal(proposal_csv([withdrawal(" ")])) == "hop: can't be blank, on line 2"
}

test "a name can't be given twice, whatever its actions" {
  (first, id) = each(("add", "H3"), ("change", "H1"), ("withdraw", "H1"))
  second = each(Action.all).name
  expect proposal_refusal(proposal_csv(["{first},{row_named(id)}", "{second},{row_named(id)}"]))
    == "line 3: an earlier hop has the same name"
}

test "a proposal with no hops is refused" {
  expect proposal_refusal(proposal_csv([each("", ",,,")])) == "the proposal has no hops"
  expect proposal_refusal("") == "hop: there's no column with this name, on line 1"
}

test "a proposal's row is refused just as a hops file's is" {
  (action, id) = each(("add", "H3"), ("change", "H1"))
  (before, after) = each(
    ("Farm", "Mill"),
    ("7100", ""),
    ("50.1", "90.1"),
    (",7300,23", ""),
    ("Mill", "\"Mill\nLane\""),
  )
  row = row_named(id).replace(before, after)
  expect refusal(hop_csv([row])) != "accepted"
  expect proposal_refusal(proposal_csv(["{action},{row}"])) == refusal(hop_csv([row]))
}

test "ditto marks can't hide a row between two withdrawals" {
  rows = ["{withdrawal("H1")}\"", "add,{row_named("H3")}", "{withdrawal("H2")}\""]
  expect proposal_refusal(proposal_csv(rows))
    == "line 2: a cell has a line break, and a stray quote may be the cause"
}

test "a proposal needs each column once, even if it only withdraws" {
  expect proposal_refusal("\r\naction,hop\r\nwithdraw,H1\r\n")
    == "bandwidth_mhz: there's no column with this name, on line 2"
  expect proposal_refusal(hop_csv([valid])) == "action: there's no column with this name, on line 1"
  expect proposal_refusal("action,{header},action\n{withdrawal("H1")},add\n")
    == "two columns have the same name, on line 1"
  expect proposal_refusal("action,{header}, action\n{withdrawal("H1")},add\n")
    == " action: appears twice, on line 2"
}

const looks_like_a_proposal =
  "it has a column called action, so it looks like a proposal, which goes after --proposal"

test "no proposal passes for a hops file, however it's laid out" (
  place: Place,
  actions: List<Action>,
  has_mark: Bool,
  first: RowLayout,
  others: RowLayout,
) {
  var names: List<Text> = header.split(',').map(name => "{name}")
  names.insert(place, "action")
  var text = (if has_mark { "\u{feff}" } else { "" }) + first.lines(names)
  for at, action in actions {
    row = if action is :withdraw { "H{at}{",".repeat(16)}" } else { row_named("H{at}") }
    var cells: List<Text> = row.split(',').map(cell => "{cell}")
    cells.insert(place, action.name)
    text.add(others.lines(cells))
  }

  expect refusal(text) == looks_like_a_proposal
}

test "a column called action is reported before anything else that's wrong" {
  text = each(
    "action,{header},action\nwithdraw,{valid},x\n",
    "action,hop\nwithdraw,H1\n",
    proposal_csv(["add,{valid},\"\n\""]),
    proposal_csv(["add,\"{valid}"]),
    "\"a\nnote\",action\n",
    "\"\n\"\naction\n",
  )
  expect refusal(text) == looks_like_a_proposal
}

test "only a column can make a hops file look like a proposal" {
  expect parse("{header},{each("Action", "actions", "transaction")}\n{valid},action\n")
    == parse(hop_csv([valid]))
}

test "a frequency is from 300 MHz to 3,000 GHz, at either end and in either kind of file" {
  (column, cell) = each(("a_frequency_mhz", "7100"), ("b_frequency_mhz", "7300"))
  (megahertz, is_right) = each(
    ("-7100", false),
    ("0", false),
    ("7.1", false),
    ("299.999999", false),
    ("300", true),
    ("3000000", true),
    ("3000000.000001", false),
  )
  row = valid.replace(cell, megahertz)
  expected = if is_right {
    "accepted"
  } else {
    "{column}: must be at least 300 and at most 3000000, on line 2"
  }

  expect refusal(hop_csv([row])) == expected
  expect proposal_refusal(proposal_csv([each("change,{row}", "add,{row.replace("H1", "H3")}")]))
    == expected
  expect proposal_refusal(proposal_csv(["withdraw,{row}"])) == "accepted"
}

test "a bandwidth is from 1 Hz to 3,000 GHz" {
  expect refusal_after("H1,28", "H1,{each("0.000001", "3000000")}") == "accepted"
  expect refusal_after("H1,28", "H1,{each("0", "3000000.000001")}")
    == "bandwidth_mhz: must be above 0 and at most 3000000, on line 2"
}
