// Reads the CSV files that list a region's hops, and a proposal's.
import csv
import format
import ./channels { Bandwidth, Frequency }
import ./geometry { Height, Latitude, Longitude, Position }
import ./hops { Dbm, End, Hop, Name, NoiseFigure, Station, Transmitter }
import ./proposal { Proposal }

// If a hop's ends were much closer than this, rounding would decide where its antennas point.
const same_place_m = 0.001

data Row {
  hop: Name,
  bandwidth_mhz: Bandwidth,
  noise_figure_db: NoiseFigure,
  a_site: Name,
  a_latitude: Latitude,
  a_longitude: Longitude,
  a_height_m: Height,
  a_antenna: Name,
  a_frequency_mhz: Frequency?,
  a_power_dbm: Dbm?,
  b_site: Name,
  b_latitude: Latitude,
  b_longitude: Longitude,
  b_height_m: Height,
  b_antenna: Name,
  b_frequency_mhz: Frequency?,
  b_power_dbm: Dbm?,
}

Row is csv.Csv

type Action = add | change | withdraw

// A proposal needs all of these columns, but a withdrawal only uses an ActionRow's cells.
data ProposalColumns { row: format.Flat<Row>, action: Action }
data ActionRow { action: Action, hop: Name }

ProposalColumns is csv.Csv
ActionRow is csv.Csv

pub table Problem    | message: Str {
  line_break         | "a cell has a line break, and a stray quote may be the cause"
  repeated_id        | "an earlier hop has the same name"
  same_site          | "both ends have the same site name"
  same_position      | "both ends are in the same place"
  half_a_transmitter | "an end needs both a frequency and a power, or neither"
  no_transmitter     | "neither end has a transmitter"
  already_licensed   | "a hop with this name is already licensed, so it can't be added"
  not_licensed       | "no licensed hop has this name, so it can't be changed or withdrawn"
}

pub data InvalidRow { line: Int, problem: Problem }

InvalidRow is Shown {
  fn text(self) -> Text { "line {@line}: {@problem.message}" }
}

pub table WrongFile     | message: Str {
  no_hops               | "the file has no hops"
  empty_proposal        | "the proposal has no hops"
  looks_like_a_proposal | "it has a column called action, so it looks like a proposal, which goes after --proposal"
}

WrongFile is Shown {
  fn text(self) -> Text { @message }
}

// Refuses the whole file if any row is wrong, since a hop that was left out could be an interferer.
pub fn parse(text: Str) -> List<Hop> {
  // The screen tells a hop's own transmitters by its name, so a namesake's would be passed over.
  claim if succeeds { have_distinct_names(result) }

  if has_action_column(text) { fail WrongFile.looks_like_a_proposal }
  options = csv.RecordOptions { trim_cells: true }
  tidy = without_clutter(text, csv.column_names<Row>())
  var reader = csv.named_reader(tidy, ','), ids = Set<Text>(), all = List<Hop>()
  while reader.next() {
    invariant every hop in all { ids.has(hop.id) }
    invariant have_distinct_names(all)

    row = reader.decode<Row>(options)
    if ids.has(row.hop) { fail InvalidRow { line: reader.line, problem: :repeated_id } }
    ids.add(row.hop)
    all.push(row.to_hop_on(reader.line))
  }

  if all.is_empty() {
    // Only decoding checks the header, and a wrong one says more about what the file is.
    _ = csv.decode<Row>(tidy, ',', options)
    fail WrongFile.no_hops
  }

  all
}

// This looks no further than the header, and leaves a fault in that for `without_clutter` to
// report.
fn has_action_column(text: Str) -> Bool {
  var reader = csv.reader(text, ',')
  while reader.next() catch _ { false } {
    if is_blank_row(reader.row) { continue }
    return reader.row.any(name => name.trim() == "action")
  }

  false
}

fn is_blank_row(row: [Text]) -> Bool { row.all(cell => cell.is_blank()) }

// A proposal is a hops file with one more column, and each name in it has to suit its action.
pub fn parse_proposal(text: Str, licensed: [Hop]) -> Proposal {
  options = csv.RecordOptions { trim_cells: true }
  tidy = without_clutter(text, csv.column_names<ProposalColumns>())

  // A withdrawal isn't decoded as a Row, so the header has to be checked by itself.
  (through_header, _) = tidy.cut_text("\r\n")
  _ = csv.decode<ProposalColumns>(through_header, ',', options)

  licensed_ids = Set.of(licensed.map(hop => hop.id))
  var reader = csv.named_reader(tidy, ','), ids = Set<Text>(), proposed = Proposal {}
  while reader.next() {
    line = reader.line
    ActionRow { action, hop } = reader.decode<ActionRow>(options)
    if ids.has(hop) { fail InvalidRow { line, problem: :repeated_id } }
    ids.add(hop)
    match (action, licensed_ids.has(hop)) {
      (:add, false) => proposed.added.push(reader.decode<Row>(options).to_hop_on(line))
      (:change, true) => proposed.changed.push(reader.decode<Row>(options).to_hop_on(line))
      (:withdraw, true) => proposed.withdrawn.push(hop)
      (:add, true) => fail InvalidRow { line, problem: :already_licensed }
      (:change | :withdraw, false) => fail InvalidRow { line, problem: :not_licensed }
    }
  }

  if ids.is_empty() { fail WrongFile.empty_proposal }
  proposed
}

// Rewrites the file without the harmless things that a named reader refuses: blank rows, and other
// columns' repeated names. Each row stays on its line, for the messages, and only rows end in CR
// LF.
//
// Fails if any cell has a line break, since two stray quotes make one cell of the hops between
// them.
fn without_clutter(text: Str, needed_columns: [Text]) -> Text {
  var reader = csv.reader(text, ','), writer = csv.Writer.for_programs(',')
  var tidy = "", line = 1
  while reader.next() {
    // A row's first such cell always begins on the row's first line.
    if reader.row.any(cell => cell.has('\n') or cell.has('\r')) {
      fail InvalidRow { line: reader.line, problem: :line_break }
    }

    if is_blank_row(reader.row) { continue }
    if tidy.is_empty() {
      writer.write_row(without_unused_repeats(reader.row, needed_columns))
    } else {
      writer.write_row(reader.row)
    }

    tidy.add("\n".repeat(reader.line - line) + writer.take_text())
    line = reader.line + 1
  }

  tidy
}

// A repeat becomes a column with no name, unless it's a needed one, which has to be refused.
fn without_unused_repeats(header: [Text], needed: [Text]) -> List<Text> {
  var seen = Set<Text>(), names = List<Text>()
  for name in header {
    is_unused_repeat = seen.has(name.trim()) and not needed.has(name.trim())
    names.push(if is_unused_repeat { "" } else { name })
    seen.add(name.trim())
  }

  names
}

spec fn have_distinct_names(all: [Hop]) -> Bool {
  every i in 0..all.size {
    every j in 0..i { all[j].id != all[i].id }
  }
}

fn Row.to_hop_on(self, line: Int) -> Hop {
  @to_hop() catch problem { fail InvalidRow { line, problem } }
}

fn Row.to_hop(self) -> Hop {
  a = End {
    station: Station {
      site: @a_site,
      position: Position(@a_latitude, @a_longitude, @a_height_m),
      model: @a_antenna,
    },
    transmitter: transmitter(@a_frequency_mhz, @a_power_dbm),
  }

  b = End {
    station: Station {
      site: @b_site,
      position: Position(@b_latitude, @b_longitude, @b_height_m),
      model: @b_antenna,
    },
    transmitter: transmitter(@b_frequency_mhz, @b_power_dbm),
  }

  if a.station.site == b.station.site { fail Problem.same_site }
  if a.station.position.meters_to(b.station.position) < same_place_m { fail Problem.same_position }
  if a.transmitter is none and b.transmitter is none { fail Problem.no_transmitter }
  Hop { id: @hop, a, b, bandwidth: @bandwidth_mhz, noise_figure_db: @noise_figure_db }
}

fn transmitter(frequency_mhz: Frequency?, power: Dbm?) -> Transmitter? {
  match (frequency_mhz, power) {
    (some(frequency), some(power_dbm)) => Transmitter { frequency, power_dbm }
    (none, none) => none
    else => fail Problem.half_a_transmitter
  }
}
