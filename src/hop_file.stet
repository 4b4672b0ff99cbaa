// Reads the CSV files that list a region's hops, and a proposal's.
import csv
import format
import ./channels { Bandwidth, Frequency }
import ./geometry { Height, Latitude, Longitude, Position }
import ./hops { Dbm, End, Hop, Name, NoiseFigure, Station, Transmitter }
import ./proposal { Proposal }
import ./sheet { Header, Sheet, trimmed }

// If a hop's ends were much closer than this, rounding would decide where its antennas point.
const same_place_m = 0.001

data Row {
  hop: Name,
  bandwidth_mhz: Bandwidth,
  noise_figure_db: NoiseFigure,
  a_site: Name,
  a_latitude: Latitude,
  a_longitude: Longitude,
  a_height_m: Height,
  a_antenna: Name,
  a_frequency_mhz: Frequency?,
  a_power_dbm: Dbm?,
  b_site: Name,
  b_latitude: Latitude,
  b_longitude: Longitude,
  b_height_m: Height,
  b_antenna: Name,
  b_frequency_mhz: Frequency?,
  b_power_dbm: Dbm?,
}

Row is csv.Csv

type Action = add | change | withdraw

// A proposal needs all of these columns, but a withdrawal only uses an ActionRow's cells.
data ProposalColumns { row: format.Flat<Row>, action: Action }
data ActionRow { action: Action, hop: Name }

ProposalColumns is csv.Csv
ActionRow is csv.Csv

pub table Problem    | message: Str {
  repeated_id        | "an earlier hop has the same name"
  same_site          | "both ends have the same site name"
  same_position      | "both ends are in the same place"
  half_a_transmitter | "an end needs both a frequency and a power, or neither"
  no_transmitter     | "neither end has a transmitter"
  already_licensed   | "a hop with this name is already licensed, so it can't be added"
  not_licensed       | "no licensed hop has this name, so it can't be changed or withdrawn"
}

pub data InvalidRow { line: Int, problem: Problem }

InvalidRow is Shown {
  fn text(self) -> Text { "line {@line}: {@problem.message}" }
}

pub table WrongFile     | message: Str {
  no_hops               | "the file has no hops"
  empty_proposal        | "the proposal has no hops"
  looks_like_a_proposal | "it has a column called action, so it looks like a proposal, which goes after --proposal"
}

WrongFile is Shown {
  fn text(self) -> Text { @message }
}

// Refuses the whole file if any row is wrong, since a hop that was left out could be an interferer.
pub fn parse(text: Str) -> List<Hop> {
  // The screen tells a hop's own transmitters by its name, so a namesake's would be passed over.
  claim if succeeds { have_distinct_names(result) }

  header = Header.read(text)
  if header.has_column("action") { fail WrongFile.looks_like_a_proposal }
  file = Sheet.read<Row>(header)
  var rows = file.rows(), ids = Set<Text>(), all = List<Hop>()
  while rows.next() {
    invariant every hop in all { ids.has(hop.id) }

    row = rows.decode<Row>(trimmed)
    add_new_id(edit ids, row.hop, rows.line)
    all.push(row.to_hop_on(rows.line))
  }

  if all.is_empty() { fail WrongFile.no_hops }
  all
}

// A proposal is a hops file with one more column, and each name in it has to suit its action.
pub fn parse_proposal(text: Str, licensed: [Hop]) -> Proposal {
  file = Sheet.read<ProposalColumns>(Header.read(text))

  // A withdrawal isn't decoded as a Row, so it wouldn't show that a column is missing.
  file.check_columns<ProposalColumns>()

  licensed_ids = Set.of(licensed.map(hop => hop.id))
  var rows = file.rows(), ids = Set<Text>(), proposed = Proposal {}
  while rows.next() {
    line = rows.line
    ActionRow { action, hop } = rows.decode<ActionRow>(trimmed)
    add_new_id(edit ids, hop, line)
    match (action, licensed_ids.has(hop)) {
      (:add, false) => proposed.added.push(rows.decode<Row>(trimmed).to_hop_on(line))
      (:change, true) => proposed.changed.push(rows.decode<Row>(trimmed).to_hop_on(line))
      (:withdraw, true) => proposed.withdrawn.push(hop)
      (:add, true) => fail InvalidRow { line, problem: :already_licensed }
      (:change | :withdraw, false) => fail InvalidRow { line, problem: :not_licensed }
    }
  }

  if ids.is_empty() { fail WrongFile.empty_proposal }
  proposed
}

// Neither file may name a hop twice.
fn add_new_id(edit ids: Set<Text>, id: Name, line: Int) {
  if ids.has(id) { fail InvalidRow { line, problem: :repeated_id } }
  ids.add(id)
}

spec fn have_distinct_names(all: [Hop]) -> Bool {
  every i in 0..all.size {
    every j in 0..i { all[j].id != all[i].id }
  }
}

fn Row.to_hop_on(self, line: Int) -> Hop {
  @to_hop() catch problem { fail InvalidRow { line, problem } }
}

fn Row.to_hop(self) -> Hop {
  a = End {
    station: Station {
      site: @a_site,
      position: Position(@a_latitude, @a_longitude, @a_height_m),
      model: @a_antenna,
    },
    transmitter: transmitter(@a_frequency_mhz, @a_power_dbm),
  }

  b = End {
    station: Station {
      site: @b_site,
      position: Position(@b_latitude, @b_longitude, @b_height_m),
      model: @b_antenna,
    },
    transmitter: transmitter(@b_frequency_mhz, @b_power_dbm),
  }

  if a.station.site == b.station.site { fail Problem.same_site }
  if a.station.position.meters_to(b.station.position) < same_place_m { fail Problem.same_position }
  if a.transmitter is none and b.transmitter is none { fail Problem.no_transmitter }
  Hop { id: @hop, a, b, bandwidth: @bandwidth_mhz, noise_figure_db: @noise_figure_db }
}

fn transmitter(frequency_mhz: Frequency?, power: Dbm?) -> Transmitter? {
  match (frequency_mhz, power) {
    (some(frequency), some(power_dbm)) => Transmitter { frequency, power_dbm }
    (none, none) => none
    else => fail Problem.half_a_transmitter
  }
}
