import system { FakeLog }
import ./antennas { Margin }
import ./hop_file
import ./samples { disk_with_patterns, hop_csv, proposal_csv, withdrawal }

with Fs, Disk = disk_with_patterns(), Log = FakeLog.new()

// V's receiver is at 0, 0 and points west. Its noise is -95.50 dBm.
const victim_row = "V,28,4,West,0,-0.1,50,dish,7000,20,Hub,0,0,50,dish,,"

// It's north of V's receiver, where its I/N is 0.17 at 57 dBm, 0.34 at 60 dBm and 34 at 80 dBm. An
// I/N of 0.26 is 1 dB.
fn northern(id: Str, power_dbm: Int, model: Str = "horn") -> Text {
  "{id},28,4,Near,0.1,0,50,{model},7000,{power_dbm},Far,0.101,0,50,horn,,"
}

// A region may be empty, as when every hop is withdrawn, though a hops file may not.
fn hops_of(rows: [Text]) -> List<Hop> {
  if rows.is_empty() { [] } else { hop_file.parse(hop_csv([rows.join("\n")])) }
}

fn regions_of(licensed_rows: [Text], proposal_rows: [Text]) -> Regions {
  licensed = hops_of(licensed_rows)
  Regions(licensed, hop_file.parse_proposal(proposal_csv([proposal_rows.join("\n")]), licensed))
}

fn load(margin_db: Margin) -> Antennas {
  Antennas.load("patterns", ["dish", "horn", "missing"], margin_db)
}

fn Regions.assessed(
  self,
  allowed_db: AllowedDecibels = 1.0,
  margin_db: Margin = 0.0,
) -> List<Assessment> {
  var antennas = load(margin_db)
  assess(self, edit antennas, Limits { allowed_db, worst_count: 2 })
}

fn Regions.of_victim(self, allowed_db: AllowedDecibels = 1.0) -> Assessment {
  @assessed(allowed_db).first_where(one => @after[one.after.victim].hop == "V")
    else panic("V wasn't reached")
}

fn impact_on_victim(others: [Text], proposal_rows: [Text]) -> Impact {
  regions_of([victim_row, others.join("\n")], proposal_rows).of_victim().impact
}

test "a clear receiver is harmed by however little it takes to degrade it" {
  expect impact_on_victim([northern("A", 57)], ["add,{northern("B", 57)}"]) is :harmed
  expect impact_on_victim([], ["add,{northern("B", 57)}"]) is :unharmed
}

test "a degraded receiver is harmed only by a rise that would degrade it alone" {
  expect impact_on_victim([northern("A", 80)], ["add,{northern("B", 60)}"]) is :harmed
  expect impact_on_victim([northern("A", 80)], ["add,{northern("B", 57)}"]) is :unharmed
  expect impact_on_victim([northern("A", 80)], ["change,{northern("A", 70)}"]) is :unharmed
}

test "the rises of several hops add up, and a fall takes nothing off them" {
  (loud, one_more) = (northern("A", 80), "add,{northern("B", 57)}")
  fall = each("change,{northern("A", 80)}", "change,{northern("A", 70)}")
  expect impact_on_victim([loud], [fall, one_more]) is :unharmed
  expect impact_on_victim([loud], [fall, one_more, "add,{northern("C", 57)}"]) is :harmed
  expect impact_on_victim([loud], ["add,{northern("B", 70)}", withdrawal("A")]) is :harmed
}

test "only the difference counts for a hop that interfered before, unless it has a new name" {
  licensed = [northern("A", 80), northern("B", 57)]
  expect impact_on_victim(licensed, ["change,{northern("B", 60)}"]) is :unharmed
  expect impact_on_victim(licensed, [withdrawal("B"), "add,{northern("C", 60)}"]) is :harmed
}

// Its ends are due north and due south of V's receiver, which hears them equally well.
fn two_way(north_dbm: Int, south_dbm: Int) -> Text {
  "T,28,4,North,0.1,0,50,horn,7000,{north_dbm},South,-0.1,0,50,horn,7000,{south_dbm}"
}

test "a hop's two ends count together" {
  expect impact_on_victim([two_way(50, 40)], ["change,{two_way(40, 49)}"]) is :unharmed
  expect impact_on_victim([two_way(50, 40)], ["change,{two_way(49, 49)}"]) is :harmed
}

test "a rise of exactly what's allowed does no harm" {
  Assessment { history, after, .. } =
    regions_of([victim_row, northern("A", 80)], ["add,{northern("B", 60)}"]).of_victim(10.0)
  known = history else panic("V was there before")
  expect impact_of(History { ..known, rise: 9.0 }, after, allowed_db: 10.0) is :unharmed
  expect impact_of(History { ..known, rise: 9.000001 }, after, allowed_db: 10.0) is :harmed
}

test "a quieter receiver has a higher I/N from the same interference" {
  quieter = victim_row.replace("28,4", "28,3")
  expect impact_on_victim([northern("A", 80)], ["change,{quieter}"]) is :harmed
}

test "a receiver is relieved once it's clear" {
  row = each(withdrawal("A"), "change,{northern("A", 57)}")
  expect impact_on_victim([northern("A", 80)], [row]) is :relieved
}

test "a pair that's unjudged, before or after, comes before any other verdict" {
  lost = northern("Lost", 0, "missing")
  loud = "add,{northern("B", 80)}"
  expect impact_on_victim([lost], [withdrawal("Lost"), loud]) is :unknown
  expect impact_on_victim([], ["add,{lost}", loud]) is :unknown
  expect impact_on_victim([lost, northern("A", 80)], [withdrawal("Lost"), withdrawal("A")])
    is :unknown
}

test "a receiver is new if its site is renamed, or didn't receive before" {
  row = each(
    victim_row.replace("Hub", "Tower"),
    "V,28,4,Hub,0,-0.1,50,dish,7000,20,West,0,0,50,dish,,",
  )
  assessment = regions_of([victim_row, northern("A", 80)], ["change,{row}"]).of_victim()
  expect assessment.history is none and assessment.impact is :harmed
}

test "a change reaches its old channel and its new one, but not those that only touch them" {
  licensed = [7000, 7027, 7028, 7100, 7172, 7173, 7200].map(
    megahertz => northern("N{megahertz}", 0).replace(",7000,", ",{megahertz},")
  )
  regions = regions_of(licensed + [victim_row], ["change,{victim_row.replace("7000", "7200")}"])
  expect regions.assessed().map(one => regions.after[one.after.victim].hop)
    == ["N7000", "N7027", "N7173", "N7200", "V"]
}

fn named_for_victim(proposal_rows: [Text]) -> Text {
  licensed: List<Text> = [victim_row, northern("A", 80), northern("B", 70), northern("C", 60)]
  regions = regions_of(licensed, proposal_rows)
  regions.of_victim().contributors_to_name().map(pair => regions.after[pair.source].hop).join(" ")
}

test "the proposal's strongest contributor is named too, if there is one" {
  expect named_for_victim(["add,{northern("P", 75)}", "add,{northern("Q", 50)}"]) == "A P"
  expect named_for_victim(["add,{northern("P", 65)}"]) == "A B P"
  expect named_for_victim(["add,{northern("P", 40)}", "add,{northern("Q", 50)}"]) == "A B Q"
  expect named_for_victim(["add,{northern("Q", 50)}", "add,{northern("P", 50)}"]) == "A B P"
  expect named_for_victim(["add,{northern("P", 70)}"]) == "A B P"
  expect named_for_victim(["change,{northern("C", 60)}"]) == "A B C"
  expect named_for_victim([withdrawal("A")]) == "B C"
}

// The ends are on a small grid and a few channels, so that shared sites and overlaps are common.
// Some powers are so low that their receivers stay clear.
type Step = Int where 0 <= it <= 3
type Model = Int where 0 <= it <= 11
type GridEnd { north: Step, east: Step, model: Model, channel: Step, loudness: Step }
type GridHop { a: GridEnd, b: GridEnd, noise_figure: Step, is_one_way: Bool, is_renamed: Bool }

// `restate` changes a hop to what it already is, with its ends swapped.
type Fate = keep | withdraw | restate | change(GridHop) | add
type Plan = List<(GridHop, Fate)> where it.size <= 12

fn GridEnd.cells(self, site: Str, height_m: Int, sends: Bool) -> Text {
  model = if @model == 11 { "missing" } else if @model % 2 == 0 { "dish" } else { "horn" }
  transmitter = if sends { "{7000 + 14 * @channel},{20 * @loudness - 10}" } else { "," }
  "{site},50.{@north},8.{@east},{height_m},{model},{transmitter}"
}

fn GridHop.row(self, id: Str, is_swapped: Bool = false) -> Text {
  a = @a.cells("Low", 50, sends: true)
  b = @b.cells(if @is_renamed { "Top" } else { "High" }, 80, sends: not @is_one_way)
  "{id},28,{@noise_figure},{if is_swapped { "{b},{a}" } else { "{a},{b}" }}"
}

// The region after is written out from the plan, and owes nothing to the proposal's code.
type Files { before: List<Text> = [], proposal: List<Text> = [], after: List<Text> = [] }

fn files_for(plan: [(GridHop, Fate)]) -> Files {
  var files = Files {}
  for at, (hop, fate) in plan {
    id = "H{at}"
    if fate is not :add { files.before.push(hop.row(id)) }
    (action, row) = match fate {
      :keep => ("", hop.row(id))
      :withdraw => ("withdraw", hop.row(id))
      :restate => ("change", hop.row(id, is_swapped: true))
      :change(other) => ("change", other.row(id))
      :add => ("add", hop.row(id))
    }

    if fate is not :keep { files.proposal.insert(0, "{action},{row}") }
    if fate is not :withdraw { files.after.push(row) }
  }

  files
}

fn name_of(link: Link) -> Text { "{link.hop} at {link.to.site}" }

fn plain_screen(
  rows: [Text],
  allowed_db: AllowedDecibels,
  margin_db: Margin,
) -> Map<Text, Finding> {
  links = hops.sorted_links(hops_of(rows))
  var antennas = load(margin_db)
  screened = screen.screen(links, edit antennas, Limits { allowed_db, worst_count: 2 })
  Map.of(screened, one => (name_of(links[one.finding.victim]), one.finding))
}

fn Finding.figures(self) -> (screen.Verdict, F64, Size, Size) {
  (@verdict, @degradation_db, @judged_pairs, @unjudged_pairs)
}

table Allowance | db: AllowedDecibels {
  nothing       | 0.0
  usual         | 1.0
  generous      | 20.0
}

test "a proposal's figures are two plain screens', and no receiver that they'd flag gets by" (
  plan: Plan,
  allowed: Allowance,
  margin: Margin?,
) {
  files = files_for(plan)
  if files.proposal.is_empty() { return }
  margin_db = margin else 0.0
  regions = regions_of(files.before, files.proposal)
  assessed = Map.of(
    regions.assessed(allowed.db, margin_db),
    one => (name_of(regions.after[one.after.victim]), one),
  )
  before = plain_screen(files.before, allowed.db, margin_db)
  after = plain_screen(files.after, allowed.db, margin_db)

  expect assessed.all((name, _) => after.has(name))
  for name, now in after {
    was = before.get(name)
    one = assessed.get(name) else {
      // Nothing at all has changed for a receiver that isn't reached.
      expect was?.figures() == now.figures()
      continue
    }

    expect one.after.figures() == now.figures() and one.history?.before.figures() == was?.figures()
    if was?.verdict == :clear and now.verdict is not :clear {
      expect one.impact is :harmed | :unknown
    }
  }
}

fn id_of(row: Str) -> Str { row.cut(',').0 }

// Screens two hops by themselves, and returns the findings for `victim`'s receivers.
fn screen_against(
  victim: Text,
  other: Text,
  allowed_db: AllowedDecibels,
  margin_db: Margin,
) -> Map<Text, Finding> {
  var findings = plain_screen([victim, other], allowed_db, margin_db)
  findings.retain((name, _) => name.starts_with("{id_of(victim)} at "))
  findings
}

test "no receiver gets by if an added hop alone would degrade it" (
  plan: Plan,
  allowed: Allowance,
  margin: Margin?,
) {
  files = files_for(plan)
  if files.proposal.is_empty() { return }
  margin_db = margin else 0.0
  regions = regions_of(files.before, files.proposal)
  impacts = Map.of(
    regions.assessed(allowed.db, margin_db),
    one => (name_of(regions.after[one.after.victim]), one.impact),
  )
  for added in files.proposal.filter_map(row => row.strip_prefix("add,")) {
    for victim in files.after.filter(row => row != added) {
      for name, alone in screen_against(victim, added, allowed.db, margin_db) {
        if alone.verdict is :degraded { expect impacts.get(name) is some(:harmed | :unknown) }
      }
    }
  }
}

test "withdrawing hops, or changing them to what they are, harms nothing" (
  plan: Plan,
  allowed: Allowance,
  margin: Margin?,
) {
  files = files_for(plan.map(((hop, fate)) => match fate {
    :change(_) => (hop, Fate.restate)
    :add => (hop, Fate.keep)
    else => (hop, fate)
  }))

  if files.proposal.is_empty() { return }
  expect regions_of(files.before, files.proposal)
    .assessed(allowed.db, margin else 0.0)
    .all(one => one.impact is not :harmed)
}

test "a larger margin never lowers a receiver's interference, or clears it" (
  plan: Plan,
  allowed: Allowance,
  one: Margin,
  other: Margin,
) {
  rows = files_for(plan).after
  (small, large) = if one < other { (one, other) } else { (other, one) }

  // The two in the middle may differ only by rounding.
  screens = [0.0, small, small.nextafter(large), large].map(
    margin_db => plain_screen(rows, allowed.db, margin_db)
  )
  for at in 1..screens.size {
    for name, less in screens[at - 1] {
      more = screens[at].get(name) else panic("a margin lost a receiver")
      expect more.interference.milliwatts >= less.interference.milliwatts
      expect more.judged_pairs == less.judged_pairs
      if less.verdict is :degraded { expect more.verdict is :degraded }
    }
  }
}
