import system { FakeLog }
import ./antennas { Margin }
import ./grid { GridHop }
import ./hop_file
import ./samples { disk_with_patterns, hop_csv, northern, proposal_csv, victim_row, withdrawal }

with Fs, Disk = disk_with_patterns(), Log = FakeLog.new()

// A region may be empty, as when every hop is withdrawn, though a hops file may not.
fn hops_of(rows: [Text]) -> List<Hop> {
  if rows.is_empty() { [] } else { hop_file.parse(hop_csv([rows.join("\n")])) }
}

fn regions_of(licensed_rows: [Text], proposal_rows: [Text]) -> Regions {
  licensed = hops_of(licensed_rows)
  Regions(licensed, hop_file.parse_proposal(proposal_csv([proposal_rows.join("\n")]), licensed))
}

fn load(margin_db: Margin) -> Antennas {
  Antennas.load("patterns", ["dish", "horn", "missing"], margin_db)
}

fn Regions.assessed(
  self,
  allowed_db: AllowedDecibels = 1.0,
  margin_db: Margin = 0.0,
) -> List<Assessment> {
  var antennas = load(margin_db)
  assess(self, edit antennas, Limits { allowed_db, worst_count: 2 })
}

fn Regions.of_victim(self, allowed_db: AllowedDecibels = 1.0) -> Assessment {
  @assessed(allowed_db).first_where(one => @after[one.after.victim].hop == "V")
    else panic("V wasn't reached")
}

fn impact_on_victim(others: [Text], proposal_rows: [Text]) -> Impact {
  regions_of([victim_row, others.join("\n")], proposal_rows).of_victim().impact
}

test "a clear receiver is harmed by however little it takes to degrade it" {
  expect impact_on_victim([northern("A", 57)], ["add,{northern("B", 57)}"]) is :harmed
  expect impact_on_victim([], ["add,{northern("B", 57)}"]) is :unharmed
}

test "a degraded receiver is harmed only by a rise that would degrade it alone" {
  expect impact_on_victim([northern("A", 80)], ["add,{northern("B", 60)}"]) is :harmed
  expect impact_on_victim([northern("A", 80)], ["add,{northern("B", 57)}"]) is :unharmed
  expect impact_on_victim([northern("A", 80)], ["change,{northern("A", 70)}"]) is :unharmed
}

test "the rises of several hops add up, and a fall takes nothing off them" {
  (loud, one_more) = (northern("A", 80), "add,{northern("B", 57)}")
  fall = each("change,{northern("A", 80)}", "change,{northern("A", 70)}")
  expect impact_on_victim([loud], [fall, one_more]) is :unharmed
  expect impact_on_victim([loud], [fall, one_more, "add,{northern("C", 57)}"]) is :harmed
  expect impact_on_victim([loud], ["add,{northern("B", 70)}", withdrawal("A")]) is :harmed
}

test "only the difference counts for a hop that interfered before, unless it has a new name" {
  licensed = [northern("A", 80), northern("B", 57)]
  expect impact_on_victim(licensed, ["change,{northern("B", 60)}"]) is :unharmed
  expect impact_on_victim(licensed, [withdrawal("B"), "add,{northern("C", 60)}"]) is :harmed
}

// Its ends are due north and due south of V's receiver, which hears them equally well.
fn two_way(north_dbm: Int, south_dbm: Int) -> Text {
  "T,28,4,North,0.1,0,50,horn,7000,{north_dbm},South,-0.1,0,50,horn,7000,{south_dbm}"
}

test "a hop's two ends count together" {
  expect impact_on_victim([two_way(50, 40)], ["change,{two_way(40, 49)}"]) is :unharmed
  expect impact_on_victim([two_way(50, 40)], ["change,{two_way(49, 49)}"]) is :harmed
}

test "a rise of exactly what's allowed does no harm" {
  Assessment { history, after, .. } =
    regions_of([victim_row, northern("A", 80)], ["add,{northern("B", 60)}"]).of_victim(10.0)
  known = history else panic("V was there before")
  expect impact_of(History { ..known, rise: 9.0 }, after, allowed_db: 10.0) is :unharmed
  expect impact_of(History { ..known, rise: 9.000001 }, after, allowed_db: 10.0) is :harmed
}

test "a quieter receiver has a higher I/N from the same interference" {
  quieter = victim_row.replace("28,4", "28,3")
  expect impact_on_victim([northern("A", 80)], ["change,{quieter}"]) is :harmed
}

test "a receiver is relieved once it's clear" {
  row = each(withdrawal("A"), "change,{northern("A", 57)}")
  expect impact_on_victim([northern("A", 80)], [row]) is :relieved
}

test "a pair that's unjudged, before or after, comes before any other verdict" {
  lost = northern("Lost", 0, "missing")
  loud = "add,{northern("B", 80)}"
  expect impact_on_victim([lost], [withdrawal("Lost"), loud]) is :unknown
  expect impact_on_victim([], ["add,{lost}", loud]) is :unknown
  expect impact_on_victim([lost, northern("A", 80)], [withdrawal("Lost"), withdrawal("A")])
    is :unknown
}

test "a receiver is new if its site is renamed, or didn't receive before" {
  row = each(
    victim_row.replace("Hub", "Tower"),
    "V,28,4,Hub,0,-0.1,50,dish,7000,20,West,0,0,50,dish,,",
  )
  assessment = regions_of([victim_row, northern("A", 80)], ["change,{row}"]).of_victim()
  expect assessment.history is none and assessment.impact is :harmed
}

test "a change reaches its old channel and its new one, but not those that only touch them" {
  licensed = [7000, 7027, 7028, 7100, 7172, 7173, 7200].map(
    megahertz => northern("N{megahertz}", 0).replace(",7000,", ",{megahertz},")
  )
  regions = regions_of(licensed + [victim_row], ["change,{victim_row.replace("7000", "7200")}"])
  expect regions.assessed().map(one => regions.after[one.after.victim].hop)
    == ["N7000", "N7027", "N7173", "N7200", "V"]
}

fn named_for_victim(proposal_rows: [Text]) -> Text {
  licensed: List<Text> = [victim_row, northern("A", 80), northern("B", 70), northern("C", 60)]
  regions = regions_of(licensed, proposal_rows)
  regions.of_victim().contributors_to_name().map(pair => regions.after[pair.source].hop).join(" ")
}

test "the proposal's strongest contributor is named too, if there is one" {
  expect named_for_victim(["add,{northern("P", 75)}", "add,{northern("Q", 50)}"]) == "A P"
  expect named_for_victim(["add,{northern("P", 65)}"]) == "A B P"
  expect named_for_victim(["add,{northern("P", 40)}", "add,{northern("Q", 50)}"]) == "A B Q"
  expect named_for_victim(["add,{northern("Q", 50)}", "add,{northern("P", 50)}"]) == "A B P"
  expect named_for_victim(["add,{northern("P", 70)}"]) == "A B P"
  expect named_for_victim(["change,{northern("C", 60)}"]) == "A B C"
  expect named_for_victim([withdrawal("A")]) == "B C"
}

// `restate` changes a hop to what it already is, with its ends swapped.
type Fate = keep | withdraw | restate | change(GridHop) | add
type Plan = List<(GridHop, Fate)> where it.size <= 12

// The region after is written out from the plan, and owes nothing to the proposal's code.
type Files { before: List<Text> = [], proposal: List<Text> = [], after: List<Text> = [] }

fn files_for(plan: [(GridHop, Fate)]) -> Files {
  var files = Files {}
  for at, (hop, fate) in plan {
    id = "H{at}"
    if fate is not :add { files.before.push(hop.row(id)) }
    (action, row) = match fate {
      :keep => ("", hop.row(id))
      :withdraw => ("withdraw", hop.row(id))
      :restate => ("change", hop.row(id, is_swapped: true))
      :change(other) => ("change", other.row(id))
      :add => ("add", hop.row(id))
    }

    if fate is not :keep { files.proposal.insert(0, "{action},{row}") }
    if fate is not :withdraw { files.after.push(row) }
  }

  files
}

fn name_of(link: Link) -> Text { "{link.hop} at {link.to.site}" }

fn plain_screen(
  rows: [Text],
  allowed_db: AllowedDecibels,
  margin_db: Margin,
) -> Map<Text, Finding> {
  links = hops.sorted_links(hops_of(rows))
  var antennas = load(margin_db)
  screened = screen.screen(links, edit antennas, Limits { allowed_db, worst_count: 2 })
  Map.of(screened, one => (name_of(links[one.finding.victim]), one.finding))
}

fn Finding.figures(self) -> (screen.Verdict, F64, Size, Size) {
  (@verdict, @degradation_db, @judged_pairs, @unjudged_pairs)
}

table Allowance | db: AllowedDecibels {
  nothing       | 0.0
  usual         | 1.0
  generous      | 20.0
}

// A drawn region and proposal, and the options that they're screened with.
type Trial { plan: Plan, allowed: Allowance, margin: Margin? }

// Returns each reached receiver's assessment by its name, or none if the plan proposes nothing.
fn Trial.assessed(self) -> Map<Text, Assessment>? {
  files = files_for(@plan)
  if files.proposal.is_empty() { return none }
  regions = regions_of(files.before, files.proposal)
  Map.of(
    regions.assessed(@allowed.db, @margin else 0.0),
    one => (name_of(regions.after[one.after.victim]), one),
  )
}

fn Trial.screened(self, rows: [Text]) -> Map<Text, Finding> {
  plain_screen(rows, @allowed.db, @margin else 0.0)
}

test "a proposal's figures are two plain screens', and no receiver that they'd flag gets by" (
  trial: Trial,
) {
  assessed = trial.assessed() else return
  files = files_for(trial.plan)
  (before, after) = (trial.screened(files.before), trial.screened(files.after))

  expect assessed.all((name, _) => after.has(name))
  for name, now in after {
    was = before.get(name)
    one = assessed.get(name) else {
      // Nothing at all has changed for a receiver that isn't reached.
      expect was?.figures() == now.figures()
      continue
    }

    expect one.after.figures() == now.figures() and one.history?.before.figures() == was?.figures()
    if was?.verdict == :clear and now.verdict is not :clear {
      expect one.impact is :harmed | :unknown
    }
  }
}

fn id_of(row: Str) -> Str { row.cut(',').0 }

// Screens two hops by themselves, and returns the findings for `victim`'s receivers.
fn Trial.screened_against(self, victim: Text, other: Text) -> Map<Text, Finding> {
  var findings = @screened([victim, other])
  findings.retain((name, _) => name.starts_with("{id_of(victim)} at "))
  findings
}

test "no receiver gets by if an added hop alone would degrade it" (trial: Trial) {
  assessed = trial.assessed() else return
  files = files_for(trial.plan)
  for added in files.proposal.filter_map(row => row.strip_prefix("add,")) {
    for victim in files.after.filter(row => row != added) {
      for name, alone in trial.screened_against(victim, added) {
        if alone.verdict is :degraded {
          expect assessed.get(name)?.impact is some(:harmed | :unknown)
        }
      }
    }
  }
}

test "withdrawing hops, or changing them to what they are, harms nothing" (trial: Trial) {
  plan = trial.plan.map(((hop, fate)) => match fate {
    :change(_) => (hop, Fate.restate)
    :add => (hop, Fate.keep)
    else => (hop, fate)
  })

  assessed = Trial { ..trial, plan }.assessed() else return
  expect assessed.all((_, one) => one.impact is not :harmed)
}

test "a larger margin never lowers a receiver's interference, or clears it" (
  plan: Plan,
  allowed: Allowance,
  one: Margin,
  other: Margin,
) {
  rows = files_for(plan).after
  (small, large) = if one < other { (one, other) } else { (other, one) }

  // The two in the middle may differ only by rounding.
  screens = [0.0, small, small.nextafter(large), large].map(
    margin_db => plain_screen(rows, allowed.db, margin_db)
  )
  for at in 1..screens.size {
    for name, less in screens[at - 1] {
      more = screens[at].get(name) else panic("a margin lost a receiver")
      expect more.interference.milliwatts >= less.interference.milliwatts
      expect more.judged_pairs == less.judged_pairs
      if less.verdict is :degraded { expect more.verdict is :degraded }
    }
  }
}
