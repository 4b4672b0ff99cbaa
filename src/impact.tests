import system { FakeLog }
import ./hop_file
import ./samples { disk_with_patterns, hop_csv, proposal_csv, withdrawal }

with Fs, Disk = disk_with_patterns(), Log = FakeLog.new()

// V's receiver is at 0, 0 and points west. Its noise is -95.50 dBm.
const victim_row = "V,28,4,West,0,-0.1,50,dish,7000,20,Hub,0,0,50,dish,,"

// It's north of V's receiver, where its I/N is 0.17 at 57 dBm, 0.34 at 60 dBm and 34 at 80 dBm. An
// I/N of 0.26 is 1 dB.
fn northern(id: Str, power_dbm: Int, model: Str = "horn") -> Text {
  "{id},28,4,Near,0.1,0,50,{model},7000,{power_dbm},Far,0.101,0,50,horn,,"
}

fn regions_of(licensed_rows: [Text], proposal_rows: [Text]) -> Regions {
  licensed = hop_file.parse(hop_csv([licensed_rows.join("\n")]))
  Regions(licensed, hop_file.parse_proposal(proposal_csv([proposal_rows.join("\n")]), licensed))
}

fn load() -> Antennas { Antennas.load("patterns", ["dish", "horn", "missing"]) }

fn Regions.assessed(self, allowed_db: AllowedDecibels = 1.0) -> List<Assessment> {
  var antennas = load()
  assess(self, edit antennas, Limits { allowed_db, worst_count: 2 })
}

fn Regions.of_victim(self, allowed_db: AllowedDecibels = 1.0) -> Assessment {
  @assessed(allowed_db).first_where(one => @after[one.after.victim].hop == "V")
    else panic("V wasn't reached")
}

fn impact_on_victim(others: [Text], proposal_rows: [Text]) -> Impact {
  regions_of([victim_row, others.join("\n")], proposal_rows).of_victim().impact
}

test "a clear receiver is harmed by however little it takes to degrade it" {
  expect impact_on_victim([northern("A", 57)], ["add,{northern("B", 57)}"]) is :harmed
  expect impact_on_victim([], ["add,{northern("B", 57)}"]) is :unharmed
}

test "a degraded receiver is harmed only by a rise that would degrade it alone" {
  expect impact_on_victim([northern("A", 80)], ["add,{northern("B", 60)}"]) is :harmed
  expect impact_on_victim([northern("A", 80)], ["add,{northern("B", 57)}"]) is :unharmed
  expect impact_on_victim([northern("A", 80)], ["change,{northern("A", 70)}"]) is :unharmed

  // It's the whole proposal's rise that counts.
  expect impact_on_victim([northern("A", 80)], ["add,{northern("B", 70)}", withdrawal("A")])
    is :unharmed
}

test "a rise of exactly what's allowed does no harm" {
  Assessment { before, after, .. } =
    regions_of([victim_row, northern("A", 80)], ["add,{northern("B", 60)}"]).of_victim(10.0)
  expect impact_of(before, after, rise: 9.0, allowed_db: 10.0) is :unharmed
  expect impact_of(before, after, rise: 9.000001, allowed_db: 10.0) is :harmed
}

test "a quieter receiver has a higher I/N from the same interference" {
  quieter = victim_row.replace("28,4", "28,3")
  expect impact_on_victim([northern("A", 80)], ["change,{quieter}"]) is :harmed
}

test "a receiver is relieved once it's clear" {
  row = each(withdrawal("A"), "change,{northern("A", 57)}")
  expect impact_on_victim([northern("A", 80)], [row]) is :relieved
}

test "a pair that's unjudged, before or after, comes before any other verdict" {
  lost = northern("Lost", 0, "missing")
  loud = "add,{northern("B", 80)}"
  expect impact_on_victim([lost], [withdrawal("Lost"), loud]) is :unknown
  expect impact_on_victim([], ["add,{lost}", loud]) is :unknown
  expect impact_on_victim([lost, northern("A", 80)], [withdrawal("Lost"), withdrawal("A")])
    is :unknown
}

test "a receiver is new if its site is renamed, or didn't receive before" {
  row = each(
    victim_row.replace("Hub", "Tower"),
    "V,28,4,Hub,0,-0.1,50,dish,7000,20,West,0,0,50,dish,,",
  )
  assessment = regions_of([victim_row, northern("A", 80)], ["change,{row}"]).of_victim()
  expect assessment.before is none and assessment.impact is :harmed
}

test "a change reaches its old channel and its new one, but not those that only touch them" {
  licensed = [7000, 7027, 7028, 7100, 7172, 7173, 7200].map(
    megahertz => northern("N{megahertz}", 0).replace(",7000,", ",{megahertz},")
  )
  regions = regions_of(licensed + [victim_row], ["change,{victim_row.replace("7000", "7200")}"])
  expect regions.assessed().map(one => regions.after[one.after.victim].hop)
    == ["N7000", "N7027", "N7173", "N7200", "V"]
}

fn named_for_victim(proposal_rows: [Text]) -> Text {
  licensed: List<Text> = [victim_row, northern("A", 80), northern("B", 70), northern("C", 60)]
  regions = regions_of(licensed, proposal_rows)
  regions.of_victim().after.worst.map(pair => regions.after[pair.source].hop).join(" ")
}

test "the proposal's strongest contributor is named too, if there is one" {
  expect named_for_victim(["add,{northern("P", 75)}", "add,{northern("Q", 50)}"]) == "A P"
  expect named_for_victim(["add,{northern("P", 65)}"]) == "A B P"
  expect named_for_victim(["add,{northern("P", 40)}", "add,{northern("Q", 50)}"]) == "A B Q"
  expect named_for_victim(["change,{northern("C", 60)}"]) == "A B C"
  expect named_for_victim([withdrawal("A")]) == "B C"
}
