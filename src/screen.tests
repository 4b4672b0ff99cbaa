import sim
import system { FakeLog }
import ./patterns { Patterns }
import ./samples { disk_with_patterns, links_of, northern, victim_row }

with Fs, Disk = disk_with_patterns(), Log = FakeLog.new()

fn screen_victim(others: [Text], allowed_db: AllowedDecibels = 1.0) -> Screened {
  links = links_of([victim_row, others.join("\n")])
  var antennas = Antennas.load("patterns", ["dish", "horn", "missing"])
  screen(links, edit antennas, Limits { allowed_db, worst_count: 2 })[0]
}

fn victim_finding(others: [Text], allowed_db: AllowedDecibels = 1.0) -> Finding {
  screen_victim(others, allowed_db).finding
}

test "a hop on its own is clear" {
  finding = victim_finding([], allowed_db: 0.0)
  expect finding.verdict is :clear and finding.judged_pairs == 0 and finding.degradation_db == 0.0
}

test "two interferers that are each allowed can be too much together" {
  one = victim_finding([northern("A", 57)])
  expect one.interference.dbm().is_near(-103.22, 0.02)
  expect one.degradation_db.is_near(0.68, 0.005) and one.verdict is :clear

  two = victim_finding([northern("A", 57), northern("B", 57)])
  expect two.interference.dbm().is_near(-100.21, 0.02)
  expect two.degradation_db.is_near(1.27, 0.005) and two.verdict is :degraded
}

test "exactly the allowed degradation is clear" {
  others = [northern("A", 57)]
  expect victim_finding(others, victim_finding(others).degradation_db).verdict is :clear
}

test "the worst contributors come first, and the rest still count" {
  Screened { finding, worst } =
    screen_victim([northern("Weak", 50), northern("Strong", 60), northern("Middling", 55)])
  expect worst.map(contribution => contribution.source) == [2, 3]
  expect finding.judged_pairs == 3 and finding.interference.dbm().is_near(-98.71, 0.02)
}

test "an unjudged pair keeps a receiver from being clear, but not from being degraded" {
  unusable = northern("A", 0, "missing")
  quiet = victim_finding([unusable, northern("B", 0)])
  expect quiet.verdict is :unknown and quiet.judged_pairs == 1 and quiet.unjudged_pairs == 1
  expect victim_finding([unusable, northern("B", 70)]).verdict is :degraded
}

test "a transmitter in the receiver's own place is the worst case" {
  finding = victim_finding([northern("A", 10, degrees: 0.0)])
  expect finding.verdict is :degraded and finding.interference.milliwatts == 10.0
}

// Each receiver makes two calls. This has the first `good_calls` answer 50 dB, the next `bad_calls`
// fail, and the `later_calls` answer 50 dB again.
fn screen_with_failures(good_calls: Int, bad_calls: Int, later_calls: Int) -> List<Screened> {
  links = links_of([victim_row, northern("A", 20, "dish")])
  var antennas = Antennas.load("patterns", ["dish", "horn"])
  sim.allow_panics(bad_calls)
  for _ in 0..good_calls { Patterns.discrimination.answer_next([50.0]) }
  for _ in 0..bad_calls { Patterns.discrimination.answer_next([-1.0]) }
  for _ in 0..later_calls { Patterns.discrimination.answer_next([50.0]) }
  screen(links, edit antennas, Limits { allowed_db: 1.0, worst_count: 2 })
}

// A Finding has no `==`, because of its proof-only field. This is all the rest.
fn Screened.contents(
  self,
) -> (Size, Verdict, Size, Size, Power, F64, List<(Size, InterferencePath, Power)>) {
  worst = @worst.map(pair => (pair.source, pair.path, pair.power))
  Finding { victim, verdict, judged_pairs, unjudged_pairs, interference, degradation_db, .. } =
    @finding
  (victim, verdict, judged_pairs, unjudged_pairs, interference, degradation_db, worst)
}

test "one failure, in any call, changes no finding" {
  good_calls = each(0..4)
  expect screen_with_failures(4, 0, 0).map(one => one.contents())
    == screen_with_failures(good_calls, 1, 4 - good_calls).map(one => one.contents())
}

test "pairs that were judged before their model was set aside are kept" {
  undisturbed = screen_with_failures(4, 0, 0)
  screened = screen_with_failures(2, 2, 0)
  expect screened[0].contents() == undisturbed[0].contents()
  expect screened[0].finding.judged_pairs == 1 and screened[1].finding.verdict is :unknown
}
