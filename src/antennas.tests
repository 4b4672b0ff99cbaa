import sim
import system { FakeLog }
import ./patterns { Patterns }
import ./samples { disk_with_patterns }

with Fs, Disk = disk_with_patterns(), Log = FakeLog.new()

fn at(model: Str, angle: OffAxisAngle) -> Lookup { Lookup { model, angle } }

fn Antennas.gains_dbi(edit self, lookups: [Lookup]) -> List<F64?> {
  @gains(lookups).map(gain => gain?.dbi)
}

test "gains come back in the order asked, from one call for each model" {
  var antennas = Antennas.load("patterns", ["dish", "horn"])
  expect antennas.gains_dbi([at("dish", 0.0), at("horn", 90.0), at("dish", 180.0), at("horn", 0.0)])
    == [40.0, 5.0, -20.0, 20.0]
  expect Patterns.discrimination.calls.size == 2
}

test "a model with no file is set aside, and the others still answer" {
  var antennas = Antennas.load("patterns", ["yagi", "dish"])
  expect antennas.gains_dbi([at("yagi", 0.0), at("dish", 5.0)]) == [none, 25.0]
  expect antennas.unusable
    == Map.of_pairs([("yagi", `"patterns/yagi.pat": no such file or folder`)])
}

test "a model's name can't lead out of the folder" {
  Fs.files["outside.pat"] = copy samples.dish.bytes
  expect Antennas.load("patterns", ["../outside"]).unusable.has("../outside")
}

// A bad answer panics just as a crash does. A real crash would end the test, so test/crashes.sh has
// those.
test "a bad answer is never used, and the call is made again" {
  var antennas = Antennas.load("patterns", ["dish"])
  sim.allow_panics(1)
  bad_answers: List<List<F64>> = [[-0.001], [F64.nan()], [], [1.0, 2.0]]
  Patterns.discrimination.answer_next(bad_answers[each(0..4)])
  expect antennas.gains_dbi([at("dish", 5.0)]) == [25.0]
  expect antennas.unusable.is_empty()
}

test "failures in separate calls don't add up against a pattern" {
  var antennas = Antennas.load("patterns", ["dish"])
  sim.allow_panics(5)
  for _ in 0..5 {
    Patterns.discrimination.answer_next([-1.0])
    expect antennas.gains_dbi([at("dish", 5.0)]) == [25.0]
  }
}

test "a pattern that fails twice running is set aside, and isn't consulted again" {
  var antennas = Antennas.load("patterns", ["dish", "horn"])
  sim.allow_panics(2)
  for _ in 0..2 { Patterns.discrimination.answer_next([-1.0]) }
  for _ in 0..2 {
    expect antennas.gains_dbi([at("dish", 5.0), at("horn", 6.0)]) == [none, 19.0]
  }

  expect antennas.unusable.keys() == ["dish"]
}

// The real patterns, except that Python dies whenever it's handed the horn's file.
type FatalHorn {}

FatalHorn is Patterns {
  fn load(self, file_name: Str, contents: [u8]) -> Pattern {
    if file_name == "horn.pat" { panic("the library's process ended") }
    Pattern.load(file_name, contents)
  }

  fn boresight_gain(self, pattern: Pattern) -> BoresightGain { pattern.boresight_gain() }

  fn discrimination(self, pattern: Pattern, angles: [OffAxisAngle]) -> List<F64> {
    pattern.discrimination(angles)
  }
}

test "a file that crashes Python as it's handed over is set aside, and the others still answer" {
  sim.allow_panics(2)
  with Patterns = FatalHorn {} {
    var antennas = Antennas.load("patterns", ["horn", "dish"])
    expect antennas.gains_dbi([at("horn", 6.0), at("dish", 5.0)]) == [none, 25.0]
    expect antennas.unusable.keys() == ["horn"]
  }
}
