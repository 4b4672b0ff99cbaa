import sim
import system { FakeLog }
import ./patterns { Patterns }
import ./samples { disk_with_patterns }

with Fs, Disk = disk_with_patterns(), Log = FakeLog.new()

fn at(model: Str, angle: OffAxisAngle) -> Lookup { Lookup { model, angle } }

fn Antennas.gains_dbi(edit self, lookups: [Lookup]) -> List<F64?> {
  @gains(lookups).map(gain => gain?.dbi)
}

test "gains come back in the order asked, from one call for each model" {
  var antennas = Antennas.load("patterns", ["dish", "horn"])
  expect antennas.gains_dbi([at("dish", 0.0), at("horn", 90.0), at("dish", 180.0), at("horn", 0.0)])
    == [40.0, 5.0, -20.0, 20.0]
  expect Patterns.discrimination.calls.size == 2
}

test "a margin comes off each model's discrimination" {
  var antennas = Antennas.load("patterns", ["dish", "horn"], margin_db: 3.0)
  expect antennas.gains_dbi([at("dish", 22.0), at("horn", 90.0), at("dish", 180.0)])
    == [7.0, 8.0, -17.0]
}

// The dish gives 0, 1.5, 7.5 and 15 dB here. Taking the margin off its rows would leave 5.625 dB at
// 2.5 degrees.
test "a margin comes off the interpolated figure, and never lifts a gain above the boresight gain" {
  var antennas = Antennas.load("patterns", ["dish"], margin_db: 7.5)
  expect antennas.gains_dbi([at("dish", 0.0), at("dish", 0.5), at("dish", 2.5), at("dish", 5.0)])
    == [40.0, 40.0, 40.0, 32.5]
}

test "a model with no file is set aside, and the others still answer" {
  var antennas = Antennas.load("patterns", ["yagi", "dish"])
  expect antennas.gains_dbi([at("yagi", 0.0), at("dish", 5.0)]) == [none, 25.0]
  expect antennas.unusable
    == Map.of_pairs([("yagi", `"patterns/yagi.pat": no such file or folder`)])
}

test "a model's name can't lead out of the folder" {
  Fs.files["outside.pat"] = copy samples.dish.bytes
  expect Antennas.load("patterns", ["../outside"]).unusable.has("../outside")
}

table NamePart | in_model: Str | in_file: Str {
  slash        | "/"           | "_"
  underscore   | "_"           | "_"
  backslash    | `\`           | `\`
  dot          | "."           | "."
  up           | "../"         | ".._"
  folder       | "patterns"    | "patterns"
  dish         | "dish"        | "dish"
  accent       | "é "          | "é "
}

type ModelName = List<NamePart> where 1 <= it.size <= 8

test "whatever a model is called, its pattern is the one file of that name in the folder" (
  name: ModelName,
) {
  model = name.map(part => part.in_model).join("")
  file_name = "{name.map(part => part.in_file).join("")}.pat"

  // Many names would lead to one of these, if they were taken as paths.
  for decoy in ["dish.pat", "patterns.pat", "patterns/dish/dish.pat"] {
    Fs.files[decoy] = copy samples.dish.bytes
  }

  _ = Fs.files.swap_remove("patterns/{file_name}")
  expect Antennas.load("patterns", [model]).unusable.keys() == [model]

  Fs.files["patterns/{file_name}"] = copy samples.horn.bytes
  var antennas = Antennas.load("patterns", [model])
  expect antennas.gains_dbi([at(model, 90.0)]) == [5.0]

  // Python's messages have to name the file that the planner should open.
  expect Patterns.load.calls.all(call => call.args.file_name == file_name)
}

// A bad answer panics just as a crash does. A real crash would end the test, so test/crashes.sh has
// those.
test "a bad answer is never used, and the call is made again" {
  var antennas = Antennas.load("patterns", ["dish"])
  sim.allow_panics(1)
  bad_answers: List<List<F64>> = [[-0.001], [F64.nan()], [], [1.0, 2.0]]
  Patterns.discrimination.answer_next(bad_answers[each(0..4)])
  expect antennas.gains_dbi([at("dish", 5.0)]) == [25.0]
  expect antennas.unusable.is_empty()
}

test "a margin doesn't make a negative answer pass for 0 dB" {
  var antennas = Antennas.load("patterns", ["dish"], margin_db: 3.0)
  sim.allow_panics(1)
  Patterns.discrimination.answer_next([-0.001])
  expect antennas.gains_dbi([at("dish", 5.0)]) == [28.0]
}

test "failures in separate calls don't add up against a pattern" {
  var antennas = Antennas.load("patterns", ["dish"])
  sim.allow_panics(5)
  for _ in 0..5 {
    Patterns.discrimination.answer_next([-1.0])
    expect antennas.gains_dbi([at("dish", 5.0)]) == [25.0]
  }
}

test "a pattern that fails twice running is set aside, and isn't consulted again" {
  var antennas = Antennas.load("patterns", ["dish", "horn"])
  sim.allow_panics(2)
  for _ in 0..2 { Patterns.discrimination.answer_next([-1.0]) }
  for _ in 0..2 {
    expect antennas.gains_dbi([at("dish", 5.0), at("horn", 6.0)]) == [none, 19.0]
  }

  expect antennas.unusable.keys() == ["dish"]
}

type Call = load | boresight_gain | discrimination

// The real patterns, except that Python dies in one kind of call, whenever it's for the horn.
type FatalHorn { fatal: Call }

fn FatalHorn.enter(self, call: Call, is_horn: Bool) {
  if is_horn and call == @fatal { panic("the library's process ended") }
}

FatalHorn is Patterns {
  fn load(self, file_name: Str, contents: [u8]) -> Pattern {
    @enter(:load, file_name == "horn.pat")
    Pattern.load(file_name, contents)
  }

  fn boresight_gain(self, pattern: Pattern) -> BoresightGain {
    @enter(:boresight_gain, pattern.boresight_gain() == 20.0)
    pattern.boresight_gain()
  }

  fn discrimination(self, pattern: Pattern, angles: [OffAxisAngle]) -> List<F64> {
    @enter(:discrimination, pattern.boresight_gain() == 20.0)
    pattern.discrimination(angles)
  }
}

test "whichever call a file crashes Python in, it's set aside, and the others still answer" {
  sim.allow_panics(2)
  with Patterns = FatalHorn { fatal: each(Call.all) } {
    var antennas = Antennas.load("patterns", each(["horn", "dish"], ["dish", "horn"]))
    expect antennas.gains_dbi([at("horn", 6.0), at("dish", 5.0)]) == [none, 25.0]
    expect antennas.unusable.keys() == ["horn"]
  }
}
