import system { FakeLog }
import ./patterns { Patterns }
import ./samples { disk_with_patterns }

with Fs, Disk = disk_with_patterns(), Log = FakeLog.new()

fn at(model: Str, angle: OffAxisAngle) -> Lookup { Lookup { model, angle } }

test "gains come back in the order asked, from one call for each model" {
  var antennas = Antennas.load("patterns", ["dish", "horn"])
  expect antennas.gains([at("dish", 0.0), at("horn", 90.0), at("dish", 180.0), at("horn", 0.0)])
    == [40.0, 5.0, -20.0, 20.0]
  expect Patterns.discrimination.calls.size == 2
}

test "a model with no file is set aside, and the others still answer" {
  var antennas = Antennas.load("patterns", ["yagi", "dish"])
  expect antennas.gains([at("yagi", 0.0), at("dish", 5.0)]) == [none, 25.0]
  expect antennas.unusable
    == Map.of_pairs([("yagi", `"patterns/yagi.pat": no such file or folder`)])
}

test "a model's name can't lead out of the folder" {
  Fs.files["outside.pat"] = copy samples.dish.bytes
  expect Antennas.load("patterns", ["../outside"]).unusable.has("../outside")
}
