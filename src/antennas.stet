// The antenna models of one screen, each with its pattern or the reason that it has none.
//
// Python may crash in any call that consults a pattern. All of the screen's results are kept in
// Stet, so only that one call is lost, and it's made again on reloaded patterns.
import io
import reopen
import tasks
import ./geometry { OffAxisAngle }
import ./patterns { BoresightGain, Pattern }

// One crash may have nothing to do with the pattern, as when the system kills the process. A second
// in the same call, in a new process, is the pattern's fault.
const tries = 2
const keeps_failing = "its pattern failed again after reloading, and the log says why"

type Antenna { pattern: Pattern, boresight_gain: BoresightGain }

pub type Antennas {
  usable: Map<Text, Antenna> = Map(),

  // The reason for each model that has been set aside.
  pub readonly unusable: Map<Text, Text> = Map(),
}

pub data Lookup { model: Str, angle: OffAxisAngle }

// Loads MODEL.pat from the folder for each model. One bad file shouldn't cost a night's run, so its
// model is set aside.
pub fn Antennas.load(folder: Path, models: [Text]) -> Antennas {
  var antennas = Antennas {}
  for model in models {
    contents = io.read("{folder}/{model}.pat") catch e {
      antennas.set_aside(model, "{e}")
      continue
    }

    antennas.add(model, contents)
  }

  antennas
}

fn Antennas.add(edit self, model: Str, contents: [u8]) {
  // A reload gets these same bytes, so a file that's edited overnight can't change a screen midway.
  pattern = reopen.after_crash(() => Pattern.load("{model}.pat", contents))
  boresight_gain = consult(model, () => pattern.boresight_gain()) else {
    @set_aside(model, keeps_failing)
    return
  }

  @usable[model] = Antenna { pattern, boresight_gain }
}

fn Antennas.set_aside(edit self, model: Str, reason: Str) {
  Log.line("setting aside the antenna model {model}, and going on without it")
  _ = @usable.swap_remove(model)
  @unusable[model] = reason
}

// Returns the gain in dBi for each lookup, or none where the model is unusable. A call of Python
// costs far more than an angle, so there's one call for each model.
pub fn Antennas.gains(edit self, lookups: [Lookup]) -> List<F64?> {
  var places_by_model = Map<Text, List<Size>>()
  for at, lookup in lookups { places_by_model.get_or_insert(lookup.model, []).push(at) }

  var gains = List<F64?>()
  gains.grow_by(lookups.size, none)
  for model, places in places_by_model {
    found = @model_gains(model, places.map(at => lookups[at].angle)) else continue
    for i, at in places { gains[at] = found[i] }
  }

  gains
}

fn Antennas.model_gains(edit self, model: Str, angles: [OffAxisAngle]) -> List<F64>? {
  if @unusable.has(model) { return none }
  antenna = @usable.get(model) else panic("every model in the region was loaded")
  gains = consult(model, () => antenna.gains(angles))
  if gains is none { @set_aside(model, keeps_failing) }
  gains
}

// Returns none if every try crashes Python, or gets an answer that the port doesn't allow.
fn consult<R: Copy + Owned>(model: Str, question: concurrent fn() -> R) -> R? {
  for attempt in 0..tries {
    if attempt > 0 {
      Log.line("the pattern for {model} failed, so trying it again")
    }

    return tasks.isolated(question) catch stop {
      if stop.reason is not :panic { panic("the screen was stopped, and not by a pattern") }
      continue
    }
  }

  none
}

fn Antenna.gains(self, angles: [OffAxisAngle]) -> List<F64> {
  claim result.size == angles.size
  claim every gain in result { gain <= @boresight_gain }

  @pattern.discrimination(angles).map(decibels => @boresight_gain - decibels)
}
