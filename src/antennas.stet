// The antenna models of one screen, each with its pattern or the reason that it has none.
//
// Python may crash in any call that consults a pattern. All of the screen's results are kept in
// Stet, so only that one call is lost, and it's made again on reloaded patterns.
import io
import reopen
import tasks
import ./geometry { OffAxisAngle }
import ./patterns { BoresightGain, Pattern, Patterns }
import ./rounding

// One crash may have nothing to do with the pattern, as when the system kills the process. A second
// in the same call, in a new process, is the pattern's fault.
const tries = 2
const keeps_failing = "its pattern failed again after reloading, and the log says why"

// How many decibels less discrimination than its pattern gives an antenna may have.
pub type Margin = F64 where 0.0 <= it <= 20.0, "must be a number from 0 to 20"

type Antenna { model: ProofOnly<Text>, pattern: Pattern, boresight_gain: BoresightGain }

pub type Antennas {
  pub readonly margin_db: Margin,
  usable: Map<Text, Antenna> = Map(),

  // The reason for each model that has been set aside.
  pub readonly unusable: Map<Text, Text> = Map(),
}
  claim every model, antenna in @usable { antenna.model == model }

pub data Lookup { model: Str, angle: OffAxisAngle }

// Only `Antenna.gains` makes one, from Python's answer. For the proofs, it remembers the question,
// and what it was worked out from.
pub type Gain {
  pub readonly dbi: F64,
  model: ProofOnly<Text>,
  angle: ProofOnly<OffAxisAngle>,
  boresight_gain: ProofOnly<BoresightGain>,
  pattern_db: ProofOnly<F64>,
  margin_db: ProofOnly<Margin>,
}
  // The discrimination is the pattern's less the margin, but is never negative.
  claim @pattern_db >= 0.0
    and @dbi == @boresight_gain - (@pattern_db - @margin_db).max_ignoring_nan(0.0)

// The gain is this model's at this angle and margin, and is no more than the model's boresight
// gain.
pub spec fn Antennas.gives(self, gain: Gain, model: Str, angle: OffAxisAngle) -> Bool {
  gain.model == model
    and gain.angle == angle
    and identical(gain.margin_db, @margin_db)
    and @usable.get(model) is some(antenna)
    and gain.dbi <= antenna.boresight_gain
}

// Python gave the same boresight gain and discrimination for both.
pub spec fn Gain.has_the_answers_of(self, other: Gain) -> Bool {
  @boresight_gain == other.boresight_gain and @pattern_db == other.pattern_db
}

// Nothing has changed since `earlier`, except that more models may have been set aside.
pub spec fn Antennas.follows(self, earlier: Antennas) -> Bool {
  identical(@margin_db, earlier.margin_db)
    and (every model, _ in earlier.unusable { @unusable.has(model) })
    and every model, antenna in @usable {
      earlier.usable.get(model) is some(was) and antenna.boresight_gain == was.boresight_gain
    }
}

// Loads each model's file from the folder. One bad file shouldn't cost a night's run, so its model
// is set aside.
pub fn Antennas.load(folder: Path, models: [Text], margin_db: Margin = 0.0) -> Antennas {
  claim every model in models { result.usable.has(model) or result.unusable.has(model) }
  claim result.margin_db == margin_db
  claim never uses files except [read_pattern]
  claim before Antennas.set_aside(_, model, _) {
    read_pattern(_, model) failed _ or last consult<BoresightGain>(model, _) returned none
  }

  var antennas = Antennas { margin_db }
  for model in models {
    contents = read_pattern(folder, model) catch e {
      antennas.set_aside(model, "{e}")
      continue
    }

    antennas.add(model, contents)
  }

  antennas
}

// A Path lets data fill only one name, and follows no link out of the folder.
fn read_pattern(folder: Path, model: Str) -> List<u8> { io.read("{folder}/{file_name_of(model)}") }

fn file_name_of(model: Str) -> Text {
  // Whatever the model is called, this is one name, and is never . or ..
  claim not result.has('/') and result.ends_with(".pat")

  "{model.replace("/", "_")}.pat"
}

fn Antennas.add(edit self, model: Str, contents: [u8]) {
  // `reopen` only works in main's own task, where a crash would end the screen. So it's only given
  // a file that Python has already taken in once.
  file_name = file_name_of(model)
  boresight_gain = consult(model, () => Pattern.load(file_name, contents).boresight_gain()) else {
    @set_aside(model, keeps_failing)
    return
  }

  // A reload gets these same bytes, so a file that's edited overnight can't change a screen midway.
  pattern = reopen.after_crash(() => Pattern.load(file_name, contents))
  @usable[model] = Antenna { model: proof_only(model), pattern, boresight_gain }
}

fn Antennas.set_aside(edit self, model: Str, reason: Str) {
  Log.line("setting aside the antenna model {model}, and going on without it")
  _ = @usable.swap_remove(model)
  @unusable[model] = reason
}

// Returns the gain in dBi for each lookup, or none where the model is unusable. A call of Python
// costs far more than an angle, so there's one call for each model.
pub fn Antennas.gains(edit self, lookups: [Lookup]) -> List<Gain?> {
  claim result.size == lookups.size
  claim every at, lookup in lookups { (result[at] is none) == @unusable.has(lookup.model) }
  claim every at, lookup in lookups {
    if result[at] is some(gain) { (old self).gives(gain, lookup.model, lookup.angle) }
  }

  claim @follows(old self)

  // A model is only set aside once its own pattern has failed on every try.
  claim every model, _ in @unusable {
    (old @unusable).has(model) or consult<List<Gain>>(model, _) returned none
  }

  var gains = List<Gain?>()
  gains.grow_by(lookups.size, none)
  groups = places_by_model(lookups)
  for model, places in groups {
    invariant gains.size == lookups.size
    invariant @follows(old self)
    invariant every lost, _ in @unusable {
      (old @unusable).has(lost) or consult<List<Gain>>(lost, _) returned none
    }

    invariant every at, lookup in lookups {
      (gains[at] is none) == (_rest.has(lookup.model) or @unusable.has(lookup.model))
    }

    invariant every at, lookup in lookups {
      if gains[at] is some(gain) { (old self).gives(gain, lookup.model, lookup.angle) }
    }

    found = @model_gains(model, places.map(at => lookups[at].angle)) else continue
    spec earlier = gains
    for i, at in places {
      invariant gains.size == lookups.size
      invariant every done in 0..i { gains[places[done]] is not none }
      invariant every other, lookup in lookups {
        lookup.model == model or identical(gains[other], earlier[other])
      }

      invariant every other, lookup in lookups {
        if gains[other] is some(gain) { (old self).gives(gain, lookup.model, lookup.angle) }
      }

      gains[at] = found[i]
    }
  }

  gains
}

// Returns the positions in `lookups` of each model's lookups.
fn places_by_model(lookups: [Lookup]) -> Map<Text, List<Size>> {
  claim every at, lookup in lookups { result.get(lookup.model) is some(places) and places.has(at) }
  claim every model, places in result {
    every at in places { at < lookups.size and lookups[at].model == model }
  }

  var found = Map<Text, List<Size>>()
  for at, lookup in lookups { found.get_or_insert(lookup.model, []).push(at) }
  found
}

fn Antennas.model_gains(edit self, model: Str, angles: [OffAxisAngle]) -> List<Gain>? {
  claim (result is none) == @unusable.has(model)
  claim if result is some(found) {
    found.size == angles.size
      and every at, gain in found { (old self).gives(gain, model, angles[at]) }
  }

  claim every other: Text {
    other == model or @unusable.has(other) == (old @unusable).has(other)
  }

  claim @follows(old self)
  claim if result is none {
    (old @unusable).has(model) or consult<List<Gain>>(model, _) returned none
  }

  if @unusable.has(model) { return none }
  antenna = @usable.get(model) else panic("every model in the region was loaded")
  gains = consult(model, () => antenna.gains(angles, @margin_db))
  if gains is none { @set_aside(model, keeps_failing) }
  gains
}

// Returns none if every try crashes Python, or gets an answer that the port doesn't allow.
fn consult<R: Copy + Owned>(model: Str, question: concurrent fn() -> R) -> R? {
  // One crash is never enough to give up, and an answer is never thrown away.
  claim if result is none {
    ask_once.calls.size >= 2 and not ask_once<R> returned some(_)
  }

  for attempt in 0..tries {
    if attempt > 0 {
      Log.line("the pattern for {model} failed, so trying it again")
    }

    if ask_once(question) is some(answer) { return answer }
  }

  none
}

fn ask_once<R: Copy + Owned>(question: concurrent fn() -> R) -> R? {
  tasks.isolated(question) catch stop {
    if stop.reason is not :panic { panic("the screen was stopped, and not by a pattern") }
    return none
  }
}

fn Antenna.gains(self, angles: [OffAxisAngle], margin_db: Margin) -> List<Gain> {
  claim result.size == angles.size
  claim every gain in result { gain.dbi <= @boresight_gain }
  claim every at, gain in result { gain.model == @model and gain.angle == angles[at] }
  claim any Patterns.discrimination(_, asked) returned decibels {
    asked == angles and every at, gain in result { gain.pattern_db == decibels[at] }
  }

  claim every gain in result {
    gain.boresight_gain == @boresight_gain and identical(gain.margin_db, margin_db)
  }

  // With no margin, a gain is exactly the pattern's.
  claim if margin_db == 0.0 {
    every gain in result { gain.dbi == @boresight_gain - gain.pattern_db }
  }

  var gains = List<Gain>()
  for at, decibels in @pattern.discrimination(angles) {
    gains.push(Gain {
      dbi: @boresight_gain - worst_discrimination(decibels, margin_db),
      model: @model,
      angle: proof_only(angles[at]),
      boresight_gain: proof_only(@boresight_gain),
      pattern_db: proof_only(decibels),
      margin_db: proof_only(margin_db),
    })
  }

  gains
}

// However badly an antenna does, it has no more gain off its axis than on it.
fn worst_discrimination(pattern_db: F64, margin_db: Margin) -> F64 {
  if pattern_db > margin_db { pattern_db - margin_db } else { 0.0 }
}

pub proof fn a_larger_margin_never_lowers_a_gain(less: Gain, more: Gain) {
  require more.has_the_answers_of(less), less.margin_db <= more.margin_db

  claim less.dbi <= more.dbi <= 100.0

  wide = (less.pattern_db - less.margin_db).max_ignoring_nan(0.0)
  narrow = (more.pattern_db - more.margin_db).max_ignoring_nan(0.0)
  rounding.remainders_keep_order(less.pattern_db, less.margin_db, more.margin_db)
  rounding.differences_keep_order(less.boresight_gain, narrow, wide)
}
