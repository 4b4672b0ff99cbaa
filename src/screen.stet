// Screens each receiver against all of its interferers.
import ./antennas { Antennas, Gain, Lookup }
import ./hops { Link }
import ./pairs { InterferencePath, interferers, received_power }
import ./power { Power, i_over_n, sum_of_milliwatts, threshold_degradation_db }
import ./rounding { log_keeps_order, pow_keeps_order }

pub type AllowedDecibels = F64 where it >= 0.0 and it.is_finite(), "must be a number, 0 or more"

pub type WorstCount = Int where it >= 1

pub data Limits { allowed_db: AllowedDecibels, worst_count: WorstCount }

// Here and in a Finding, a link is given by its position in the list that was screened.
pub data Contribution {
  source: Size,
  path: InterferencePath,
  transmit_gain: ProofOnly<Gain>,
  receive_gain: ProofOnly<Gain>,
  power: Power,
}

// A receiver is `degraded` as soon as its judged pairs are too much, since the others could only
// add.
pub type Verdict = clear | degraded | unknown

pub data Finding {
  victim: Size,
  verdict: Verdict,
  judged_pairs: Size,
  unjudged_pairs: Size,

  // These two cover the judged pairs.
  interference: Power,
  degradation_db: F64,

  // All of the judged pairs, which would be too many to really keep.
  judged: ProofOnly<List<Contribution>>,
}

// A finding with all of its judged pairs, which are only kept until the next receiver is screened.
pub data Screening { finding: Finding, pairs: List<Contribution> }

// What a plain screen keeps of each receiver: its finding, and its worst contributors.
pub data Screened { finding: Finding, worst: List<Contribution> }

pub fn screen(links: [Link], edit antennas: Antennas, limits: Limits) -> List<Screened> {
  // Every receiver has a finding, in the order of the links.
  claim result.size == links.size
  claim every at, one in result {
    one.finding.victim == at
      and one.finding.is_screen_of(links, old antennas, antennas.unusable, limits.allowed_db)
  }

  claim every one in result {
    are_the_worst(one.worst, one.finding.judged, limits.worst_count)
  }

  var screened = List<Screened>()
  for victim in 0..links.size {
    invariant screened.size == victim
    invariant antennas.follows(old antennas)
    invariant every at, one in screened {
      one.finding.victim == at
        and one.finding.is_screen_of(links, old antennas, antennas.unusable, limits.allowed_db)
    }

    Screening { finding, pairs: judged } =
      screen_receiver(links, victim, edit antennas, limits.allowed_db)
    screened.push(Screened { finding, worst: worst_of(judged, limits.worst_count) })
  }

  screened
}

pub fn screen_receiver(
  links: [Link],
  victim: Size,
  edit antennas: Antennas,
  allowed_db: AllowedDecibels,
) -> Screening {
  require victim < links.size

  claim identical(result.pairs, result.finding.judged)
  claim result.finding.victim == victim
  claim result.finding.is_screen_of(links, old antennas, antennas.unusable, allowed_db)
  claim antennas.follows(old antennas)

  sources = interferers(links[victim], links)
  judged = judge_pairs(links, links[victim], sources, edit antennas)
  judged_pairs = judged.size
  unjudged_pairs = sources.size - judged_pairs
  interference = power.total(judged.map(contribution => contribution.power))
  degradation_db = threshold_degradation_db(interference, links[victim].noise())
  finding = Finding {
    victim,
    verdict: verdict(degradation_db, allowed_db, unjudged_pairs),
    judged_pairs,
    unjudged_pairs,
    interference,
    degradation_db,
    judged: proof_only(judged),
  }

  Screening { finding, pairs: judged }
}

pub fn worst_of(take judged: List<Contribution>, count: WorstCount) -> List<Contribution> {
  claim are_the_worst(result, old judged, count)

  judged.sort_by(contribution => -contribution.power.milliwatts)
  copy judged[..min(count, judged.size)]
}

// Leaves out the pairs that have an unusable antenna at either end.
fn judge_pairs(
  links: [Link],
  victim: Link,
  sources: [Size],
  edit antennas: Antennas,
) -> List<Contribution> {
  proved require every source in sources { source < links.size }
  proved require every i in 1..sources.size { sources[i - 1] < sources[i] }

  claim result.size <= sources.size
  claim are_judged_once(result, sources)
  claim every source in sources {
    is_judged(source, result) or has_unusable_end(links[source], victim, antennas.unusable)
  }

  claim every pair in result { pair.is_worked_out(links, victim, old antennas) }
  claim antennas.follows(old antennas)

  paths = sources.map(source => pairs.path(links[source], victim))
  var transmit_lookups = List<Lookup>()
  for at, source in sources {
    invariant every i in 0..at {
      transmit_lookups[i].model == links[sources[i]].from.model
        and transmit_lookups[i].angle == paths[i].transmit_angle
    }

    transmit_lookups.push(Lookup {
      model: links[source].from.model,
      angle: paths[at].transmit_angle,
    })
  }

  transmit_gains = antennas.gains(transmit_lookups)
  receive_gains =
    antennas.gains(paths.map(path => Lookup { model: victim.to.model, angle: path.receive_angle }))

  // At each end of a pair, the gain is that antenna's own, or its model is unusable.
  prove every at, source in sources {
    match transmit_gains[at] {
      some(gain) => (old antennas).gives(gain, links[source].from.model, paths[at].transmit_angle)
      none => antennas.unusable.has(links[source].from.model)
    }
  }

  prove every at, path in paths {
    match receive_gains[at] {
      some(gain) => (old antennas).gives(gain, victim.to.model, path.receive_angle)
      none => antennas.unusable.has(victim.to.model)
    }
  }

  var judged = List<Contribution>()
  for at, source in sources {
    invariant are_judged_once(judged, sources[..at])

    (some(transmit_gain), some(receive_gain)) =
      (transmit_gains[at], receive_gains[at]) else continue
    path = paths[at]
    received =
      received_power(links[source], victim, path.meters, transmit_gain.dbi + receive_gain.dbi)
    judged.push(Contribution {
      source,
      path,
      transmit_gain: proof_only(transmit_gain),
      receive_gain: proof_only(receive_gain),
      power: received,
    })
  }

  judged
}

fn verdict(degradation_db: F64, allowed_db: AllowedDecibels, unjudged_pairs: Size) -> Verdict {
  if degradation_db <= allowed_db {
    if unjudged_pairs == 0 { :clear } else { :unknown }
  } else {
    :degraded
  }
}

// This is what a finding is, in a plain screen and in a proposal's. Each of the receiver's
// interferers in `links` is judged once, from the pair's own antennas, unless one of those is
// unusable. `antennas` is as the screen began, and `unusable` is as it ended.
pub spec fn Finding.is_screen_of(
  self,
  links: [Link],
  antennas: Antennas,
  unusable: Map<Text, Text>,
  allowed_db: AllowedDecibels,
) -> Bool {
  link = links.get(@victim) else return false
  @judged_pairs + @unjudged_pairs == interferers(link, links).size
    and @judged_pairs == @judged.size
    and are_judged_once(@judged, interferers(link, links))
    and (every pair in @judged { pair.is_worked_out(links, link, antennas) })
    and (every source in interferers(link, links) {
      is_judged(source, @judged) or has_unusable_end(links[source], link, unusable)
    })
    and @adds_up(link.noise(), allowed_db)
    and (@verdict is :clear) == (@unjudged_pairs == 0 and @degradation_db <= allowed_db)
}

// Each pair is from one of the sources, and no two are from the same one.
spec fn are_judged_once(judged: [Contribution], sources: [Size]) -> Bool {
  (every pair in judged { sources.has(pair.source) })
    and every i in 1..judged.size { judged[i - 1].source < judged[i].source }
}

spec fn is_judged(source: Size, judged: [Contribution]) -> Bool {
  any pair in judged { pair.source == source }
}

spec fn has_unusable_end(source: Link, victim: Link, unusable: Map<Text, Text>) -> Bool {
  unusable.has(source.from.model) or unusable.has(victim.to.model)
}

// The power is what reaches the victim from this source, with each of the two antennas' own gain at
// its own angle.
spec fn Contribution.is_worked_out(self, links: [Link], victim: Link, antennas: Antennas) -> Bool {
  source = links.get(@source) else return false
  identical(@path, pairs.path(source, victim))
    and antennas.gives(@transmit_gain, source.from.model, @path.transmit_angle)
    and antennas.gives(@receive_gain, victim.to.model, @path.receive_angle)
    and source.channel.overlaps(victim.channel)
    and identical(
      @power,
      received_power(source, victim, @path.meters, @transmit_gain.dbi + @receive_gain.dbi),
    )
}

// They're judged pairs, strongest first, and no pair that's left out is stronger than one of them.
pub spec fn are_the_worst(worst: [Contribution], judged: [Contribution], count: Int) -> Bool {
  worst.size == min(count, judged.size)
    and (every named in worst { worst.count_of(named) <= judged.count_of(named) })
    and (every i in 1..worst.size { worst[i - 1].power.milliwatts >= worst[i].power.milliwatts })
    and every pair in judged {
      worst.count_of(pair) > 0
        or every named in worst { named.power.milliwatts >= pair.power.milliwatts }
    }
}

// The figures come from the sum of all the judged pairs' powers, and too much means degraded.
spec fn Finding.adds_up(self, noise: Power, allowed_db: AllowedDecibels) -> Bool {
  @interference.milliwatts == sum_of_milliwatts(@judged.map(pair => pair.power))
    and identical(@degradation_db, threshold_degradation_db(@interference, noise))
    and (@verdict is :degraded) == not (@degradation_db <= allowed_db)
}

// These are two findings for one receiver, as `screen` gives them, and `more` has one more judged
// pair. That may be a new hop's, or one that `fewer` had to leave unjudged.
pub proof fn another_pair_never_helps(
  fewer: Finding,
  more: Finding,
  at: Size,
  noise: Power,
  allowed_db: AllowedDecibels,
) {
  require fewer.adds_up(noise, allowed_db), more.adds_up(noise, allowed_db)
  require at < more.judged.size and identical(more.judged.without(at), fewer.judged)

  claim more.interference.milliwatts >= fewer.interference.milliwatts
  claim if noise.is_positive_and_finite()
      and log_keeps_order(
        1.0 + i_over_n(fewer.interference, noise),
        1.0 + i_over_n(more.interference, noise),
      ) {
    more.degradation_db >= fewer.degradation_db
      and if fewer.verdict is :degraded { more.verdict is :degraded }
  } by {
    power.more_never_degrades_less(fewer.interference, more.interference, noise)
  }

  powers = more.judged.map(pair => pair.power)
  power.adding_never_lowers_the_total(powers[..at], powers[at], powers[at + 1..])
}

// These are two findings for one receiver, from screens that differ only in their margins.
pub proof fn a_larger_margin_never_helps(
  links: [Link],
  less: Finding,
  more: Finding,
  small: Antennas,
  large: Antennas,
  unusable: Map<Text, Text>,
  allowed_db: AllowedDecibels,
) {
  require less.is_screen_of(links, small, unusable, allowed_db)
  require more.is_screen_of(links, large, unusable, allowed_db)
  require less.victim == more.victim, small.margin_db <= large.margin_db
  require less.judged.size == more.judged.size
  require every at, pair in less.judged {
    pair.is_repeated_by(more.judged[at], links, links[less.victim])
  }

  claim less.interference.milliwatts <= more.interference.milliwatts

  prove every at, pair in less.judged {
    pair.power.milliwatts <= more.judged[at].power.milliwatts
  } by {
    a_larger_margin_never_weakens_a_pair(
      links,
      links[less.victim],
      pair,
      more.judged[at],
      small,
      large,
    )
  }

  power.stronger_powers_never_lower_the_total(
    less.judged.map(pair => pair.power),
    more.judged.map(pair => pair.power),
  )
}

// `again` is the same pair, with the same answers from Python, and pow keeps their powers in order.
spec fn Contribution.is_repeated_by(
  self,
  again: Contribution,
  links: [Link],
  victim: Link,
) -> Bool {
  source = links.get(@source) else return false
  first_dbi = @transmit_gain.dbi + @receive_gain.dbi
  again_dbi = again.transmit_gain.dbi + again.receive_gain.dbi
  again.source == @source
    and again.transmit_gain.has_the_answers_of(@transmit_gain)
    and again.receive_gain.has_the_answers_of(@receive_gain)
    and source.channel.overlaps(victim.channel)
    and received_power(source, victim, @path.meters, first_dbi) returns _
    and received_power(source, victim, again.path.meters, again_dbi) returns _
    and pow_keeps_order(
      pairs.received_dbm(source, victim, @path.meters, first_dbi),
      pairs.received_dbm(source, victim, again.path.meters, again_dbi),
    )
}

proof fn a_larger_margin_never_weakens_a_pair(
  links: [Link],
  victim: Link,
  less: Contribution,
  more: Contribution,
  small: Antennas,
  large: Antennas,
) {
  require less.is_worked_out(links, victim, small), more.is_worked_out(links, victim, large)
  require less.is_repeated_by(more, links, victim), small.margin_db <= large.margin_db

  claim less.power.milliwatts <= more.power.milliwatts

  // Neither end's gain falls, so nor does their sum.
  antennas.a_larger_margin_never_lowers_a_gain(less.transmit_gain, more.transmit_gain)
  antennas.a_larger_margin_never_lowers_a_gain(less.receive_gain, more.receive_gain)
  rounding.sums_keep_order(
    less.transmit_gain.dbi, less.receive_gain.dbi, more.transmit_gain.dbi, more.receive_gain.dbi,
  )
  pairs.more_gain_never_delivers_less(
    links[less.source],
    victim,
    less.path.meters,
    less.transmit_gain.dbi + less.receive_gain.dbi,
    more.transmit_gain.dbi + more.receive_gain.dbi,
  )
}
