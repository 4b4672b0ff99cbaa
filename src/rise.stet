// How far a proposal raises a receiver's I/N. That's worked out hop by hop, since in a total one
// hop's fall would cancel another's rise, and a strong hop would round a weaker one away.
import ./hops { Link }
import ./power { Milliwatts, Power, sum_of_milliwatts }
import ./rounding
import ./screen { Contribution }

// What a receiver hears in one region. A change may alter its own noise too.
pub data Exposure { by_hop: Map<Str, Milliwatts>, noise: Power }

pub fn Exposure.new(pairs: [Contribution], links: [Link], noise: Power) -> Exposure {
  claim result.is_of(pairs, links, noise)

  var by_hop = Map<Str, Milliwatts>()
  by_hop.reserve(pairs.size)
  for at, pair in pairs {
    invariant every hop: Text {
      (by_hop.get(hop) else 0.0) == milliwatts_from(hop, pairs[..at], links)
    }

    by_hop.get_or_insert(links[pair.source].hop, 0.0) += pair.power.milliwatts
  }

  Exposure { by_hop, noise }
}

// One hop's I/N, with both of its ends together.
fn Exposure.ratio_from(self, hop: Str) -> F64 { (@by_hop.get(hop) else 0.0) / @noise.milliwatts }

// A hop that only interferes before can only have fallen.
pub fn between(before: Exposure, after: Exposure) -> F64 {
  claim identical(result, sum_of_rises(after.by_hop.keys(), before, after))

  var rise = 0.0
  hops = after.by_hop.keys()
  for at, hop in hops {
    invariant identical(rise, sum_of_rises(hops[..at], before, after))

    difference = after.ratio_from(hop) - before.ratio_from(hop)
    if difference > 0.0 { rise += difference }
  }

  rise
}

pub spec fn Exposure.heard_from(self, hop: Str) -> Milliwatts { @by_hop.get(hop) else 0.0 }

pub spec fn Exposure.is_of(self, pairs: [Contribution], links: [Link], noise: Power) -> Bool {
  identical(@noise, noise)
    and every hop: Text { @heard_from(hop) == milliwatts_from(hop, pairs, links) }
}

pub spec fn milliwatts_from(hop: Str, pairs: [Contribution], links: [Link]) -> F64 {
  claim result >= 0.0

  last = pairs.last() else return 0.0
  others = milliwatts_from(hop, pairs[..pairs.size - 1], links)
  if links.get(last.source)?.hop == hop { others + last.power.milliwatts } else { others }
}

pub spec fn sum_of_rises(hops: [Str], before: Exposure, after: Exposure) -> F64 {
  claim result >= 0.0

  last = hops.last() else return 0.0
  others = sum_of_rises(hops[..hops.size - 1], before, after)
  difference = after.heard_from(last) / after.noise.milliwatts
    - before.heard_from(last) / before.noise.milliwatts
  if difference > 0.0 { others + difference } else { others }
}

pub proof fn no_stronger_hop_is_no_rise(hops: [Str], before: Exposure, after: Exposure) {
  require identical(after.noise, before.noise), after.noise.is_positive_and_finite()
  require every hop: Text { after.heard_from(hop) <= before.heard_from(hop) }

  claim sum_of_rises(hops, before, after) == 0.0

  if hops.last() is some(last) {
    no_stronger_hop_is_no_rise(hops[..hops.size - 1], before, after)
    rounding.quotients_keep_order(
      after.heard_from(last),
      before.heard_from(last),
      after.noise.milliwatts,
    )
  }
}

// A hop that wasn't heard before adds its whole I/N to the rise, even with rounding.
pub proof fn a_newcomer_counts_in_full(newcomer: Str, before: Exposure, after: Exposure) {
  require before.heard_from(newcomer) == 0.0
  require before.noise.is_positive_and_finite(), after.noise.is_positive_and_finite()

  claim sum_of_rises(after.by_hop.keys(), before, after)
    >= after.heard_from(newcomer) / after.noise.milliwatts

  if after.by_hop.has(newcomer) {
    a_listed_newcomer_counts_in_full(newcomer, after.by_hop.keys(), before, after)
  }
}

proof fn a_listed_newcomer_counts_in_full(
  newcomer: Str,
  hops: [Str],
  before: Exposure,
  after: Exposure,
) {
  require any hop in hops { hop == newcomer }
  require before.heard_from(newcomer) == 0.0
  require before.noise.is_positive_and_finite(), after.noise.is_positive_and_finite()

  claim sum_of_rises(hops, before, after) >= after.heard_from(newcomer) / after.noise.milliwatts

  if hops.last() is some(last) and last != newcomer {
    a_listed_newcomer_counts_in_full(newcomer, hops[..hops.size - 1], before, after)
  }
}

pub proof fn a_hop_that_is_not_there_is_not_heard(hop: Str, pairs: [Contribution], links: [Link]) {
  require every link in links { link.hop != hop }

  claim milliwatts_from(hop, pairs, links) == 0.0

  if pairs.size > 0 {
    a_hop_that_is_not_there_is_not_heard(hop, pairs[..pairs.size - 1], links)
  }
}

pub proof fn a_hop_is_no_more_than_the_total(hop: Str, pairs: [Contribution], links: [Link]) {
  claim milliwatts_from(hop, pairs, links) <= sum_of_milliwatts(pairs.map(pair => pair.power))

  if pairs.last() is some(last) {
    others = pairs[..pairs.size - 1]
    a_hop_is_no_more_than_the_total(hop, others, links)
    rounding.sums_keep_order(
      milliwatts_from(hop, others, links),
      last.power.milliwatts,
      sum_of_milliwatts(others.map(pair => pair.power)),
      last.power.milliwatts,
    )
  }
}
