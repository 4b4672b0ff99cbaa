// How far a proposal raises a receiver's I/N. That's worked out hop by hop, since in a total one
// hop's fall would cancel another's rise, and a strong hop would round a weaker one away.
import ./hops { Link }
import ./power { Milliwatts, Power }
import ./screen { Contribution }

// What a receiver hears in one region. A change may alter its own noise too.
pub data Exposure { by_hop: Map<Str, Milliwatts>, noise: Power }

pub fn Exposure.new(pairs: [Contribution], links: [Link], noise: Power) -> Exposure {
  claim result.is_of(pairs, links, noise)

  var by_hop = Map<Str, Milliwatts>()
  by_hop.reserve(pairs.size)
  for at, pair in pairs {
    invariant every hop: Text {
      (by_hop.get(hop) else 0.0) == milliwatts_from(hop, pairs[..at], links)
    }

    by_hop.get_or_insert(links[pair.source].hop, 0.0) += pair.power.milliwatts
  }

  Exposure { by_hop, noise }
}

// Both of the hop's ends count together.
pub fn Exposure.heard_from(self, hop: Str) -> Milliwatts { @by_hop.get(hop) else 0.0 }

fn Exposure.ratio_from(self, hop: Str) -> F64 { @heard_from(hop) / @noise.milliwatts }

// A hop that only interferes before can only have fallen.
pub fn between(before: Exposure, after: Exposure) -> F64 {
  claim identical(result, sum_of_rises(after.by_hop.keys(), before, after))

  var rise = 0.0
  hops = after.by_hop.keys()
  for at, hop in hops {
    invariant identical(rise, sum_of_rises(hops[..at], before, after))

    difference = after.ratio_from(hop) - before.ratio_from(hop)
    if difference > 0.0 { rise += difference }
  }

  rise
}

pub spec fn Exposure.is_of(self, pairs: [Contribution], links: [Link], noise: Power) -> Bool {
  identical(@noise, noise)
    and every hop: Text { @heard_from(hop) == milliwatts_from(hop, pairs, links) }
}

pub spec fn milliwatts_from(hop: Str, pairs: [Contribution], links: [Link]) -> F64 {
  claim result >= 0.0

  last = pairs.last() else return 0.0
  others = milliwatts_from(hop, pairs[..pairs.size - 1], links)
  if links.get(last.source)?.hop == hop { others + last.power.milliwatts } else { others }
}

pub spec fn sum_of_rises(hops: [Str], before: Exposure, after: Exposure) -> F64 {
  last = hops.last() else return 0.0
  others = sum_of_rises(hops[..hops.size - 1], before, after)
  difference = after.heard_from(last) / after.noise.milliwatts
    - before.heard_from(last) / before.noise.milliwatts
  if difference > 0.0 { others + difference } else { others }
}

pub proof fn no_stronger_hop_is_no_rise(hops: [Str], before: Exposure, after: Exposure) {
  require identical(after.noise, before.noise), 0.0 < after.noise.milliwatts < F64.infinity()
  require every hop: Text { after.heard_from(hop) <= before.heard_from(hop) }

  claim sum_of_rises(hops, before, after) == 0.0

  if hops.last() is some(last) {
    no_stronger_hop_is_no_rise(hops[..hops.size - 1], before, after)
    less_is_no_rise(after.heard_from(last), before.heard_from(last), after.noise.milliwatts)
  }
}

proof fn less_is_no_rise(less: Milliwatts, more: Milliwatts, noise: F64) {
  require less <= more, 0.0 < noise < F64.infinity()

  claim not (less / noise - more / noise > 0.0)
}
