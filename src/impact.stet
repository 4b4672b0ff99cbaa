// What a proposal does to each receiver that it reaches.
import ./antennas { Antennas }
import ./channels { Channel }
import ./hops { Hop, Link }
import ./pairs { interferers }
import ./power { Power, decibels, i_over_n }
import ./proposal { Proposal }
import ./rise { Exposure }
import ./rounding { log_keeps_order }
import ./screen {
  AllowedDecibels, Contribution, Finding, Limits, Screening, are_the_worst, screen_receiver,
}

// Each region has its links as a plain screen of it would.
pub data Regions { before: List<Link>, after: List<Link>, proposed_hops: Set<Text> }

pub fn Regions.new(licensed: [Hop], proposed: Proposal) -> Regions {
  // A hop that the proposal doesn't mention has the same links in both regions.
  claim result.differ_only_by_the_proposal()
  claim every name: Text { result.proposed_hops.has(name) == proposed.mentions(name) }

  after = proposed.applied_to(licensed)
  proposed_hops = proposed.names()
  proof shared_hops_have_shared_links(licensed, after, proposed_hops)
  proof shared_hops_have_shared_links(after, licensed, proposed_hops)
  Regions { before: hops.sorted_links(licensed), after: hops.sorted_links(after), proposed_hops }
}

pub fn Regions.is_proposed(self, link: Link) -> Bool { @proposed_hops.has(link.hop) }

pub type Impact = unknown | harmed | relieved | unharmed

// What a receiver was before the proposal, and how far its I/N has risen since.
pub data History {
  before: Finding,
  rise: F64,
  heard_before: ProofOnly<Exposure>,
  heard_after: ProofOnly<Exposure>,
}

// Each finding's positions are in its own region. A new receiver has no history.
pub data Assessment {
  impact: Impact,
  history: History?,
  after: Finding,

  // Both are from the pairs after.
  worst: List<Contribution>,
  strongest_proposed: Contribution?,
}

// The proposal's strongest contributor is named even if it isn't among the worst.
pub fn Assessment.contributors_to_name(self) -> List<Contribution> {
  var named = copy @worst
  if @strongest_proposed is some(extra) and @worst.all(pair => pair.source != extra.source) {
    named.push(extra)
  }

  named
}

// Returns an assessment of each receiver that's reached, by hop and then site.
pub fn assess(regions: Regions, edit antennas: Antennas, limits: Limits) -> List<Assessment> {
  // Each receiver that's reached is assessed once, and no other is.
  claim every at, link in regions.after {
    regions.reaches(link) == any one in result { one.after.victim == at }
  }

  claim every i in 1..result.size { result[i - 1].after.victim < result[i].after.victim }
  claim every one in result {
    one.compares_screens(regions, old antennas, antennas.unusable, limits.allowed_db)
  }

  claim every one in result { one.follows_the_rules(limits.allowed_db) }
  claim every one in result {
    are_the_worst(one.worst, one.after.judged, limits.worst_count)
  }

  // A receiver that was clear, and no longer is, never passes.
  claim every one in result {
    if one.history is some(history)
        and history.before.verdict is :clear
        and one.after.verdict is not :clear {
      one.impact is :harmed | :unknown
    }
  }

  channels = regions.proposed_channels()
  var assessments = List<Assessment>()
  for victim, link in regions.after {
    invariant antennas.follows(old antennas)
    invariant every one in assessments { one.after.victim < victim }
    invariant every one in assessments { one.follows_the_rules(limits.allowed_db) }
    invariant every at in 0..victim {
      regions.reaches(regions.after[at]) == any one in assessments { one.after.victim == at }
    }

    invariant every one in assessments {
      one.compares_screens(regions, old antennas, antennas.unusable, limits.allowed_db)
    }

    if regions.is_proposed(link) or channels.any(channel => channel.overlaps(link.channel)) {
      assessments.push(assess_receiver(regions, victim, edit antennas, limits))
    }
  }

  assessments
}

// The channels that the proposal's hops send on, before or after.
fn Regions.proposed_channels(self) -> List<Channel> {
  claim every link in @before {
    if @is_proposed(link) { result.has(link.channel) }
  }

  claim every link in @after {
    if @is_proposed(link) { result.has(link.channel) }
  }

  claim every channel in result {
    (any link in @before { @is_proposed(link) and link.channel == channel })
      or any link in @after { @is_proposed(link) and link.channel == channel }
  }

  var channels = List<Channel>()
  for link in @before {
    if @is_proposed(link) { channels.push(link.channel) }
  }

  for link in @after {
    if @is_proposed(link) { channels.push(link.channel) }
  }

  channels
}

fn assess_receiver(
  regions: Regions,
  victim: Size,
  edit antennas: Antennas,
  limits: Limits,
) -> Assessment {
  require victim < regions.after.size

  claim result.after.victim == victim
  claim result.compares_screens(regions, old antennas, antennas.unusable, limits.allowed_db)
  claim result.follows_the_rules(limits.allowed_db)
  claim are_the_worst(result.worst, result.after.judged, limits.worst_count)
  claim antennas.follows(old antennas)

  link = regions.after[victim]
  before = regions.before
    .find_where(was => is_same_receiver(was, link))
    .map(at => screen_receiver(regions.before, at, edit antennas, limits.allowed_db))
  after = screen_receiver(regions.after, victim, edit antennas, limits.allowed_db)
  history = before.map(was => regions.history(was, after))
  strongest_proposed = regions.strongest_proposed(after.pairs)
  Assessment {
    impact: impact_of(history, after.finding, limits.allowed_db),
    history,
    after: after.finding,
    worst: screen.worst_of(after.pairs, limits.worst_count),
    strongest_proposed,
  }
}

fn is_same_receiver(one: Link, other: Link) -> Bool {
  one.hop == other.hop and one.to.site == other.to.site
}

fn Regions.history(self, before: Screening, after: Screening) -> History {
  heard_before = Exposure(before.pairs, @before, @before[before.finding.victim].noise())
  heard_after = Exposure(after.pairs, @after, @after[after.finding.victim].noise())
  History {
    before: before.finding,
    rise: rise.between(heard_before, heard_after),
    heard_before: proof_only(heard_before),
    heard_after: proof_only(heard_after),
  }
}

fn impact_of(history: History?, after: Finding, allowed_db: AllowedDecibels) -> Impact {
  is_degraded = after.verdict is :degraded
  if after.unjudged_pairs > 0 { return :unknown }
  History { before, rise, .. } = history else return if is_degraded { :harmed } else { :unharmed }
  if before.unjudged_pairs > 0 { return :unknown }

  match (before.verdict is :degraded, is_degraded) {
    (false, true) => :harmed
    (true, true) if would_degrade_alone(rise, allowed_db) => :harmed
    (true, false) => :relieved
    else => :unharmed
  }
}

fn would_degrade_alone(rise: F64, allowed_db: AllowedDecibels) -> Bool {
  rise > 0.0 and decibels(1.0 + rise) > allowed_db
}

// `pairs` are a receiver's judged pairs after. A tie goes to the first, as it does among the worst.
fn Regions.strongest_proposed(self, pairs: [Contribution]) -> Contribution? {
  pairs.filter(pair => @is_proposed(@after[pair.source])).max_by(pair => pair.power.milliwatts)
}

spec fn Regions.reaches(self, receiver: Link) -> Bool {
  @proposed_hops.has(receiver.hop)
    or (any link in @before {
      @proposed_hops.has(link.hop) and link.channel.overlaps(receiver.channel)
    })
    or any link in @after {
      @proposed_hops.has(link.hop) and link.channel.overlaps(receiver.channel)
    }
}

// The receiver is screened in full after, and before too if it was there, and the rise is between
// those two.
pub spec fn Assessment.compares_screens(
  self,
  regions: Regions,
  antennas: Antennas,
  unusable: Map<Text, Text>,
  allowed_db: AllowedDecibels,
) -> Bool {
  now = regions.after.get(@after.victim) else return false
  @after.is_screen_of(regions.after, antennas, unusable, allowed_db) and match @history {
    some(history) => history.before.is_screen_of(regions.before, antennas, unusable, allowed_db)
      and regions.before.get(history.before.victim) is some(link)
      and link.hop == now.hop
      and link.to.site == now.to.site
      and history.heard_before.is_of(history.before.judged, regions.before, link.noise())
      and history.heard_after.is_of(@after.judged, regions.after, now.noise())
      and history.rise == rise.sum_of_rises(
        history.heard_after.by_hop.keys(),
        history.heard_before,
        history.heard_after,
      )
    none => every link in regions.before { link.hop != now.hop or link.to.site != now.to.site }
  }
}

// The verdict is the first that fits.
spec fn Assessment.follows_the_rules(self, allowed_db: AllowedDecibels) -> Bool {
  is_clear = @after.degradation_db <= allowed_db
  History { before: was, rise, .. } = @history else {
    if @after.unjudged_pairs > 0 { return @impact is :unknown }
    return if is_clear { @impact is :unharmed } else { @impact is :harmed }
  }

  was_clear = was.degradation_db <= allowed_db
  if was.unjudged_pairs > 0 or @after.unjudged_pairs > 0 {
    @impact is :unknown
  } else if not is_clear
      and (was_clear or (rise > 0.0 and 10.0 * (1.0 + rise).log10() > allowed_db)) {
    @impact is :harmed
  } else if is_clear and not was_clear {
    @impact is :relieved
  } else {
    @impact is :unharmed
  }
}

spec fn Regions.differ_only_by_the_proposal(self) -> Bool {
  (every link in @before { @proposed_hops.has(link.hop) or @after.count_of(link) > 0 })
    and every link in @after { @proposed_hops.has(link.hop) or @before.count_of(link) > 0 }
}

proof fn shared_hops_have_shared_links(one: [Hop], other: [Hop], except: Set<Text>) {
  require every hop in one { except.has(hop.id) or other.count_of(hop) > 0 }

  claim every link in hops.sorted_links(one) {
    except.has(link.hop) or hops.sorted_links(other).count_of(link) > 0
  }

  prove every hop in one {
    except.has(hop.id) or any same in other { identical(same, hop) }
  }
}

// A receiver that isn't reached needs no screen: it was there before, with the same interferers.
pub proof fn a_receiver_out_of_reach_is_untouched(regions: Regions, receiver: Link) {
  require regions.differ_only_by_the_proposal()
  require regions.after.count_of(receiver) > 0 and not regions.reaches(receiver)

  claim regions.before.count_of(receiver) > 0
  claim every at in interferers(receiver, regions.before) {
    regions.after.count_of(regions.before[at]) > 0
  }

  claim every at in interferers(receiver, regions.after) {
    regions.before.count_of(regions.after[at]) > 0
  }
}

// This holds whatever is allowed, for a receiver that keeps its noise and hears no more from any
// hop.
pub proof fn no_more_interference_is_no_harm(
  one: Assessment,
  history: History,
  regions: Regions,
  antennas: Antennas,
  unusable: Map<Text, Text>,
  allowed_db: AllowedDecibels,
  noise: Power,
) {
  require one.compares_screens(regions, antennas, unusable, allowed_db)
  require one.follows_the_rules(allowed_db)
  require one.history is some(its) and identical(its, history)
  require identical(regions.before[history.before.victim].noise(), noise)
  require identical(regions.after[one.after.victim].noise(), noise)
  require one.after.interference.milliwatts <= history.before.interference.milliwatts
  require every hop: Text {
    history.heard_after.heard_from(hop) <= history.heard_before.heard_from(hop)
  }

  require noise.is_positive_and_finite()
  require log_keeps_order(
    1.0 + i_over_n(one.after.interference, noise),
    1.0 + i_over_n(history.before.interference, noise),
  )

  claim one.impact is not :harmed

  power.more_never_degrades_less(one.after.interference, history.before.interference, noise)
  rise.no_stronger_hop_is_no_rise(
    history.heard_after.by_hop.keys(),
    history.heard_before,
    history.heard_after,
  )
}

// `alone` is all that the receiver hears from a hop that wasn't there before. If that would degrade
// it, nothing else in the proposal gets it called unharmed or relieved.
pub proof fn nothing_hides_a_newcomer(
  one: Assessment,
  newcomer: Text,
  alone: Power,
  noise: Power,
  regions: Regions,
  antennas: Antennas,
  unusable: Map<Text, Text>,
  allowed_db: AllowedDecibels,
) {
  require one.compares_screens(regions, antennas, unusable, allowed_db)
  require one.follows_the_rules(allowed_db)
  require every link in regions.before { link.hop != newcomer }
  require alone.milliwatts == rise.milliwatts_from(newcomer, one.after.judged, regions.after)
  require identical(regions.after[one.after.victim].noise(), noise)
  require power.threshold_degradation_db(alone, noise) > allowed_db
  require noise.is_positive_and_finite()
  require log_keeps_order(
    1.0 + i_over_n(alone, noise),
    1.0 + i_over_n(one.after.interference, noise),
  )
  require if one.history is some(history) {
    history.heard_before.noise.is_positive_and_finite()
      and log_keeps_order(1.0 + i_over_n(alone, noise), 1.0 + history.rise)
  }

  claim one.impact is :harmed | :unknown

  // The receiver is degraded after.
  rise.a_hop_is_no_more_than_the_total(newcomer, one.after.judged, regions.after)
  power.more_never_degrades_less(alone, one.after.interference, noise)

  // If it was there before, the rise is too much as well.
  if one.history is some(history) {
    rise.a_hop_that_is_not_there_is_not_heard(newcomer, history.before.judged, regions.before)
    rise.a_newcomer_counts_in_full(newcomer, history.heard_before, history.heard_after)
    a_larger_rise_is_too_much(
      alone,
      history.heard_after.heard_from(newcomer),
      noise,
      history.rise,
      allowed_db,
    )
  }
}

// `heard` is the figure for `alone` that the rise was worked out from.
proof fn a_larger_rise_is_too_much(
  alone: Power,
  heard: F64,
  noise: Power,
  rise: F64,
  allowed_db: AllowedDecibels,
) {
  require heard == alone.milliwatts,
    noise.is_positive_and_finite(),
    rise >= heard / noise.milliwatts
  require power.threshold_degradation_db(alone, noise) > allowed_db
  require log_keeps_order(1.0 + i_over_n(alone, noise), 1.0 + rise)

  claim would_degrade_alone(rise, allowed_db)

  rounding.quotients_keep_order(alone.milliwatts, heard, noise.milliwatts)
  power.only_interference_degrades(i_over_n(alone, noise))
  power.a_higher_ratio_never_degrades_less(i_over_n(alone, noise), rise)
}
