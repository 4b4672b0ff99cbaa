// What a proposal does to each receiver that it reaches.
import ./antennas { Antennas }
import ./channels { Channel }
import ./hops { Hop, Link }
import ./power { decibels }
import ./proposal { Proposal }
import ./screen { AllowedDecibels, Contribution, Finding, Limits, WorstCount, screen_receiver }

// Each region has its links as a plain screen of it would.
pub data Regions { before: List<Link>, after: List<Link>, proposed_hops: Set<Text> }

pub fn Regions.new(licensed: [Hop], proposed: Proposal) -> Regions {
  Regions {
    before: hops.sorted_links(licensed),
    after: hops.sorted_links(proposed.applied_to(licensed)),
    proposed_hops: proposed.names(),
  }
}

pub fn Regions.is_proposed(self, link: Link) -> Bool { @proposed_hops.has(link.hop) }

pub type Impact = unknown | harmed | relieved | unharmed

// Each finding's positions are in its own region. A new receiver has no finding before. The worst
// contributors after include the proposal's strongest, even if that's one more than the limit.
pub data Assessment { impact: Impact, before: Finding?, after: Finding }

// Returns an assessment of each receiver that's reached, by hop and then site.
pub fn assess(regions: Regions, edit antennas: Antennas, limits: Limits) -> List<Assessment> {
  channels = regions.proposed_channels()
  var assessments = List<Assessment>()
  for victim, link in regions.after {
    if regions.is_proposed(link) or channels.any(channel => channel.overlaps(link.channel)) {
      assessments.push(assess_receiver(regions, victim, edit antennas, limits))
    }
  }

  assessments
}

// The channels that the proposal's hops send on, before or after.
fn Regions.proposed_channels(self) -> List<Channel> {
  var channels = List<Channel>()
  for link in @before {
    if @is_proposed(link) { channels.push(link.channel) }
  }

  for link in @after {
    if @is_proposed(link) { channels.push(link.channel) }
  }

  channels
}

fn assess_receiver(
  regions: Regions,
  victim: Size,
  edit antennas: Antennas,
  limits: Limits,
) -> Assessment {
  require victim < regions.after.size

  link = regions.after[victim]
  var before: Finding? = none
  if regions.before.find_where(was => is_same_receiver(was, link)) is some(at) {
    before = screen_receiver(regions.before, at, edit antennas, limits)
  }

  // The proposal's strongest contributor may be the weakest of all, so all are ranked at first.
  rank_all = Limits { ..limits, worst_count: Int.max_value() }
  ranked = screen_receiver(regions.after, victim, edit antennas, rank_all)
  after = Finding {
    ..ranked,
    worst: regions.contributors_to_name(ranked.worst, limits.worst_count),
  }

  rise = interference_to_noise(after, regions.after)
    - (before.map(was => interference_to_noise(was, regions.before)) else 0.0)
  Assessment { impact: impact_of(before, after, rise, limits.allowed_db), before, after }
}

fn is_same_receiver(one: Link, other: Link) -> Bool {
  one.hop == other.hop and one.to.site == other.to.site
}

// A change may alter the receiver's own noise, so each region has its own.
fn interference_to_noise(finding: Finding, links: [Link]) -> F64 {
  finding.interference.ratio_to(links[finding.victim].noise())
}

// `rise` is I/N after less I/N before.
fn impact_of(before: Finding?, after: Finding, rise: F64, allowed_db: AllowedDecibels) -> Impact {
  is_degraded = after.verdict is :degraded
  if after.unjudged_pairs > 0 { return :unknown }
  was = before else return if is_degraded { :harmed } else { :unharmed }
  if was.unjudged_pairs > 0 { return :unknown }

  match (was.verdict is :degraded, is_degraded) {
    (false, true) => :harmed
    (true, true) if would_degrade_alone(rise, allowed_db) => :harmed
    (true, false) => :relieved
    else => :unharmed
  }
}

// A fall may be below -1, which has no logarithm here.
fn would_degrade_alone(rise: F64, allowed_db: AllowedDecibels) -> Bool {
  rise > 0.0 and decibels(1.0 + rise) > allowed_db
}

// `ranked` has all of a receiver's judged pairs after, strongest first.
fn Regions.contributors_to_name(
  self,
  ranked: [Contribution],
  count: WorstCount,
) -> List<Contribution> {
  var named = copy ranked[..min(count, ranked.size)]
  if ranked.find_where(pair => @is_proposed(@after[pair.source])) is some(at) and at >= count {
    named.push(ranked[at])
  }

  named
}
