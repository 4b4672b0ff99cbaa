// Screens each receiver against all of its interferers.
import ./antennas { Antennas, Lookup }
import ./hops { Link }
import ./pairs { InterferencePath, interferers, received_power }
import ./power { Power, threshold_degradation_db }

pub type AllowedDecibels = F64 where it >= 0.0 and it.is_finite(), "must be a number, 0 or more"

pub type WorstCount = Int where it >= 1

pub data Limits { allowed_db: AllowedDecibels, worst_count: WorstCount }

// Here and in a Finding, a link is given by its position in the list that was screened.
pub data Contribution { source: Size, path: InterferencePath, power: Power }

// A receiver is `degraded` as soon as its judged pairs are too much, since the others could only
// add.
pub type Verdict = clear | degraded | unknown

pub data Finding {
  victim: Size,
  verdict: Verdict,
  judged_pairs: Size,
  unjudged_pairs: Size,

  // These three cover the judged pairs.
  interference: Power,
  degradation_db: F64,
  worst: List<Contribution>,
}

pub fn screen(links: [Link], edit antennas: Antennas, limits: Limits) -> List<Finding> {
  // Every receiver has a finding, which accounts for each of its interferers.
  claim result.size == links.size
  claim every at, finding in result {
    finding.victim == at
      and finding.judged_pairs + finding.unjudged_pairs == interferers(links[at], links).size
  }

  claim every finding in result {
    (finding.verdict is :clear)
      == (finding.unjudged_pairs == 0 and finding.degradation_db <= limits.allowed_db)
  }

  claim every finding in result {
    if finding.degradation_db > limits.allowed_db { finding.verdict is :degraded }
  }

  var findings = List<Finding>()
  for victim in 0..links.size {
    findings.push(screen_receiver(links, victim, edit antennas, limits))
  }

  findings
}

fn screen_receiver(
  links: [Link],
  victim: Size,
  edit antennas: Antennas,
  limits: Limits,
) -> Finding {
  sources = interferers(links[victim], links)
  var judged = judge_pairs(links, links[victim], sources, edit antennas)
  judged_pairs = judged.size
  unjudged_pairs = sources.size - judged_pairs
  interference = power.total(judged.map(contribution => contribution.power))
  degradation_db = threshold_degradation_db(interference, links[victim].noise())
  judged.sort_by(contribution => -contribution.power.milliwatts)
  Finding {
    victim,
    verdict: verdict(degradation_db, limits.allowed_db, unjudged_pairs),
    judged_pairs,
    unjudged_pairs,
    interference,
    degradation_db,
    worst: copy judged[..min(limits.worst_count, judged.size)],
  }
}

// Leaves out the pairs that have an unusable antenna at either end.
fn judge_pairs(
  links: [Link],
  victim: Link,
  sources: [Size],
  edit antennas: Antennas,
) -> List<Contribution> {
  claim result.size <= sources.size

  paths = sources.map(source => pairs.path(links[source], victim))
  var transmit_lookups = List<Lookup>()
  for at, source in sources {
    transmit_lookups.push(Lookup {
      model: links[source].from.model,
      angle: paths[at].transmit_angle,
    })
  }

  transmit_gains = antennas.gains(transmit_lookups)
  receive_gains =
    antennas.gains(paths.map(path => Lookup { model: victim.to.model, angle: path.receive_angle }))

  var judged = List<Contribution>()
  for at, source in sources {
    (some(transmit_gain), some(receive_gain)) =
      (transmit_gains[at], receive_gains[at]) else continue
    path = paths[at]
    received =
      received_power(links[source], victim, path.meters, transmit_gain.dbi + receive_gain.dbi)
    judged.push(Contribution { source, path, power: received })
  }

  judged
}

fn verdict(degradation_db: F64, allowed_db: AllowedDecibels, unjudged_pairs: Size) -> Verdict {
  if degradation_db <= allowed_db {
    if unjudged_pairs == 0 { :clear } else { :unknown }
  } else {
    :degraded
  }
}
