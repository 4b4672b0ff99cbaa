// The report that a planner reads in the morning.
import printf { replace_control_chars }
import unicode
import ./hops { Link }
import ./screen { AllowedDecibels, Contribution, Finding }

pub fn text(
  links: [Link],
  findings: [Finding],
  unusable_models: Map<Text, Text>,
  allowed_db: AllowedDecibels,
) -> Text {
  var degraded = findings.filter(finding => finding.verdict is :degraded)
  degraded.sort_by(finding => -finding.degradation_db)
  unknown = findings.filter(finding => finding.verdict is :unknown)

  var report = ""
  for finding in degraded { report.add("{degraded_section(links, finding)}\n") }
  if not unknown.is_empty() {
    report.add("Not fully screened:\n")
    for finding in unknown {
      report.add("  {receiver(links[finding.victim])}: {unjudged(finding)}\n")
    }

    report.add("\n")
  }

  if not unusable_models.is_empty() {
    report.add("Unusable antenna models:\n")
    for model, reason in unusable_models {
      report.add("  {replace_control_chars("{model}: {reason}")}\n")
    }

    report.add("\n")
  }

  report + summary(findings, allowed_db)
}

fn degraded_section(links: [Link], finding: Finding) -> Text {
  victim = links[finding.victim]
  at_least = if finding.unjudged_pairs > 0 { "at least " } else { "" }
  var section =
    "{receiver(victim)}: degraded by {at_least}{finding.degradation_db.to_fixed(2)} dB\n"
  section.add("  interference {finding.interference.dbm().to_fixed(1)} dBm")
  section.add(" from {finding.judged_pairs.with_noun("transmitter", "transmitters")},")
  section.add(" noise {victim.noise().dbm().to_fixed(1)} dBm\n")
  if finding.unjudged_pairs > 0 { section.add("  {unjudged(finding)}\n") }

  var rows: List<List<Text>> = [["hop", "from", "dBm", "share", "km", "tx angle", "rx angle"]]
  for contribution in finding.worst { rows.push(contributor_row(links, finding, contribution)) }
  columns = unicode.format_table(rows, [:left, :left, :right, :right, :right, :right, :right])
  for line in columns.lines() { section.add("  {line}\n") }
  section
}

fn contributor_row(links: [Link], finding: Finding, contribution: Contribution) -> List<Text> {
  source = links[contribution.source]
  share = contribution.power.milliwatts / finding.interference.milliwatts
  [
    source.hop,
    source.from.site,
    contribution.power.dbm().to_fixed(1),
    "{(100.0 * share).to_fixed(0)}%",
    (contribution.path.meters / 1000.0).to_fixed(1),
    contribution.path.transmit_angle.to_fixed(1),
    contribution.path.receive_angle.to_fixed(1),
  ]
}

fn receiver(link: Link) -> Text {
  megahertz = link.channel.center.text().without_trailing_zeros()
  replace_control_chars("{link.hop} at {link.to.site}, {megahertz} MHz")
}

fn unjudged(finding: Finding) -> Text {
  all = finding.judged_pairs + finding.unjudged_pairs
  "{finding.unjudged_pairs.with_commas()} of {all.with_noun("pair", "pairs")} not judged"
}

fn summary(findings: [Finding], allowed_db: AllowedDecibels) -> Text {
  degraded = findings.count(finding => finding.verdict is :degraded).with_commas()
  clear = findings.count(finding => finding.verdict is :clear).with_commas()
  unknown = findings.count(finding => finding.verdict is :unknown).with_commas()
  judged = findings.sum(finding => finding.judged_pairs).with_commas()
  unjudged_pairs = findings.sum(finding => finding.unjudged_pairs).with_commas()
  "Receivers: {degraded} degraded by more than {allowed_db} dB, {clear} clear, {unknown} unknown\n"
    + "Pairs: {judged} judged, {unjudged_pairs} not judged\n"
}
