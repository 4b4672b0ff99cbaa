// The report that a planner reads in the morning.
import printf { replace_control_chars }
import unicode
import ./antennas { Margin }
import ./hops { Link }
import ./impact { Assessment, Impact, Regions }
import ./proposal { Proposal }
import ./screen { AllowedDecibels, Contribution, Finding, Screened }

pub fn plain_text(
  links: [Link],
  screened: [Screened],
  unusable_models: Map<Text, Text>,
  allowed_db: AllowedDecibels,
  margin_db: Margin,
) -> Text {
  findings = screened.map(one => one.finding)
  var degraded = screened.filter(one => one.finding.verdict is :degraded)
  degraded.sort_by(one => -one.finding.degradation_db)
  unknown = findings.filter(finding => finding.verdict is :unknown)

  var report = ""
  for Screened { finding, worst } in degraded {
    report.add("{receiver(links[finding.victim])}: degraded by {degradation(finding)}\n")
    report.add("{interference(links, finding, worst)}\n")
  }

  report
    + list(
      "Not fully screened",
      unknown.map(finding => "{receiver(links[finding.victim])}: {unjudged(finding)}"),
    )
    + unusable_list(unusable_models)
    + summary(findings, allowed_db)
    + margin_line(margin_db)
}

// Says only what the proposal does.
pub fn proposal_text(
  proposed: Proposal,
  regions: Regions,
  assessments: [Assessment],
  unusable_models: Map<Text, Text>,
  allowed_db: AllowedDecibels,
  margin_db: Margin,
) -> Text {
  links = regions.after
  var harmed = assessments.filter(one => one.impact is :harmed)
  harmed.sort_by(one => -one.after.degradation_db)
  relieved = assessments.filter(one => one.impact is :relieved)
  unharmed = assessments.filter(
    one => one.impact is :unharmed and regions.is_proposed(links[one.after.victim])
  )
  unknown = assessments.filter(one => one.impact is :unknown)

  var report = ""
  for one in harmed {
    report.add("{receiver(links[one.after.victim])}: harmed, {before_and_after(one)}\n")
    report.add("{interference(links, one.after, one.contributors_to_name())}\n")
  }

  report
    + assessment_list("Relieved", links, relieved)
    + assessment_list("Proposed and unharmed", links, unharmed)
    + assessment_list("Not fully screened", links, unknown)
    + unusable_list(unusable_models)
    + proposal_summary(proposed, assessments, allowed_db)
    + margin_line(margin_db)
}

// An empty list is left out.
fn list(title: Str, lines: [Text]) -> Text {
  if lines.is_empty() { return "" }
  "{title}:\n{lines.map(line => "  {line}\n").join("")}\n"
}

fn unusable_list(unusable_models: Map<Text, Text>) -> Text {
  lines = unusable_models.map((model, reason) => replace_control_chars("{model}: {reason}"))
  list("Unusable antenna models", lines)
}

fn assessment_list(title: Str, links: [Link], assessments: [Assessment]) -> Text {
  list(
    title,
    assessments.map(one => "{receiver(links[one.after.victim])}: {before_and_after(one)}"),
  )
}

fn before_and_after(assessment: Assessment) -> Text {
  before = if assessment.history?.before is some(was) { "{degradation(was)} before" } else { "new" }
  "{before}, {degradation(assessment.after)} after"
}

fn degradation(finding: Finding) -> Text {
  at_least = if finding.unjudged_pairs > 0 { "at least " } else { "" }
  "{at_least}{finding.degradation_db.to_fixed(2)} dB"
}

// The lines below a receiver's title, which end with the contributors that are named.
fn interference(links: [Link], finding: Finding, named: [Contribution]) -> Text {
  victim = links[finding.victim]
  var section = "  interference {finding.interference.dbm().to_fixed(1)} dBm"
  section.add(" from {finding.judged_pairs.with_noun("transmitter", "transmitters")},")
  section.add(" noise {victim.noise().dbm().to_fixed(1)} dBm\n")
  if finding.unjudged_pairs > 0 { section.add("  {unjudged(finding)}\n") }

  var rows: List<List<Text>> = [["hop", "from", "dBm", "share", "km", "tx angle", "rx angle"]]
  for contribution in named { rows.push(contributor_row(links, finding, contribution)) }
  columns = unicode.format_table(rows, [:left, :left, :right, :right, :right, :right, :right])
  for line in columns.lines() { section.add("  {line}\n") }
  section
}

fn contributor_row(links: [Link], finding: Finding, contribution: Contribution) -> List<Text> {
  source = links[contribution.source]
  share = contribution.power.milliwatts / finding.interference.milliwatts
  [
    source.hop,
    source.from.site,
    contribution.power.dbm().to_fixed(1),
    "{(100.0 * share).to_fixed(0)}%",
    (contribution.path.meters / 1000.0).to_fixed(1),
    contribution.path.transmit_angle.to_fixed(1),
    contribution.path.receive_angle.to_fixed(1),
  ]
}

fn receiver(link: Link) -> Text {
  megahertz = link.channel.center.text().without_trailing_zeros()
  replace_control_chars("{link.hop} at {link.to.site}, {megahertz} MHz")
}

fn unjudged(finding: Finding) -> Text {
  all = finding.judged_pairs + finding.unjudged_pairs
  "{finding.unjudged_pairs.with_commas()} of {all.with_noun("pair", "pairs")} not judged"
}

fn summary(findings: [Finding], allowed_db: AllowedDecibels) -> Text {
  degraded = findings.count(finding => finding.verdict is :degraded).with_commas()
  clear = findings.count(finding => finding.verdict is :clear).with_commas()
  unknown = findings.count(finding => finding.verdict is :unknown).with_commas()
  "Receivers: {degraded} degraded by more than {allowed_db} dB, {clear} clear, {unknown} unknown\n"
    + "Pairs: {pair_counts(findings)}\n"
}

fn proposal_summary(
  proposed: Proposal,
  assessments: [Assessment],
  allowed_db: AllowedDecibels,
) -> Text {
  added = proposed.added.size.with_commas()
  changed = proposed.changed.size.with_commas()
  withdrawn = proposed.withdrawn.size.with_commas()
  verdicts = [Impact.harmed, :relieved, :unharmed, :unknown].map(
    kind => "{assessments.count(one => one.impact == kind).with_commas()} {kind.name}"
  )
  "Proposal: {added} added, {changed} changed, {withdrawn} withdrawn, with {allowed_db} dB allowed\n"
    + "Receivers reached: {verdicts.join(", ")}\n"
    + "Pairs before: {pair_counts(assessments.filter_map(one => one.history?.before))}\n"
    + "Pairs after: {pair_counts(assessments.map(one => one.after))}\n"
}

fn margin_line(margin_db: Margin) -> Text {
  if margin_db > 0.0 { "Antenna margin: {margin_db} dB\n" } else { "" }
}

fn pair_counts(findings: [Finding]) -> Text {
  judged = findings.sum(finding => finding.judged_pairs).with_commas()
  unjudged_pairs = findings.sum(finding => finding.unjudged_pairs).with_commas()
  "{judged} judged, {unjudged_pairs} not judged"
}
