// hop-screen HOPS PATTERNS [--allowed DB] [--margin DB] [--worst N] [--proposal FILE]
import cli
import io
import system
import ./antennas { Antennas, Margin }
import ./hop_file
import ./hops { Hop, Link }
import ./impact { Assessment, Regions }
import ./proposal { Proposal }
import ./report
import ./screen { AllowedDecibels, Limits, Screened, WorstCount }

// Screens every pair of hops in a region for interference.
data Options {
  hops: cli.File,                  // the CSV file of hops
  patterns: cli.File,              // the folder that has a MODEL.pat for each antenna model
  allowed: AllowedDecibels = 1.0,  // how far a receiver's threshold may degrade
  margin: Margin = 0.0,            // how much less discrimination an antenna may have, from 0 to 20
  worst: WorstCount = 3,           // how many contributors to name for each receiver
  proposal: cli.File?,             // report only what this CSV file of changes would do
}

Options is cli.Cli {
  hops as "HOPS",
  patterns as "PATTERNS",
  allowed as "--allowed DB",
  margin as "--margin DB",
  worst as "--worst N",
  proposal as "--proposal FILE"
}

// What a run that reached its report found. It's unacceptable if a plain screen has a degraded
// receiver, or a proposal has a harmed one.
table Outcome  | exit_code: u8 {
  acceptable   | 0
  unacceptable | 1
  incomplete   | 3
}

// Why a run has no outcome.
table Trouble | exit_code: u8 {
  bad_input   | 2
  output_lost | 4
}

type Failure { trouble: Trouble, message: Text }

fn read_options() -> Options {
  options = cli.read<Options>("hop-screen")

  // cli keeps only the last one, and if it were a List, the help would say that it can be repeated.
  // No value can look like an option, and all that follows -- is an operand.
  args = Env.args()
  options_end = args.find_where(arg => arg == "--") else args.size
  if args[..options_end].count(arg => arg.cut('=').0 == "--proposal") > 1 {
    fail cli.invalid("hop-screen", "--proposal can only be given once")
  }

  options
}

fn read_links(file: cli.File) -> List<Link> {
  // No hop that was read is left out.
  claim if succeeds {
    any hop_file.parse(_) returned all {
      every hop in all {
        every link in hop.links() { result.count_of(link) > 0 }
      }
    }
  }

  hops.sorted_links(read_hops(file))
}

fn read_hops(file: cli.File) -> List<Hop> {
  // With no hops, every receiver would be clear, and no licensed one could be harmed.
  claim if succeeds { result.size > 0 }

  text = read_text(file)
  hop_file.parse(text) catch e { fail refusal_of(file, "{e}") }
}

fn read_proposal(file: cli.File, licensed: [Hop]) -> Proposal {
  text = read_text(file)
  hop_file.parse_proposal(text, licensed) catch e { fail refusal_of(file, "{e}") }
}

fn read_text(file: cli.File) -> Text {
  io.read_text(file.path()) catch e { fail Failure { trouble: :bad_input, message: "{e}" } }
}

fn refusal_of(file: cli.File, reason: Str) -> Failure {
  Failure { trouble: :bad_input, message: "{file.text()}: {reason}" }
}

fn load_antennas(folder: cli.File, links: [Link], margin_db: Margin) -> Antennas {
  // The wrong folder is a mistake in the command, and not a region where every model is unusable.
  _ = io.list_names(folder.path()) catch e { fail Failure { trouble: :bad_input, message: "{e}" } }

  var models = Set<Text>()
  for link in links { models.extend([link.from.model, link.to.model]) }
  Antennas.load(folder.path(), models.keys(), margin_db)
}

fn outcome_of(screened: [Screened]) -> Outcome {
  claim (result is :incomplete) == any one in screened { one.finding.unjudged_pairs > 0 }
  claim (result is :acceptable) == every one in screened {
    one.finding.verdict is :clear and one.finding.unjudged_pairs == 0
  }

  claim (result is :unacceptable)
    == ((every one in screened { one.finding.unjudged_pairs == 0 })
      and any one in screened { one.finding.verdict is not :clear })

  if screened.any(one => one.finding.unjudged_pairs > 0) { return :incomplete }
  if screened.all(one => one.finding.verdict is :clear) { :acceptable } else { :unacceptable }
}

fn run(options: Options) -> Outcome {
  // The outcome is true of the findings, by the limit that the planner gave.
  claim if succeeds {
    any screen.screen(_, _, _) returned screened {
      match result {
        :acceptable => every one in screened {
          one.finding.unjudged_pairs == 0 and one.finding.degradation_db <= options.allowed
        }
        :unacceptable => (every one in screened { one.finding.unjudged_pairs == 0 })
          and any one in screened {
            one.finding.verdict is :degraded and not (one.finding.degradation_db <= options.allowed)
          }
        :incomplete => any one in screened { one.finding.unjudged_pairs > 0 }
      }
    }
  }

  // All that was read is screened, and the report is of that screen.
  claim before screen.screen(screened_links, used_models, limits) {
    limits.worst_count == options.worst
      and used_models.margin_db == options.margin
      and any read_links(_) returned links { identical(screened_links, links) }
  }

  claim before report.text(reported_links, reported, _, allowed_db, margin_db) {
    allowed_db == options.allowed
      and margin_db == options.margin
      and any screen.screen(screened_links, _, _) returned screened {
        identical(reported_links, screened_links) and identical(reported, screened)
      }
  }

  links = read_links(options.hops)
  var models = load_antennas(options.patterns, links, options.margin)
  limits = Limits { allowed_db: options.allowed, worst_count: options.worst }
  screened = screen.screen(links, edit models, limits)
  print(report.text(links, screened, models.unusable, options.allowed, options.margin))
  outcome_of(screened)
}

// A proposal that harms nothing is acceptable, even if some receivers stay degraded.
fn proposal_outcome(assessments: [Assessment]) -> Outcome {
  claim (result is :incomplete) == any one in assessments { one.impact is :unknown }
  claim (result is :acceptable) == every one in assessments { one.impact is :relieved | :unharmed }

  if assessments.any(one => one.impact is :unknown) { return :incomplete }
  if assessments.any(one => one.impact is :harmed) { :unacceptable } else { :acceptable }
}

fn judge_proposal(options: Options, file: cli.File) -> Outcome {
  // A proposal only passes if every pair was judged, and each receiver that's new or was clear is
  // within the limit that the planner gave.
  claim if succeeds and result is :acceptable {
    any impact.assess(_, _, _) returned assessments {
      every one in assessments {
        one.after.unjudged_pairs == 0 and match one.history?.before {
          some(was) => was.unjudged_pairs == 0
            and if was.degradation_db <= options.allowed {
              one.after.degradation_db <= options.allowed
            }
          none => one.after.degradation_db <= options.allowed
        }
      }
    }
  }

  // The regions are those of the two files, and the report and the outcome are of their screen.
  claim before impact.assess(regions, used_models, limits) {
    limits.worst_count == options.worst
      and used_models.margin_db == options.margin
      and limits.allowed_db == options.allowed
      and any read_hops(_) returned licensed {
        any read_proposal(_, _) returned proposed {
          identical(regions, Regions(licensed, proposed))
        }
      }
  }

  claim before report.proposal_text(_, reported_regions, reported, _, allowed_db, margin_db) {
    allowed_db == options.allowed
      and margin_db == options.margin
      and any impact.assess(regions, _, _) returned assessments {
        identical(reported_regions, regions) and identical(reported, assessments)
      }
  }

  claim if succeeds {
    any impact.assess(_, _, _) returned assessments { result == proposal_outcome(assessments) }
  }

  licensed = read_hops(options.hops)
  proposed = read_proposal(file, licensed)
  regions = Regions(licensed, proposed)
  var models = load_antennas(options.patterns, regions.before + regions.after, options.margin)
  limits = Limits { allowed_db: options.allowed, worst_count: options.worst }
  assessments = impact.assess(regions, edit models, limits)
  print(
    report.proposal_text(
      proposed, regions, assessments, models.unusable, options.allowed, options.margin,
    )
  )
  proposal_outcome(assessments)
}

fn print(text: Str) {
  io.write_stdout(text) catch e {
    fail Failure { trouble: :output_lost, message: "the report is incomplete: {e}" }
  }
}

fn main() -> u8 {
  options = read_options() catch e { return cli.report(e) }
  outcome = {
    if options.proposal is some(file) { judge_proposal(options, file) } else { run(options) }
  } catch failure {
    return io.report(
      failure.trouble.exit_code,
      "hop-screen: {system.unquoted_line(failure.message)}",
    )
  }

  outcome.exit_code
}
