// hop-screen HOPS PATTERNS [--allowed DB] [--margin DB] [--worst N] [--proposal FILE]
import cli
import io
import system
import ./antennas { Antennas, Margin }
import ./hop_file
import ./hops { Hop, Link }
import ./impact { Assessment, Regions }
import ./proposal { Proposal }
import ./report
import ./screen { AllowedDecibels, Limits, Screened, WorstCount }

// Screens every pair of hops in a region for interference.
data Options {
  hops: cli.File,                  // the CSV file of hops
  patterns: cli.File,              // the folder that has a MODEL.pat for each antenna model
  allowed: AllowedDecibels = 1.0,  // how far a receiver's threshold may degrade
  margin: Margin = 0.0,            // how much less discrimination an antenna may have, from 0 to 20
  worst: WorstCount = 3,           // how many contributors to name for each receiver
  proposal: cli.File?,             // report only what this CSV file of changes would do
}

Options is cli.Cli {
  hops as "HOPS",
  patterns as "PATTERNS",
  allowed as "--allowed DB",
  margin as "--margin DB",
  worst as "--worst N",
  proposal as "--proposal FILE"
}

// What a run that reached its report found. It's unacceptable if a plain screen has a degraded
// receiver, or a proposal has a harmed one.
table Outcome  | exit_code: u8 {
  acceptable   | 0
  unacceptable | 1
  incomplete   | 3
}

// Why a run has no outcome.
table Trouble | exit_code: u8 {
  bad_input   | 2
  output_lost | 4
}

type Failure { trouble: Trouble, message: Text }

// The two kinds of run, each with what it read from its files.
type Job = plain(List<Link>) | proposal(Proposal, Regions)

fn read_options() -> Options {
  options = cli.read<Options>("hop-screen")

  // cli keeps only the last one, and if it were a List, the help would say that it can be repeated.
  // No value can look like an option, and all that follows -- is an operand.
  args = Env.args()
  options_end = args.find_where(arg => arg == "--") else args.size
  if args[..options_end].count(arg => arg.cut('=').0 == "--proposal") > 1 {
    fail cli.invalid("hop-screen", "--proposal can only be given once")
  }

  options
}

fn read_job(options: Options) -> Job {
  // The job is the kind that was asked for, and has what its files gave.
  claim if succeeds {
    match result {
      :plain(links) => options.proposal is none
        and any read_links(_) returned all { identical(links, all) }
      :proposal(_, regions) => options.proposal is not none and any read_hops(_) returned licensed {
        any read_proposal(_, _) returned proposed {
          identical(regions, Regions(licensed, proposed))
        }
      }
    }
  }

  file = options.proposal else return :plain(read_links(options.hops))
  licensed = read_hops(options.hops)
  proposed = read_proposal(file, licensed)
  regions = Regions(licensed, proposed)
  :proposal(proposed, regions)
}

fn read_links(file: cli.File) -> List<Link> {
  // No hop that was read is left out.
  claim if succeeds {
    any hop_file.parse(_) returned all {
      every hop in all {
        every link in hop.links() { result.count_of(link) > 0 }
      }
    }
  }

  hops.sorted_links(read_hops(file))
}

fn read_hops(file: cli.File) -> List<Hop> {
  // With no hops, every receiver would be clear, and no licensed one could be harmed.
  claim if succeeds { result.size > 0 }

  text = read_text(file)
  hop_file.parse(text) catch e { fail refusal_of(file, "{e}") }
}

fn read_proposal(file: cli.File, licensed: [Hop]) -> Proposal {
  text = read_text(file)
  hop_file.parse_proposal(text, licensed) catch e { fail refusal_of(file, "{e}") }
}

fn read_text(file: cli.File) -> Text {
  io.read_text(file.path()) catch e { fail Failure { trouble: :bad_input, message: "{e}" } }
}

fn refusal_of(file: cli.File, reason: Str) -> Failure {
  Failure { trouble: :bad_input, message: "{file.text()}: {reason}" }
}

// The licensed hops' models come first, and then a proposal's.
fn Job.models(self) -> List<Text> {
  regions: List<[Link]> = match self {
    :plain(links) => [links]
    :proposal(_, both) => [both.before, both.after]
  }

  var models = Set<Text>()
  for links in regions {
    for link in links { models.extend([link.from.model, link.to.model]) }
  }

  models.keys()
}

fn load_antennas(folder: cli.File, models: [Text], margin_db: Margin) -> Antennas {
  // The wrong folder is a mistake in the command, and not a region where every model is unusable.
  _ = io.list_names(folder.path()) catch e { fail Failure { trouble: :bad_input, message: "{e}" } }

  Antennas.load(folder.path(), models, margin_db)
}

fn run(options: Options) -> Outcome {
  // Either kind of run gets all that was read, with the planner's limits and margin.
  claim before run_plain(links, antennas, limits) {
    options.are_followed_by(antennas, limits)
      and any read_job(_) returned :plain(all) { identical(links, all) }
  }

  claim before run_proposal(_, regions, antennas, limits) {
    options.are_followed_by(antennas, limits)
      and any read_job(_) returned :proposal(_, both) { identical(regions, both) }
  }

  claim if succeeds {
    (any run_plain(_, _, _) returned outcome { result == outcome })
      or any run_proposal(_, _, _, _) returned outcome { result == outcome }
  }

  job = read_job(options)
  var antennas = load_antennas(options.patterns, job.models(), options.margin)
  limits = Limits { allowed_db: options.allowed, worst_count: options.worst }
  match job {
    :plain(links) => run_plain(links, edit antennas, limits)
    :proposal(proposed, regions) => run_proposal(proposed, regions, edit antennas, limits)
  }
}

spec fn Options.are_followed_by(self, antennas: Antennas, limits: Limits) -> Bool {
  antennas.margin_db == @margin and limits.allowed_db == @allowed and limits.worst_count == @worst
}

fn plain_outcome(screened: [Screened]) -> Outcome {
  claim (result is :incomplete) == any one in screened { one.finding.unjudged_pairs > 0 }
  claim (result is :acceptable) == every one in screened {
    one.finding.verdict is :clear and one.finding.unjudged_pairs == 0
  }

  claim (result is :unacceptable)
    == ((every one in screened { one.finding.unjudged_pairs == 0 })
      and any one in screened { one.finding.verdict is not :clear })

  if screened.any(one => one.finding.unjudged_pairs > 0) { return :incomplete }
  if screened.all(one => one.finding.verdict is :clear) { :acceptable } else { :unacceptable }
}

fn run_plain(links: [Link], edit antennas: Antennas, limits: Limits) -> Outcome {
  // The outcome is true of the findings, by the limit that the planner gave.
  claim if succeeds {
    any screen.screen(_, _, _) returned screened {
      match result {
        :acceptable => every one in screened {
          one.finding.unjudged_pairs == 0 and one.finding.degradation_db <= limits.allowed_db
        }
        :unacceptable => (every one in screened { one.finding.unjudged_pairs == 0 })
          and any one in screened {
            one.finding.verdict is :degraded
              and not (one.finding.degradation_db <= limits.allowed_db)
          }
        :incomplete => any one in screened { one.finding.unjudged_pairs > 0 }
      }
    }
  }

  // Every link is screened, and the report is of that screen.
  claim before screen.screen(screened_links, used_antennas, used_limits) {
    identical(screened_links, links)
      and used_antennas.margin_db == (old antennas).margin_db
      and used_limits == limits
  }

  claim before report.plain_text(reported_links, reported, _, allowed_db, margin_db) {
    allowed_db == limits.allowed_db
      and margin_db == (old antennas).margin_db
      and identical(reported_links, links)
      and any screen.screen(_, _, _) returned screened { identical(reported, screened) }
  }

  screened = screen.screen(links, edit antennas, limits)
  print(
    report.plain_text(links, screened, antennas.unusable, limits.allowed_db, antennas.margin_db)
  )
  plain_outcome(screened)
}

// A proposal that harms nothing is acceptable, even if some receivers stay degraded.
fn proposal_outcome(assessments: [Assessment]) -> Outcome {
  claim (result is :incomplete) == any one in assessments { one.impact is :unknown }
  claim (result is :acceptable) == every one in assessments { one.impact is :relieved | :unharmed }

  if assessments.any(one => one.impact is :unknown) { return :incomplete }
  if assessments.any(one => one.impact is :harmed) { :unacceptable } else { :acceptable }
}

fn run_proposal(
  proposed: Proposal,
  regions: Regions,
  edit antennas: Antennas,
  limits: Limits,
) -> Outcome {
  // A proposal only passes if every pair was judged, and each receiver that's new or was clear is
  // within the limit that the planner gave.
  claim if succeeds and result is :acceptable {
    any impact.assess(_, _, _) returned assessments {
      every one in assessments {
        one.after.unjudged_pairs == 0 and match one.history?.before {
          some(was) => was.unjudged_pairs == 0
            and if was.degradation_db <= limits.allowed_db {
              one.after.degradation_db <= limits.allowed_db
            }
          none => one.after.degradation_db <= limits.allowed_db
        }
      }
    }
  }

  // These regions are assessed, and the report and the outcome are of that.
  claim before impact.assess(assessed_regions, used_antennas, used_limits) {
    identical(assessed_regions, regions)
      and used_antennas.margin_db == (old antennas).margin_db
      and used_limits == limits
  }

  claim before report.proposal_text(_, reported_regions, reported, _, allowed_db, margin_db) {
    allowed_db == limits.allowed_db
      and margin_db == (old antennas).margin_db
      and identical(reported_regions, regions)
      and any impact.assess(_, _, _) returned assessments { identical(reported, assessments) }
  }

  claim if succeeds {
    any impact.assess(_, _, _) returned assessments { result == proposal_outcome(assessments) }
  }

  assessments = impact.assess(regions, edit antennas, limits)
  print(
    report.proposal_text(
      proposed, regions, assessments, antennas.unusable, limits.allowed_db, antennas.margin_db,
    )
  )
  proposal_outcome(assessments)
}

fn print(text: Str) {
  io.write_stdout(text) catch e {
    fail Failure { trouble: :output_lost, message: "the report is incomplete: {e}" }
  }
}

fn main() -> u8 {
  options = read_options() catch e { return cli.report(e) }
  outcome = run(options) catch failure {
    return io.report(
      failure.trouble.exit_code,
      "hop-screen: {system.unquoted_line(failure.message)}",
    )
  }

  outcome.exit_code
}
