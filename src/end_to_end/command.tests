// The command line, and a report that has nowhere to go.
import server/scenarios { CommandResult, run_command, start_command, write_file }
import ../main { judge, refusal, with_example, with_region }
import ../samples { ahead, behind, h1, h2, h3, hop_csv, new_hop, proposal_csv, withdrawal }

test "bad input is refused before anything is screened" with scenarios {
  with_region([ahead, ahead], () => {
    expect run_command("hops.csv patterns")
      == refusal("hops.csv: line 3: an earlier hop has the same name")
    expect run_command("x patterns") == refusal(`"x": no such file or folder`)
    write_file("hops.csv", hop_csv([ahead]))
    expect run_command("hops.csv x") == refusal(`"x": no such file or folder`)
    expect run_command("hops.csv patterns --allowed {each("-1", "nan", "inf")}").exit_code == 2
    expect run_command("hops.csv patterns --worst 0").exit_code == 2
  })
}

test "the planner chooses how much degradation is allowed" with scenarios {
  with_region([behind, ahead], () => {
    expect run_command("hops.csv patterns --allowed 40") == CommandResult {
      stdout: "Receivers: 0 degraded by more than 40 dB, 2 clear, 0 unknown\nPairs: 2 judged, 0 not judged\n",
    }
  })
}

test "a second proposal is refused, and doesn't replace the first" with scenarios {
  with_example(hop_csv([h1, h2, h3, new_hop]), () => {
    write_file("bad.csv", proposal_csv(["change,{new_hop.replace("7456,27", "7456,30")}"]))
    write_file("proposal.csv", proposal_csv(["change,{new_hop.replace("7456", "7512")}"]))
    expect run_command("hops.csv patterns --proposal bad.csv").exit_code == 1
    result = run_command("hops.csv patterns --proposal bad.csv --proposal proposal.csv")
    expect result.exit_code == 2 and result.stdout == "" and result.stderr.contains("--proposal")
  })
}

table Argument | option: Str | words: Str {
  harmful      | "proposal"  | "--proposal bad.csv"
  harmless     | "proposal"  | "--proposal good.csv"
  joined       | "proposal"  | "--proposal=good.csv"
  strict       | "allowed"   | "--allowed 0.5"
  lenient      | "allowed"   | "--allowed 40"
  no_margin    | "margin"    | "--margin 0"
  some_margin  | "margin"    | "--margin 3"
  one_worst    | "worst"     | "--worst 1"
  two_worst    | "worst"     | "--worst 2"
}

type Arguments = List<Argument> where it.size <= 4

test "a command is refused if it names two proposals, and any other option's last value is used" (
  first: Arguments,
  last: Arguments,
) with scenarios {
  all = first + last
  with_example(hop_csv([h1, h2, h3, new_hop]), () => {
    write_file("bad.csv", proposal_csv(["change,{new_hop.replace("7456,27", "7456,30")}"]))
    write_file("good.csv", proposal_csv([withdrawal("H3")]))
    result = run_command(
      (first.map(one => one.words) + ["hops.csv patterns"] + last.map(one => one.words)).join(" ")
    )
    if all.count(one => one.option == "proposal") > 1 {
      expect result.exit_code == 2 and result.stdout == "" and result.stderr.contains("--proposal")
    } else {
      used = Map.of(all, one => (one.option, one.words)).values()
      expect result.exit_code <= 1 and result == run_command("hops.csv patterns {used.join(" ")}")
    }
  })
}

test "a file that's called --proposal isn't a second proposal" with scenarios {
  with_example(hop_csv([h1, h2]), () => {
    expected = judge(proposal_csv([withdrawal("H2")]))
    write_file("--proposal", hop_csv([h1, h2]))
    expect run_command("--proposal proposal.csv -- --proposal patterns") == expected
    write_file("--proposal", proposal_csv([withdrawal("H2")]))
    expect run_command("hops.csv patterns --proposal=--proposal") == expected
  })
}

test "a report that can't be written isn't taken for a result" with scenarios {
  with_region([ahead], () => {
    process = start_command("hops.csv patterns")
    process.close_output()
    expect process.wait_for_exit(1m) == 4
  })
}

test "a proposal's report that can't be written isn't taken for a result" with scenarios {
  with_region([ahead], () => {
    write_file("proposal.csv", proposal_csv([withdrawal("Ahead")]))
    process = start_command("hops.csv patterns --proposal proposal.csv")
    process.close_output()
    expect process.wait_for_exit(1m) == 4
  })
}
