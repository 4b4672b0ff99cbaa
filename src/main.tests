// These tests run the real main, with the real Python module, on a simulated machine.
import server/scenarios { CommandResult, run_command, start_command, write_file }
import ./grid { GridHop }
import ./samples {
  ahead, behind, dish, h1, h2, h3, h4, header, hop_csv, horn, large_dish, new_hop, no_pattern,
  proposal_csv, small_dish, spur, withdrawal,
}

fn with_region(rows: [Str], scene: fn()) {
  files: List<(Str, [u8])> = [("patterns/dish.pat", dish.bytes), ("patterns/horn.pat", horn.bytes)]
  scenarios.run(main, autostart: false, files: files, () => {
    write_file("hops.csv", hop_csv(rows))
    scene()
  })
}

test "a degraded receiver is reported with its contributors" with scenarios {
  with_region([behind, ahead], () => {
    stdout = """
      Ahead at D, 7000 MHz: degraded by 35.36 dB
        interference -60.1 dBm from 1 transmitter, noise -95.5 dBm
        hop     from    dBm  share    km  tx angle  rx angle
        Behind  A     -60.1   100%  33.4       0.1       0.1

      Receivers: 1 degraded by more than 1 dB, 1 clear, 0 unknown
      Pairs: 2 judged, 0 not judged

      """
    expect run_command("hops.csv patterns") == CommandResult { exit_code: 1, stdout }
  })
}

test "the planner chooses how much degradation is allowed" with scenarios {
  with_region([behind, ahead], () => {
    expect run_command("hops.csv patterns --allowed 40") == CommandResult {
      stdout: "Receivers: 0 degraded by more than 40 dB, 2 clear, 0 unknown\nPairs: 2 judged, 0 not judged\n",
    }
  })
}

test "a missing pattern makes the screen incomplete, and the report says where" with scenarios {
  with_region([behind, ahead, no_pattern], () => {
    result = run_command("hops.csv patterns")
    expect result.exit_code == 3
    expect result.stdout == """
      Ahead at D, 7000 MHz: degraded by at least 35.36 dB
        interference -60.1 dBm from 1 transmitter, noise -95.5 dBm
        1 of 2 pairs not judged
        hop     from    dBm  share    km  tx angle  rx angle
        Behind  A     -60.1   100%  33.4       0.1       0.1

      Not fully screened:
        Behind at B, 7000 MHz: 1 of 2 pairs not judged

      Unusable antenna models:
        yagi: "patterns/yagi.pat": no such file or folder

      Receivers: 1 degraded by more than 1 dB, 1 clear, 1 unknown
      Pairs: 4 judged, 2 not judged

      """
  })
}

test "bad input is refused before anything is screened" with scenarios {
  with_region([ahead, ahead], () => {
    expect run_command("hops.csv patterns")
      == refusal("hops.csv: line 3: an earlier hop has the same name")
    expect run_command("x patterns") == refusal(`"x": no such file or folder`)
    write_file("hops.csv", hop_csv([ahead]))
    expect run_command("hops.csv x") == refusal(`"x": no such file or folder`)
    expect run_command("hops.csv patterns --allowed {each("-1", "nan", "inf")}").exit_code == 2
    expect run_command("hops.csv patterns --worst 0").exit_code == 2
  })
}

fn refusal(message: Str) -> CommandResult {
  CommandResult { exit_code: 2, stderr: "hop-screen: {message}\n" }
}

fn with_example(hops_file: Str, scene: fn()) {
  files: List<(Str, [u8])> = [
    ("hops.csv", hops_file.bytes),
    ("patterns/dish-0.6m.pat", small_dish.bytes),
    ("patterns/dish-1.8m.pat", large_dish.bytes),
  ]
  scenarios.run(main, autostart: false, files: files, scene)
}

test "ditto marks that would hide a hop are refused, and so is a remark of two lines"
    with scenarios {
  (hops_file, line) = each(
    ("{header},owner\n{h1},Northern Water\n{h3},\"\n{new_hop},\"\n", 3),
    ("owner,{header}\nNorthern Water,{h1}\n\",{new_hop}\n\",{h3}\n", 3),
    (hop_csv([h1, "", new_hop.replace("Westmoor", `"`), h3.replace("Castle Farm", `"`)]), 4),
    ("{header},\"\n{new_hop},\"\n{h1},x\n", 1),
    ("{header},remarks\r\n{h1},\"moved in 2026\nsee the letter\"\r\n{new_hop},none\r\n", 2),
  )
  with_example(hops_file, () => {
    expect run_command("hops.csv patterns") == refusal(
      "hops.csv: line {line}: a cell has a line break, and a stray quote may be the cause"
    )
  })
}

const h1_and_new_degraded = """
  NEW at Church End, 7456 MHz: degraded by 35.30 dB
    interference -60.2 dBm from 1 transmitter, noise -95.5 dBm
    hop  from         dBm  share   km  tx angle  rx angle
    H1   Millbrook  -60.2   100%  5.7       5.1       1.2

  H1 at Beacon Hill, 7442 MHz: degraded by 25.75 dB
    interference -69.8 dBm from 1 transmitter, noise -95.5 dBm
    hop  from        dBm  share    km  tx angle  rx angle
    NEW  Westmoor  -69.8   100%  28.3       4.4       1.8

  """

test "a quoted cell may have commas and doubled quotes" with scenarios {
  ditto = `""""`
  hops_file = "{header},owner\n{h1},\"Northern Water, East\"\n{h3},{ditto}\n{new_hop},{ditto}\n"
  with_example(hops_file, () => {
    expect run_command("hops.csv patterns") == CommandResult {
      exit_code: 1,
      stdout: "{h1_and_new_degraded}\n"
        + "Receivers: 2 degraded by more than 1 dB, 3 clear, 0 unknown\nPairs: 2 judged, 0 not judged\n",
    }
  })
}

test "a slash in a model is an underscore in its file's name, which models may share"
    with scenarios {
  slashed_h1 = h1.replace("180,dish-1.8m", "180,HP6/7/K").replace("dish-1.8m", "HP6_7_K")
  with_example(hop_csv([slashed_h1, new_hop.replace("dish-0.6m", "SP2-7W/A")]), () => {
    write_file("patterns/HP6_7_K.pat", large_dish)
    write_file("patterns/SP2-7W_A.pat", small_dish)
    expect run_command("hops.csv patterns") == CommandResult {
      exit_code: 1,
      stdout: "{h1_and_new_degraded}\n"
        + "Receivers: 2 degraded by more than 1 dB, 1 clear, 0 unknown\nPairs: 2 judged, 0 not judged\n",
    }
  })
}

test "a model isn't looked for outside the folder, and is reported as it was written"
    with scenarios {
  with_example(hop_csv([h1, new_hop.replace("140,dish-0.6m", "140,../spare")]), () => {
    write_file("spare.pat", small_dish)
    result = run_command("hops.csv patterns")
    expect result.exit_code == 3
    expect result.stdout == """
      NEW at Church End, 7456 MHz: degraded by 35.30 dB
        interference -60.2 dBm from 1 transmitter, noise -95.5 dBm
        hop  from         dBm  share   km  tx angle  rx angle
        H1   Millbrook  -60.2   100%  5.7       5.1       1.2

      Not fully screened:
        H1 at Beacon Hill, 7442 MHz: 1 of 1 pair not judged

      Unusable antenna models:
        ../spare: "patterns/.._spare.pat": no such file or folder

      Receivers: 1 degraded by more than 1 dB, 1 clear, 1 unknown
      Pairs: 1 judged, 1 not judged

      """
  })
}

test "a report that can't be written isn't taken for a result" with scenarios {
  with_region([ahead], () => {
    process = start_command("hops.csv patterns")
    process.close_output()
    expect process.wait_for_exit(1m) == 4
  })
}

test "the order of the ends, and of the rows, doesn't change the report" (
  drawn: List<(GridHop, Bool)>,
) with scenarios {
  var rows = List<Text>(), shuffled = List<Text>()
  for at, (hop, is_swapped) in drawn {
    rows.push(hop.uniform().row("H{at}"))
    shuffled.insert(0, hop.uniform().row("H{at}", is_swapped))
  }

  with_region([], () => {
    write_file("hops.csv", header + "\n" + rows.join("\n"))
    first = run_command("hops.csv patterns --allowed 0")
    if drawn.is_empty() {
      expect first == refusal("hops.csv: the file has no hops")
    } else {
      expect first.exit_code <= 1 and first.stderr == ""
    }

    write_file("hops.csv", header + "\n" + shuffled.join("\n"))
    expect run_command("hops.csv patterns --allowed 0") == first
  })
}

fn judge(proposal_file: Str, options: Str = "") -> CommandResult {
  write_file("proposal.csv", proposal_file)
  run_command("hops.csv patterns --proposal proposal.csv {options}")
}

test "a new hop harms its own receiver and a licensed one" with scenarios {
  with_example(hop_csv([h1, h2, h3]), () => {
    result = judge(proposal_csv(["add,{new_hop}"]))
    expect result.exit_code == 1
    expect result.stdout == """
      NEW at Church End, 7456 MHz: harmed, new, 35.30 dB after
        interference -60.2 dBm from 2 transmitters, noise -95.5 dBm
        hop  from          dBm  share    km  tx angle  rx angle
        H1   Millbrook   -60.2   100%   5.7       5.1       1.2
        H2   Oakfield   -135.4     0%  18.0      64.2      72.1

      H1 at Beacon Hill, 7442 MHz: harmed, 0.02 dB before, 25.75 dB after
        interference -69.8 dBm from 2 transmitters, noise -95.5 dBm
        hop  from         dBm  share    km  tx angle  rx angle
        NEW  Westmoor   -69.8   100%  28.3       4.4       1.8
        H2   Oakfield  -119.2     0%  28.5      35.0      36.6

      Proposal: 1 added, 0 changed, 0 withdrawn, with 1 dB allowed
      Receivers reached: 2 harmed, 0 relieved, 1 unharmed, 0 unknown
      Pairs before: 2 judged, 0 not judged
      Pairs after: 6 judged, 0 not judged

      """
  })
}

test "neither old interference nor a model that isn't needed counts against a proposal"
    with scenarios {
  with_example(hop_csv([h1, h2, h3.replace("dish-0.6m", "lost"), new_hop]), () => {
    result = judge(proposal_csv(["add,{spur.replace("7430,20", "7430,0")}"]))
    expect result.exit_code == 0
    expect result.stdout == """
      Proposed and unharmed:
        SPUR at Mill Pond, 7430 MHz: new, 0.38 dB after

      Unusable antenna models:
        lost: "patterns/lost.pat": no such file or folder

      Proposal: 1 added, 0 changed, 0 withdrawn, with 1 dB allowed
      Receivers reached: 0 harmed, 0 relieved, 4 unharmed, 0 unknown
      Pairs before: 6 judged, 0 not judged
      Pairs after: 12 judged, 0 not judged

      """
  })
}

test "old interference can't hide a strong newcomer" with scenarios {
  with_example(hop_csv([h1, h2, h3, new_hop]), () => {
    result = judge(proposal_csv(["add,{spur}"]), "--worst 1")
    expect result.exit_code == 1
    expect result.stdout == """
      H1 at Beacon Hill, 7442 MHz: harmed, 25.75 dB before, 25.78 dB after
        interference -69.7 dBm from 3 transmitters, noise -95.5 dBm
        hop   from        dBm  share    km  tx angle  rx angle
        NEW   Westmoor  -69.8    99%  28.3       4.4       1.8
        SPUR  Fox Lane  -90.9     1%  23.4       5.0      10.5

      Proposed and unharmed:
        SPUR at Mill Pond, 7430 MHz: new, 0.38 dB after

      Proposal: 1 added, 0 changed, 0 withdrawn, with 1 dB allowed
      Receivers reached: 1 harmed, 0 relieved, 3 unharmed, 0 unknown
      Pairs before: 6 judged, 0 not judged
      Pairs after: 12 judged, 0 not judged

      """
  })
}

test "a change of channel relieves two receivers" with scenarios {
  with_example(hop_csv([h1, h2, h3, new_hop]), () => {
    result = judge(
      "{header},action\n{new_hop.replace("7456", "7512")},change\nH3{",".repeat(17)}withdraw\n"
    )
    expect result.exit_code == 0
    expect result.stdout == """
      Relieved:
        H1 at Beacon Hill, 7442 MHz: 25.75 dB before, 0.02 dB after
        NEW at Church End, 7512 MHz: 35.30 dB before, 0.00 dB after

      Proposal: 0 added, 1 changed, 1 withdrawn, with 1 dB allowed
      Receivers reached: 0 harmed, 2 relieved, 1 unharmed, 0 unknown
      Pairs before: 6 judged, 0 not judged
      Pairs after: 2 judged, 0 not judged

      """
  })
}

test "a small rise harms a receiver that was only just clear" with scenarios {
  with_example(hop_csv([h1, h2, h3, new_hop.replace("7456,27", "7456,-6")]), () => {
    result =
      judge(proposal_csv(["change,{new_hop.replace("7456,27", "7456,-4")}", withdrawal("H2")]))
    expect result.exit_code == 1
    expect result.stdout == """
      H1 at Beacon Hill, 7442 MHz: harmed, 0.76 dB before, 1.13 dB after
        interference -100.8 dBm from 1 transmitter, noise -95.5 dBm
        hop  from         dBm  share    km  tx angle  rx angle
        NEW  Westmoor  -100.8   100%  28.3       4.4       1.8

      Proposed and unharmed:
        NEW at Church End, 7456 MHz: 35.30 dB before, 35.30 dB after

      Proposal: 0 added, 1 changed, 1 withdrawn, with 1 dB allowed
      Receivers reached: 1 harmed, 0 relieved, 2 unharmed, 0 unknown
      Pairs before: 5 judged, 0 not judged
      Pairs after: 2 judged, 0 not judged

      """
  })
}

test "a missing pattern leaves a proposal's receivers unknown" with scenarios {
  with_example(hop_csv([h1, h2.replace("150,dish-0.6m", "150,lost"), h3]), () => {
    result = judge(proposal_csv(["add,{new_hop}"]))
    expect result.exit_code == 3
    expect result.stdout == """
      Not fully screened:
        H1 at Beacon Hill, 7442 MHz: at least 0.00 dB before, at least 25.75 dB after
        NEW at Church End, 7456 MHz: new, at least 35.30 dB after

      Unusable antenna models:
        lost: "patterns/lost.pat": no such file or folder

      Proposal: 1 added, 0 changed, 0 withdrawn, with 1 dB allowed
      Receivers reached: 0 harmed, 0 relieved, 1 unharmed, 2 unknown
      Pairs before: 1 judged, 1 not judged
      Pairs after: 4 judged, 2 not judged

      """
  })
}

test "swapping a hop's ends harms nothing, even with 0 dB allowed" with scenarios {
  swapped = "H1,28,4,Beacon Hill,51.020,-1.700,260,dish-1.8m,7596,24,"
    + "Millbrook,51.000,-2.000,180,dish-1.8m,7442,24"
  with_example(hop_csv([h1, h2, h3, new_hop]), () => {
    result = judge(proposal_csv(["change,{swapped}"]), "--allowed 0")
    expect result.exit_code == 0
    expect result.stdout == """
      Proposed and unharmed:
        H1 at Beacon Hill, 7442 MHz: 25.75 dB before, 25.75 dB after
        H1 at Millbrook, 7596 MHz: 0.01 dB before, 0.01 dB after

      Proposal: 0 added, 1 changed, 0 withdrawn, with 0 dB allowed
      Receivers reached: 0 harmed, 0 relieved, 5 unharmed, 0 unknown
      Pairs before: 8 judged, 0 not judged
      Pairs after: 8 judged, 0 not judged

      """
  })
}

test "a wrong proposal is refused, with its file and line" with scenarios {
  with_example(hop_csv([h1, h2, h3]), () => {
    expect judge(proposal_csv(["add,{new_hop}", "change,{spur}"])) == refusal(
      "proposal.csv: line 3: no licensed hop has this name, so it can't be changed or withdrawn"
    )
    expect judge(proposal_csv([])) == refusal("proposal.csv: the proposal has no hops")
    expect run_command("hops.csv patterns --proposal x") == refusal(`"x": no such file or folder`)
    write_file("hops.csv", hop_csv([h1, h1]))
    expect judge(proposal_csv([withdrawal("H1")]))
      == refusal("hops.csv: line 3: an earlier hop has the same name")
  })
}

test "unusable models of either file are listed, and the last hop may be withdrawn" with scenarios {
  with_example(hop_csv([h3.replace("dish-0.6m", "old")]), () => {
    result = judge(proposal_csv([withdrawal("H3"), "add,{h2.replace("dish-0.6m", "fresh")}"]))
    expect result.exit_code == 0
    expect result.stdout.contains("""
      Unusable antenna models:
        old: "patterns/old.pat": no such file or folder
        fresh: "patterns/fresh.pat": no such file or folder

      """)
    result_alone = judge(proposal_csv([withdrawal("H3")]))
    expect result_alone.exit_code == 0
    expect result_alone.stdout.contains("reached: 0 harmed, 0 relieved, 0 unharmed, 0 unknown\n")
  })
}

test "a proposal's report that can't be written isn't taken for a result" with scenarios {
  with_region([ahead], () => {
    write_file("proposal.csv", proposal_csv([withdrawal("Ahead")]))
    process = start_command("hops.csv patterns --proposal proposal.csv")
    process.close_output()
    expect process.wait_for_exit(1m) == 4
  })
}

test "a margin raises the interference at both ends of every pair" with scenarios {
  with_example(hop_csv([h1, h2, h3, new_hop.replace("160,dish-0.6m", "160,dish-1.8m")]), () => {
    result = run_command("hops.csv patterns --margin 3")
    expect result.exit_code == 1
    expect result.stdout == """
      NEW at Church End, 7456 MHz: degraded by 44.24 dB
        interference -51.3 dBm from 2 transmitters, noise -95.5 dBm
        hop  from          dBm  share    km  tx angle  rx angle
        H1   Millbrook   -51.3   100%   5.7       5.1       1.2
        H2   Oakfield   -129.9     0%  18.0      64.2      72.1

      H1 at Beacon Hill, 7442 MHz: degraded by 31.74 dB
        interference -63.8 dBm from 2 transmitters, noise -95.5 dBm
        hop  from         dBm  share    km  tx angle  rx angle
        NEW  Westmoor   -63.8   100%  28.3       4.4       1.8
        H2   Oakfield  -113.2     0%  28.5      35.0      36.6

      Receivers: 2 degraded by more than 1 dB, 5 clear, 0 unknown
      Pairs: 8 judged, 0 not judged
      Antenna margin: 3 dB

      """
  })
}

test "a margin of 0 changes neither kind of report" with scenarios {
  with_example(hop_csv([h1, h2, h4]), () => {
    zero = "--margin {each("0", "0.00", "-0")}"
    expect run_command("hops.csv patterns {zero}") == CommandResult {
      stdout: "Receivers: 0 degraded by more than 1 dB, 6 clear, 0 unknown\nPairs: 12 judged, 0 not judged\n",
    }

    proposal_file = proposal_csv(["add,{new_hop}"])
    expect judge(proposal_file, zero) == judge(proposal_file)
  })
}

test "a margin degrades receivers that are clear without it" with scenarios {
  with_example(hop_csv([h1, h2, h4]), () => {
    result = run_command("hops.csv patterns --margin 7.50 --worst 1")
    expect result.exit_code == 1
    expect result.stdout == """
      H4 at Fosse Gate, 7596 MHz: degraded by 1.77 dB
        interference -98.5 dBm from 2 transmitters, noise -95.5 dBm
        hop  from           dBm  share    km  tx angle  rx angle
        H1   Beacon Hill  -98.5    99%  30.9      24.2      34.8

      H1 at Beacon Hill, 7442 MHz: degraded by 1.28 dB
        interference -100.2 dBm from 2 transmitters, noise -95.5 dBm
        hop  from           dBm  share    km  tx angle  rx angle
        H4   Fosse Gate  -102.4    60%  30.9      34.8      24.2

      H2 at Oakfield, 7596 MHz: degraded by 1.24 dB
        interference -100.3 dBm from 2 transmitters, noise -95.5 dBm
        hop  from            dBm  share    km  tx angle  rx angle
        H1   Beacon Hill  -100.3   100%  28.5      36.6      35.0

      Receivers: 3 degraded by more than 1 dB, 3 clear, 0 unknown
      Pairs: 12 judged, 0 not judged
      Antenna margin: 7.5 dB

      """
  })
}

test "a proposal has the same margin before and after" with scenarios {
  with_example(hop_csv([h1, h2]), () => {
    result = judge("{header},action\n{h4},add\n", "--margin 7.5")
    expect result.exit_code == 1
    expect result.stdout == """
      H4 at Fosse Gate, 7596 MHz: harmed, new, 1.77 dB after
        interference -98.5 dBm from 2 transmitters, noise -95.5 dBm
        hop  from            dBm  share    km  tx angle  rx angle
        H1   Beacon Hill   -98.5    99%  30.9      24.2      34.8
        H2   Longdown     -118.7     1%  35.1      58.1      67.1

      H1 at Beacon Hill, 7442 MHz: harmed, 0.55 dB before, 1.28 dB after
        interference -100.2 dBm from 2 transmitters, noise -95.5 dBm
        hop  from           dBm  share    km  tx angle  rx angle
        H4   Fosse Gate  -102.4    60%  30.9      34.8      24.2
        H2   Oakfield    -104.2    40%  28.5      35.0      36.6

      Proposed and unharmed:
        H4 at Stone Down, 7442 MHz: new, 0.24 dB after

      Proposal: 1 added, 0 changed, 0 withdrawn, with 1 dB allowed
      Receivers reached: 2 harmed, 0 relieved, 4 unharmed, 0 unknown
      Pairs before: 4 judged, 0 not judged
      Pairs after: 12 judged, 0 not judged
      Antenna margin: 7.5 dB

      """
  })
}

test "an incomplete screen reports its margin too" with scenarios {
  h5 = "H5,14,5,Ridge,51.300,-2.200,120,horn,7477,18,Vale,51.330,-2.050,170,dish-0.6m,,"
  with_example(hop_csv([h1, h2, h3, h5]), () => {
    result = run_command("hops.csv patterns --margin 2")
    expect result.exit_code == 3
    expect result.stdout == """
      Not fully screened:
        H3 at Quarry, 7477 MHz: 1 of 1 pair not judged

      Unusable antenna models:
        horn: "patterns/horn.pat": no such file or folder

      Receivers: 0 degraded by more than 1 dB, 6 clear, 1 unknown
      Pairs: 5 judged, 1 not judged
      Antenna margin: 2 dB

      """
  })
}

// Both antennas are only 0.1 degrees off their axes, so the margin can take away just the 0.32 dB
// that their patterns give between them.
test "a margin adds no more than the discrimination that there is" with scenarios {
  with_region([behind, ahead], () => {
    result = run_command("hops.csv patterns --margin {each(1, 20)}")
    expect result.stdout.contains("Ahead at D, 7000 MHz: degraded by 35.68 dB\n")
  })
}

test "a margin is a number from 0 to 20" with scenarios {
  with_example(hop_csv([h1, h2]), () => {
    expect run_command("hops.csv patterns --margin {each("20", "+2e1")} --allowed 25")
      == CommandResult {
        stdout: "Receivers: 0 degraded by more than 25 dB, 4 clear, 0 unknown\n"
          + "Pairs: 4 judged, 0 not judged\nAntenna margin: 20 dB\n",
      }
  })
}

test "any other margin is refused, by the option's name" with scenarios {
  with_example(hop_csv([h1, h2]), () => {
    wrong =
      "--margin {each("20.5", "-1", "20.000001", "-1e-9", "nan", "inf", "1e999", "3dB", "2,5", "")}"
    for result in [
      run_command("hops.csv patterns {wrong}"),
      judge(proposal_csv([withdrawal("H2")]), wrong),
    ] {
      expect result.exit_code == 2 and result.stdout == "" and result.stderr.contains("--margin")
    }
  })
}

test "the help describes the margin" with scenarios {
  with_region([], () => {
    expect run_command("--help").stdout.contains("--margin DB      how much less discrimination")
  })
}

test "a withdrawal can't hide a strong newcomer" with scenarios {
  newcomer = "X,28,4,Westmoor,50.985,-2.100,140,dish-0.6m,7428,17,Far,50.99,-2.05,160,dish-0.6m,,"
  with_example(hop_csv([h1, h2, h3, new_hop]), () => {
    result = judge(proposal_csv([withdrawal("NEW"), "add,{newcomer}"]))
    expect result.exit_code == 1
    expect result.stdout == """
      H1 at Beacon Hill, 7442 MHz: harmed, 25.75 dB before, 24.99 dB after
        interference -70.5 dBm from 2 transmitters, noise -95.5 dBm
        hop  from         dBm  share    km  tx angle  rx angle
        X    Westmoor   -70.5   100%  28.3       1.0       1.8
        H2   Oakfield  -119.2     0%  28.5      35.0      36.6

      Proposed and unharmed:
        X at Far, 7428 MHz: new, 0.00 dB after

      Proposal: 1 added, 0 changed, 1 withdrawn, with 1 dB allowed
      Receivers reached: 1 harmed, 0 relieved, 2 unharmed, 0 unknown
      Pairs before: 4 judged, 0 not judged
      Pairs after: 6 judged, 0 not judged

      """
  })
}

test "interference on a receiver's old channel can't hide that on its new one" with scenarios {
  y = "Y,28,4,Millbrook,51.000,-2.000,180,dish-0.6m,7540,20,Hill Top,51.200,-1.990,260,dish-0.6m,,"
  with_example(hop_csv([h1, h2, h3, new_hop, y]), () => {
    result = judge(proposal_csv(["change,{new_hop.replace("7456", "7540")}"]))
    expect result.exit_code == 1
    expect result.stdout == """
      NEW at Church End, 7540 MHz: harmed, 35.30 dB before, 7.91 dB after
        interference -88.4 dBm from 1 transmitter, noise -95.5 dBm
        hop  from         dBm  share   km  tx angle  rx angle
        Y    Millbrook  -88.4   100%  5.7      77.0       1.2

      Relieved:
        H1 at Beacon Hill, 7442 MHz: 25.75 dB before, 0.02 dB after

      Proposal: 0 added, 1 changed, 0 withdrawn, with 1 dB allowed
      Receivers reached: 1 harmed, 1 relieved, 2 unharmed, 0 unknown
      Pairs before: 6 judged, 0 not judged
      Pairs after: 4 judged, 0 not judged

      """
  })
}

test "rounding can't hide a newcomer at a receiver that's drowned already" with scenarios {
  drowned = "R,0.025,4,A,0,0,50,dish-0.6m,7000,20,B,0,0.1,50,dish-0.6m,,"
  on_its_mast = "T,0.025,4,B,0,0.1,50,dish-0.6m,7000,40,E,0.1,0.1,50,dish-0.6m,,"
  newcomer = "N,0.025,4,F,0,-0.1,50,dish-0.6m,7000,-46,G,0,-0.05,50,dish-0.6m,,"
  with_example(hop_csv([drowned, on_its_mast]), () => {
    result = judge(proposal_csv(["add,{newcomer}"]))
    expect result.exit_code == 1
    expect result.stdout == """
      R at B, 7000 MHz: harmed, 166.00 dB before, 166.00 dB after
        interference 40.0 dBm from 2 transmitters, noise -126.0 dBm
        hop  from     dBm  share    km  tx angle  rx angle
        T    B       40.0   100%   0.0       0.0       0.0
        N    F     -120.5     0%  22.3       0.1       0.1

      Proposed and unharmed:
        N at G, 7000 MHz: new, 0.32 dB after

      Proposal: 1 added, 0 changed, 0 withdrawn, with 1 dB allowed
      Receivers reached: 1 harmed, 0 relieved, 2 unharmed, 0 unknown
      Pairs before: 2 judged, 0 not judged
      Pairs after: 6 judged, 0 not judged

      """
  })
}

test "a frequency in GHz is refused, in a hops file or a proposal" with scenarios {
  in_ghz = new_hop.replace("7456", "7.456")
  reason = "a_frequency_mhz: must be at least 300 and at most 3000000"
  with_example(hop_csv([h1, h2, h3, in_ghz]), () => {
    expect run_command("hops.csv patterns") == refusal("hops.csv: {reason}, on line 5")
    write_file("hops.csv", hop_csv([h1, h2, h3]))
    expect judge(proposal_csv(["add,{in_ghz}"])) == refusal("proposal.csv: {reason}, on line 2")
  })
}

test "a second proposal is refused, and doesn't replace the first" with scenarios {
  with_example(hop_csv([h1, h2, h3, new_hop]), () => {
    write_file("bad.csv", proposal_csv(["change,{new_hop.replace("7456,27", "7456,30")}"]))
    write_file("proposal.csv", proposal_csv(["change,{new_hop.replace("7456", "7512")}"]))
    expect run_command("hops.csv patterns --proposal bad.csv").exit_code == 1
    result = run_command("hops.csv patterns --proposal bad.csv --proposal proposal.csv")
    expect result.exit_code == 2 and result.stdout == "" and result.stderr.contains("--proposal")
  })
}

table Argument | option: Str | words: Str {
  harmful      | "proposal"  | "--proposal bad.csv"
  harmless     | "proposal"  | "--proposal good.csv"
  joined       | "proposal"  | "--proposal=good.csv"
  strict       | "allowed"   | "--allowed 0.5"
  lenient      | "allowed"   | "--allowed 40"
  no_margin    | "margin"    | "--margin 0"
  some_margin  | "margin"    | "--margin 3"
  one_worst    | "worst"     | "--worst 1"
  two_worst    | "worst"     | "--worst 2"
}

type Arguments = List<Argument> where it.size <= 4

test "a command is refused if it names two proposals, and any other option's last value is used" (
  first: Arguments,
  last: Arguments,
) with scenarios {
  all = first + last
  with_example(hop_csv([h1, h2, h3, new_hop]), () => {
    write_file("bad.csv", proposal_csv(["change,{new_hop.replace("7456,27", "7456,30")}"]))
    write_file("good.csv", proposal_csv([withdrawal("H3")]))
    result = run_command(
      (first.map(one => one.words) + ["hops.csv patterns"] + last.map(one => one.words)).join(" ")
    )
    if all.count(one => one.option == "proposal") > 1 {
      expect result.exit_code == 2 and result.stdout == "" and result.stderr.contains("--proposal")
    } else {
      used = Map.of(all, one => (one.option, one.words)).values()
      expect result.exit_code <= 1 and result == run_command("hops.csv patterns {used.join(" ")}")
    }
  })
}

test "a file that's called --proposal isn't a second proposal" with scenarios {
  with_example(hop_csv([h1, h2]), () => {
    expected = judge(proposal_csv([withdrawal("H2")]))
    write_file("--proposal", hop_csv([h1, h2]))
    expect run_command("--proposal proposal.csv -- --proposal patterns") == expected
    write_file("--proposal", proposal_csv([withdrawal("H2")]))
    expect run_command("hops.csv patterns --proposal=--proposal") == expected
  })
}

test "a proposal in place of the hops file is refused" with scenarios {
  with_example(proposal_csv(["add,{new_hop}"]), () => {
    expected = refusal(
      "hops.csv: it has a column called action, so it looks like a proposal, which goes after --proposal"
    )
    expect run_command("hops.csv patterns") == expected
    expect judge(proposal_csv(["add,{h1}"])) == expected
  })
}

test "a hops file with no hops is refused" with scenarios {
  with_example(hop_csv([]), () => {
    expected = refusal("hops.csv: the file has no hops")
    expect run_command("hops.csv patterns") == expected
    expect judge(proposal_csv(["add,{new_hop}"])) == expected
  })
}

test "a comment that ends with a lone CR doesn't hide a pattern's next row" with scenarios {
  rows = [
    "V,28,4,A,0,0,50,dish-0.6m,7000,20,B,0,0.1,50,dish-0.6m,,",
    "I,28,4,C,0.1,0,50,dish-0.6m,7000,20,D,0.2,0,50,dish-0.6m,,",
    "U,0.025,4,J,1,0,50,dish-0.6m,300,20,K,1.1,0,50,dish-0.6m,,",
  ]
  with_example(hop_csv(rows), () => {
    write_file(
      "patterns/dish-0.6m.pat",
      "GAIN 31\r\n0 0\n60 36\n# sidelobe\r90 30\n100 54\n180 56\n",
    )
    stdout = """
      I at D, 7000 MHz: degraded by 11.55 dB
        interference -84.3 dBm from 1 transmitter, noise -95.5 dBm
        hop  from    dBm  share    km  tx angle  rx angle
        V    A     -84.3   100%  22.1      90.0       0.0

      Receivers: 1 degraded by more than 1 dB, 2 clear, 0 unknown
      Pairs: 2 judged, 0 not judged

      """
    expect run_command("hops.csv patterns") == CommandResult { exit_code: 1, stdout }
  })
}

test "in a spreadsheet's file, tied receivers and contributors go by their hops' names"
    with scenarios {
  spaced = " {new_hop.trim_prefix("NEW,").replace(",", " , ")} "
  lines = [
    "\u{feff}note,{header.trim_prefix("hop,")},hop,note",
    "x,{spaced},NEW,y",
    ",,,",
    "",
    ", {h1.trim_prefix("H1,").replace(",", " , ")} ,H1,\"a, b\"",
    "z,{spaced},ALT,",
  ]
  with_example(lines.join("\r\n"), () => {
    result = run_command("hops.csv patterns --worst 1 --allowed 80 --worst 2 --allowed 20")
    expect result.exit_code == 1
    expect result.stdout == """
      ALT at Church End, 7456 MHz: degraded by 52.45 dB
        interference -43.1 dBm from 2 transmitters, noise -95.5 dBm
        hop  from         dBm  share    km  tx angle  rx angle
        NEW  Westmoor   -43.1    98%  12.9       0.0       0.0
        H1   Millbrook  -60.2     2%   5.7       5.1       1.2

      NEW at Church End, 7456 MHz: degraded by 52.45 dB
        interference -43.1 dBm from 2 transmitters, noise -95.5 dBm
        hop  from         dBm  share    km  tx angle  rx angle
        ALT  Westmoor   -43.1    98%  12.9       0.0       0.0
        H1   Millbrook  -60.2     2%   5.7       5.1       1.2

      H1 at Beacon Hill, 7442 MHz: degraded by 28.76 dB
        interference -66.8 dBm from 2 transmitters, noise -95.5 dBm
        hop  from        dBm  share    km  tx angle  rx angle
        ALT  Westmoor  -69.8    50%  28.3       4.4       1.8
        NEW  Westmoor  -69.8    50%  28.3       4.4       1.8

      Receivers: 3 degraded by more than 20 dB, 1 clear, 0 unknown
      Pairs: 6 judged, 0 not judged

      """
  })
}

test "a narrow channel counts for the part that overlaps, and one that only touches doesn't"
    with scenarios {
  rows = [
    "V,28,4,A,0,0,50,dish-0.6m,7000,20,B,0,0.1,50,dish-0.6m,7000,20",
    "TOUCH,28,4,C,0,-0.1,50,dish-0.6m,7028,20,D,0,-0.05,50,dish-0.6m,,",
    "NARROW,3.5,4,E,0.01,-0.2,50,dish-0.6m,6986.875,10,F,0.01,-0.15,50,dish-0.6m,,",
  ]
  with_example(hop_csv(rows), () => {
    result = run_command("hops.csv patterns")
    expect result.exit_code == 1
    expect result.stdout == """
      V at B, 7000 MHz: degraded by 21.52 dB
        interference -74.0 dBm from 1 transmitter, noise -95.5 dBm
        hop     from    dBm  share    km  tx angle  rx angle
        NARROW  E     -74.0   100%  33.4       1.9       1.9

      Receivers: 1 degraded by more than 1 dB, 3 clear, 0 unknown
      Pairs: 4 judged, 0 not judged

      """
  })
}

test "a transmitter in a receiver's own place arrives in full, across the date line too"
    with scenarios {
  rows = [
    "V,28,4,Taveuni,-16.8,179.95,50,dish-0.6m,7000,20,Reef,-16.8,-179.9,50,dish-0.6m,,",
    "S,28,4,Reef,-16.8,-179.9,50,dish-1.8m,7000,10,Point,-16.7,179.9,80,dish-1.8m,,",
  ]
  with_example(hop_csv(rows), () => {
    result = run_command("hops.csv patterns")
    expect result.exit_code == 1
    expect result.stdout == """
      V at Reef, 7000 MHz: degraded by 105.50 dB
        interference 10.0 dBm from 1 transmitter, noise -95.5 dBm
        hop  from   dBm  share   km  tx angle  rx angle
        S    Reef  10.0   100%  0.0       0.0       0.0

      Receivers: 1 degraded by more than 1 dB, 1 clear, 0 unknown
      Pairs: 2 judged, 0 not judged

      """
  })
}

test "two small rises harm a receiver together, though its total falls" with scenarios {
  victim = "V,28,4,West,0,-0.1,50,dish-0.6m,7000,20,Hub,0,0,50,dish-0.6m,,"
  loud = "LOUD,28,4,Far,0,-0.3,50,dish-0.6m,7000,0,Mid,0,-0.2,50,dish-0.6m,,"
  with_example(hop_csv([victim, loud]), () => {
    result = judge(proposal_csv([
      "change,{loud.replace("7000,0", "7000,-3")}",
      "add,P,28,4,P Low,0.05,-0.3,50,dish-0.6m,7000,12,P High,0.05,-0.25,50,dish-0.6m,,",
      "add,Q,28,4,Q Low,-0.05,-0.3,50,dish-0.6m,7000,11,Q High,-0.05,-0.25,50,dish-0.6m,,",
    ]))
    expect result.exit_code == 1
    expect result.stdout == """
      V at Hub, 7000 MHz: harmed, 17.50 dB before, 14.62 dB after
        interference -81.0 dBm from 3 transmitters, noise -95.5 dBm
        hop   from      dBm  share    km  tx angle  rx angle
        LOUD  Far     -81.1    99%  33.4       0.1       0.1
        P     P Low  -103.3     1%  33.9       9.4       9.4
        Q     Q Low  -104.3     0%  33.9       9.4       9.4

      Proposed and unharmed:
        LOUD at Mid, 7000 MHz: 0.00 dB before, 0.11 dB after
        P at P High, 7000 MHz: new, 0.00 dB after
        Q at Q High, 7000 MHz: new, 0.00 dB after

      Proposal: 2 added, 1 changed, 0 withdrawn, with 1 dB allowed
      Receivers reached: 1 harmed, 0 relieved, 3 unharmed, 0 unknown
      Pairs before: 2 judged, 0 not judged
      Pairs after: 12 judged, 0 not judged

      """
  })
}

test "renaming a degraded receiver's site makes it new, and so harmed" with scenarios {
  with_example(hop_csv([h1, h2, h3, new_hop]), () => {
    result = judge(proposal_csv(["change,{new_hop.replace("Church End", "Church Lane")}"]))
    expect result.exit_code == 1
    expect result.stdout == """
      NEW at Church Lane, 7456 MHz: harmed, new, 35.30 dB after
        interference -60.2 dBm from 2 transmitters, noise -95.5 dBm
        hop  from          dBm  share    km  tx angle  rx angle
        H1   Millbrook   -60.2   100%   5.7       5.1       1.2
        H2   Oakfield   -135.4     0%  18.0      64.2      72.1

      Proposal: 0 added, 1 changed, 0 withdrawn, with 1 dB allowed
      Receivers reached: 1 harmed, 0 relieved, 2 unharmed, 0 unknown
      Pairs before: 4 judged, 0 not judged
      Pairs after: 6 judged, 0 not judged

      """
  })
}

test "withdrawing every hop harms nothing, even with 0 dB allowed" with scenarios {
  with_example(hop_csv([h1, h2, h3, new_hop]), () => {
    rows = ["withdraw,{h1}", "withdraw,{h2}", "withdraw,{h3}", "withdraw,{new_hop}"]
    result = judge(proposal_csv([rows.join("\n")]), "--allowed 0")
    expect result.exit_code == 0
    expect result.stdout == """
      Proposal: 0 added, 0 changed, 4 withdrawn, with 0 dB allowed
      Receivers reached: 0 harmed, 0 relieved, 0 unharmed, 0 unknown
      Pairs before: 0 judged, 0 not judged
      Pairs after: 0 judged, 0 not judged

      """
  })
}

test "a proposal that only withdraws still needs every column" with scenarios {
  with_example(hop_csv([h1, h2, h3, new_hop]), () => {
    expect judge("\naction,hop\nwithdraw,NEW\n")
      == refusal("proposal.csv: bandwidth_mhz: there's no column with this name, on line 2")
  })
}
