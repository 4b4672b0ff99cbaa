// Which hops files, proposals and patterns are accepted, and what a refusal says.
import server/scenarios { CommandResult, run_command, write_file }
import ../main { judge, refusal, with_example }
import ../samples {
  h1, h2, h3, header, hop_csv, large_dish, new_hop, proposal_csv, small_dish, spur, withdrawal,
}

const h1_and_new_degraded = """
  NEW at Church End, 7456 MHz: degraded by 35.30 dB
    interference -60.2 dBm from 1 transmitter, noise -95.5 dBm
    hop  from         dBm  share   km  tx angle  rx angle
    H1   Millbrook  -60.2   100%  5.7       5.1       1.2

  H1 at Beacon Hill, 7442 MHz: degraded by 25.75 dB
    interference -69.8 dBm from 1 transmitter, noise -95.5 dBm
    hop  from        dBm  share    km  tx angle  rx angle
    NEW  Westmoor  -69.8   100%  28.3       4.4       1.8

  """

test "a quoted cell may have commas and doubled quotes" with scenarios {
  ditto = `""""`
  hops_file = "{header},owner\n{h1},\"Northern Water, East\"\n{h3},{ditto}\n{new_hop},{ditto}\n"
  with_example(hops_file, () => {
    expect run_command("hops.csv patterns") == CommandResult {
      exit_code: 1,
      stdout: "{h1_and_new_degraded}\n"
        + "Receivers: 2 degraded by more than 1 dB, 3 clear, 0 unknown\nPairs: 2 judged, 0 not judged\n",
    }
  })
}

test "ditto marks that would hide a hop are refused, and so is a remark of two lines"
    with scenarios {
  (hops_file, line) = each(
    ("{header},owner\n{h1},Northern Water\n{h3},\"\n{new_hop},\"\n", 3),
    ("owner,{header}\nNorthern Water,{h1}\n\",{new_hop}\n\",{h3}\n", 3),
    (hop_csv([h1, "", new_hop.replace("Westmoor", `"`), h3.replace("Castle Farm", `"`)]), 4),
    ("{header},\"\n{new_hop},\"\n{h1},x\n", 1),
    ("{header},remarks\r\n{h1},\"moved in 2026\nsee the letter\"\r\n{new_hop},none\r\n", 2),
  )
  with_example(hops_file, () => {
    expect run_command("hops.csv patterns") == refusal(
      "hops.csv: line {line}: a cell has a line break, and a stray quote may be the cause"
    )
  })
}

test "a frequency in GHz is refused, in a hops file or a proposal" with scenarios {
  in_ghz = new_hop.replace("7456", "7.456")
  reason = "a_frequency_mhz: must be at least 300 and at most 3000000"
  with_example(hop_csv([h1, h2, h3, in_ghz]), () => {
    expect run_command("hops.csv patterns") == refusal("hops.csv: {reason}, on line 5")
    write_file("hops.csv", hop_csv([h1, h2, h3]))
    expect judge(proposal_csv(["add,{in_ghz}"])) == refusal("proposal.csv: {reason}, on line 2")
  })
}

test "a hops file with no hops is refused" with scenarios {
  with_example(hop_csv([]), () => {
    expected = refusal("hops.csv: the file has no hops")
    expect run_command("hops.csv patterns") == expected
    expect judge(proposal_csv(["add,{new_hop}"])) == expected
  })
}

test "a proposal in place of the hops file is refused" with scenarios {
  with_example(proposal_csv(["add,{new_hop}"]), () => {
    expected = refusal(
      "hops.csv: it has a column called action, so it looks like a proposal, which goes after --proposal"
    )
    expect run_command("hops.csv patterns") == expected
    expect judge(proposal_csv(["add,{h1}"])) == expected
  })
}

test "a wrong proposal is refused, with its file and line" with scenarios {
  with_example(hop_csv([h1, h2, h3]), () => {
    expect judge(proposal_csv(["add,{new_hop}", "change,{spur}"])) == refusal(
      "proposal.csv: line 3: no licensed hop has this name, so it can't be changed or withdrawn"
    )
    expect judge(proposal_csv([])) == refusal("proposal.csv: the proposal has no hops")
    expect run_command("hops.csv patterns --proposal x") == refusal(`"x": no such file or folder`)
    write_file("hops.csv", hop_csv([h1, h1]))
    expect judge(proposal_csv([withdrawal("H1")]))
      == refusal("hops.csv: line 3: an earlier hop has the same name")
  })
}

test "a proposal that only withdraws still needs every column" with scenarios {
  with_example(hop_csv([h1, h2, h3, new_hop]), () => {
    expect judge("\naction,hop\nwithdraw,NEW\n")
      == refusal("proposal.csv: bandwidth_mhz: there's no column with this name, on line 2")
  })
}

test "a slash in a model is an underscore in its file's name, which models may share"
    with scenarios {
  slashed_h1 = h1.replace("180,dish-1.8m", "180,HP6/7/K").replace("dish-1.8m", "HP6_7_K")
  with_example(hop_csv([slashed_h1, new_hop.replace("dish-0.6m", "SP2-7W/A")]), () => {
    write_file("patterns/HP6_7_K.pat", large_dish)
    write_file("patterns/SP2-7W_A.pat", small_dish)
    expect run_command("hops.csv patterns") == CommandResult {
      exit_code: 1,
      stdout: "{h1_and_new_degraded}\n"
        + "Receivers: 2 degraded by more than 1 dB, 1 clear, 0 unknown\nPairs: 2 judged, 0 not judged\n",
    }
  })
}

test "a model isn't looked for outside the folder, and is reported as it was written"
    with scenarios {
  with_example(hop_csv([h1, new_hop.replace("140,dish-0.6m", "140,../spare")]), () => {
    write_file("spare.pat", small_dish)
    result = run_command("hops.csv patterns")
    expect result.exit_code == 3
    expect result.stdout == """
      NEW at Church End, 7456 MHz: degraded by 35.30 dB
        interference -60.2 dBm from 1 transmitter, noise -95.5 dBm
        hop  from         dBm  share   km  tx angle  rx angle
        H1   Millbrook  -60.2   100%  5.7       5.1       1.2

      Not fully screened:
        H1 at Beacon Hill, 7442 MHz: 1 of 1 pair not judged

      Unusable antenna models:
        ../spare: "patterns/.._spare.pat": no such file or folder

      Receivers: 1 degraded by more than 1 dB, 1 clear, 1 unknown
      Pairs: 1 judged, 1 not judged

      """
  })
}

test "a comment that ends with a lone CR doesn't hide a pattern's next row" with scenarios {
  rows = [
    "V,28,4,A,0,0,50,dish-0.6m,7000,20,B,0,0.1,50,dish-0.6m,,",
    "I,28,4,C,0.1,0,50,dish-0.6m,7000,20,D,0.2,0,50,dish-0.6m,,",
    "U,0.025,4,J,1,0,50,dish-0.6m,300,20,K,1.1,0,50,dish-0.6m,,",
  ]
  with_example(hop_csv(rows), () => {
    write_file(
      "patterns/dish-0.6m.pat",
      "GAIN 31\r\n0 0\n60 36\n# sidelobe\r90 30\n100 54\n180 56\n",
    )
    stdout = """
      I at D, 7000 MHz: degraded by 11.55 dB
        interference -84.3 dBm from 1 transmitter, noise -95.5 dBm
        hop  from    dBm  share    km  tx angle  rx angle
        V    A     -84.3   100%  22.1      90.0       0.0

      Receivers: 1 degraded by more than 1 dB, 2 clear, 0 unknown
      Pairs: 2 judged, 0 not judged

      """
    expect run_command("hops.csv patterns") == CommandResult { exit_code: 1, stdout }
  })
}
