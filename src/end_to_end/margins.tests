// The option --margin, in both kinds of run.
import server/scenarios { CommandResult, run_command }
import ../main { judge, with_example, with_region }
import ../samples {
  ahead, behind, h1, h2, h3, h4, header, hop_csv, new_hop, proposal_csv, withdrawal,
}

test "a margin raises the interference at both ends of every pair" with scenarios {
  with_example(hop_csv([h1, h2, h3, new_hop.replace("160,dish-0.6m", "160,dish-1.8m")]), () => {
    result = run_command("hops.csv patterns --margin 3")
    expect result.exit_code == 1
    expect result.stdout == """
      NEW at Church End, 7456 MHz: degraded by 44.24 dB
        interference -51.3 dBm from 2 transmitters, noise -95.5 dBm
        hop  from          dBm  share    km  tx angle  rx angle
        H1   Millbrook   -51.3   100%   5.7       5.1       1.2
        H2   Oakfield   -129.9     0%  18.0      64.2      72.1

      H1 at Beacon Hill, 7442 MHz: degraded by 31.74 dB
        interference -63.8 dBm from 2 transmitters, noise -95.5 dBm
        hop  from         dBm  share    km  tx angle  rx angle
        NEW  Westmoor   -63.8   100%  28.3       4.4       1.8
        H2   Oakfield  -113.2     0%  28.5      35.0      36.6

      Receivers: 2 degraded by more than 1 dB, 5 clear, 0 unknown
      Pairs: 8 judged, 0 not judged
      Antenna margin: 3 dB

      """
  })
}

test "a margin degrades receivers that are clear without it" with scenarios {
  with_example(hop_csv([h1, h2, h4]), () => {
    result = run_command("hops.csv patterns --margin 7.50 --worst 1")
    expect result.exit_code == 1
    expect result.stdout == """
      H4 at Fosse Gate, 7596 MHz: degraded by 1.77 dB
        interference -98.5 dBm from 2 transmitters, noise -95.5 dBm
        hop  from           dBm  share    km  tx angle  rx angle
        H1   Beacon Hill  -98.5    99%  30.9      24.2      34.8

      H1 at Beacon Hill, 7442 MHz: degraded by 1.28 dB
        interference -100.2 dBm from 2 transmitters, noise -95.5 dBm
        hop  from           dBm  share    km  tx angle  rx angle
        H4   Fosse Gate  -102.4    60%  30.9      34.8      24.2

      H2 at Oakfield, 7596 MHz: degraded by 1.24 dB
        interference -100.3 dBm from 2 transmitters, noise -95.5 dBm
        hop  from            dBm  share    km  tx angle  rx angle
        H1   Beacon Hill  -100.3   100%  28.5      36.6      35.0

      Receivers: 3 degraded by more than 1 dB, 3 clear, 0 unknown
      Pairs: 12 judged, 0 not judged
      Antenna margin: 7.5 dB

      """
  })
}

// Both antennas are only 0.1 degrees off their axes, so the margin can take away just the 0.32 dB
// that their patterns give between them.
test "a margin adds no more than the discrimination that there is" with scenarios {
  with_region([behind, ahead], () => {
    result = run_command("hops.csv patterns --margin {each(1, 20)}")
    expect result.stdout.contains("Ahead at D, 7000 MHz: degraded by 35.68 dB\n")
  })
}

test "a margin of 0 changes neither kind of report" with scenarios {
  with_example(hop_csv([h1, h2, h4]), () => {
    zero = "--margin {each("0", "0.00", "-0")}"
    expect run_command("hops.csv patterns {zero}") == CommandResult {
      stdout: "Receivers: 0 degraded by more than 1 dB, 6 clear, 0 unknown\nPairs: 12 judged, 0 not judged\n",
    }

    proposal_file = proposal_csv(["add,{new_hop}"])
    expect judge(proposal_file, zero) == judge(proposal_file)
  })
}

test "a proposal has the same margin before and after" with scenarios {
  with_example(hop_csv([h1, h2]), () => {
    result = judge("{header},action\n{h4},add\n", "--margin 7.5")
    expect result.exit_code == 1
    expect result.stdout == """
      H4 at Fosse Gate, 7596 MHz: harmed, new, 1.77 dB after
        interference -98.5 dBm from 2 transmitters, noise -95.5 dBm
        hop  from            dBm  share    km  tx angle  rx angle
        H1   Beacon Hill   -98.5    99%  30.9      24.2      34.8
        H2   Longdown     -118.7     1%  35.1      58.1      67.1

      H1 at Beacon Hill, 7442 MHz: harmed, 0.55 dB before, 1.28 dB after
        interference -100.2 dBm from 2 transmitters, noise -95.5 dBm
        hop  from           dBm  share    km  tx angle  rx angle
        H4   Fosse Gate  -102.4    60%  30.9      34.8      24.2
        H2   Oakfield    -104.2    40%  28.5      35.0      36.6

      Proposed and unharmed:
        H4 at Stone Down, 7442 MHz: new, 0.24 dB after

      Proposal: 1 added, 0 changed, 0 withdrawn, with 1 dB allowed
      Receivers reached: 2 harmed, 0 relieved, 4 unharmed, 0 unknown
      Pairs before: 4 judged, 0 not judged
      Pairs after: 12 judged, 0 not judged
      Antenna margin: 7.5 dB

      """
  })
}

test "an incomplete screen reports its margin too" with scenarios {
  h5 = "H5,14,5,Ridge,51.300,-2.200,120,horn,7477,18,Vale,51.330,-2.050,170,dish-0.6m,,"
  with_example(hop_csv([h1, h2, h3, h5]), () => {
    result = run_command("hops.csv patterns --margin 2")
    expect result.exit_code == 3
    expect result.stdout == """
      Not fully screened:
        H3 at Quarry, 7477 MHz: 1 of 1 pair not judged

      Unusable antenna models:
        horn: "patterns/horn.pat": no such file or folder

      Receivers: 0 degraded by more than 1 dB, 6 clear, 1 unknown
      Pairs: 5 judged, 1 not judged
      Antenna margin: 2 dB

      """
  })
}

test "a margin is a number from 0 to 20" with scenarios {
  with_example(hop_csv([h1, h2]), () => {
    expect run_command("hops.csv patterns --margin {each("20", "+2e1")} --allowed 25")
      == CommandResult {
        stdout: "Receivers: 0 degraded by more than 25 dB, 4 clear, 0 unknown\n"
          + "Pairs: 4 judged, 0 not judged\nAntenna margin: 20 dB\n",
      }
  })
}

test "any other margin is refused, by the option's name" with scenarios {
  with_example(hop_csv([h1, h2]), () => {
    wrong =
      "--margin {each("20.5", "-1", "20.000001", "-1e-9", "nan", "inf", "1e999", "3dB", "2,5", "")}"
    for result in [
      run_command("hops.csv patterns {wrong}"),
      judge(proposal_csv([withdrawal("H2")]), wrong),
    ] {
      expect result.exit_code == 2 and result.stdout == "" and result.stderr.contains("--margin")
    }
  })
}

test "the help describes the margin" with scenarios {
  with_region([], () => {
    expect run_command("--help").stdout.contains("--margin DB      how much less discrimination")
  })
}
