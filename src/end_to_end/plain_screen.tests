// A plain screen's report.
import server/scenarios { CommandResult, run_command, write_file }
import ../grid { GridHop }
import ../main { refusal, with_example, with_region }
import ../samples { ahead, behind, h1, header, hop_csv, new_hop, no_pattern }

test "a degraded receiver is reported with its contributors" with scenarios {
  with_region([behind, ahead], () => {
    stdout = """
      Ahead at D, 7000 MHz: degraded by 35.36 dB
        interference -60.1 dBm from 1 transmitter, noise -95.5 dBm
        hop     from    dBm  share    km  tx angle  rx angle
        Behind  A     -60.1   100%  33.4       0.1       0.1

      Receivers: 1 degraded by more than 1 dB, 1 clear, 0 unknown
      Pairs: 2 judged, 0 not judged

      """
    expect run_command("hops.csv patterns") == CommandResult { exit_code: 1, stdout }
  })
}

test "a narrow channel counts for the part that overlaps, and one that only touches doesn't"
    with scenarios {
  rows = [
    "V,28,4,A,0,0,50,dish-0.6m,7000,20,B,0,0.1,50,dish-0.6m,7000,20",
    "TOUCH,28,4,C,0,-0.1,50,dish-0.6m,7028,20,D,0,-0.05,50,dish-0.6m,,",
    "NARROW,3.5,4,E,0.01,-0.2,50,dish-0.6m,6986.875,10,F,0.01,-0.15,50,dish-0.6m,,",
  ]
  with_example(hop_csv(rows), () => {
    result = run_command("hops.csv patterns")
    expect result.exit_code == 1
    expect result.stdout == """
      V at B, 7000 MHz: degraded by 21.52 dB
        interference -74.0 dBm from 1 transmitter, noise -95.5 dBm
        hop     from    dBm  share    km  tx angle  rx angle
        NARROW  E     -74.0   100%  33.4       1.9       1.9

      Receivers: 1 degraded by more than 1 dB, 3 clear, 0 unknown
      Pairs: 4 judged, 0 not judged

      """
  })
}

test "a transmitter in a receiver's own place arrives in full, across the date line too"
    with scenarios {
  rows = [
    "V,28,4,Taveuni,-16.8,179.95,50,dish-0.6m,7000,20,Reef,-16.8,-179.9,50,dish-0.6m,,",
    "S,28,4,Reef,-16.8,-179.9,50,dish-1.8m,7000,10,Point,-16.7,179.9,80,dish-1.8m,,",
  ]
  with_example(hop_csv(rows), () => {
    result = run_command("hops.csv patterns")
    expect result.exit_code == 1
    expect result.stdout == """
      V at Reef, 7000 MHz: degraded by 105.50 dB
        interference 10.0 dBm from 1 transmitter, noise -95.5 dBm
        hop  from   dBm  share   km  tx angle  rx angle
        S    Reef  10.0   100%  0.0       0.0       0.0

      Receivers: 1 degraded by more than 1 dB, 1 clear, 0 unknown
      Pairs: 2 judged, 0 not judged

      """
  })
}

test "a missing pattern makes the screen incomplete, and the report says where" with scenarios {
  with_region([behind, ahead, no_pattern], () => {
    result = run_command("hops.csv patterns")
    expect result.exit_code == 3
    expect result.stdout == """
      Ahead at D, 7000 MHz: degraded by at least 35.36 dB
        interference -60.1 dBm from 1 transmitter, noise -95.5 dBm
        1 of 2 pairs not judged
        hop     from    dBm  share    km  tx angle  rx angle
        Behind  A     -60.1   100%  33.4       0.1       0.1

      Not fully screened:
        Behind at B, 7000 MHz: 1 of 2 pairs not judged

      Unusable antenna models:
        yagi: "patterns/yagi.pat": no such file or folder

      Receivers: 1 degraded by more than 1 dB, 1 clear, 1 unknown
      Pairs: 4 judged, 2 not judged

      """
  })
}

test "in a spreadsheet's file, tied receivers and contributors go by their hops' names"
    with scenarios {
  spaced = " {new_hop.trim_prefix("NEW,").replace(",", " , ")} "
  lines = [
    "\u{feff}note,{header.trim_prefix("hop,")},hop,note",
    "x,{spaced},NEW,y",
    ",,,",
    "",
    ", {h1.trim_prefix("H1,").replace(",", " , ")} ,H1,\"a, b\"",
    "z,{spaced},ALT,",
  ]
  with_example(lines.join("\r\n"), () => {
    result = run_command("hops.csv patterns --worst 1 --allowed 80 --worst 2 --allowed 20")
    expect result.exit_code == 1
    expect result.stdout == """
      ALT at Church End, 7456 MHz: degraded by 52.45 dB
        interference -43.1 dBm from 2 transmitters, noise -95.5 dBm
        hop  from         dBm  share    km  tx angle  rx angle
        NEW  Westmoor   -43.1    98%  12.9       0.0       0.0
        H1   Millbrook  -60.2     2%   5.7       5.1       1.2

      NEW at Church End, 7456 MHz: degraded by 52.45 dB
        interference -43.1 dBm from 2 transmitters, noise -95.5 dBm
        hop  from         dBm  share    km  tx angle  rx angle
        ALT  Westmoor   -43.1    98%  12.9       0.0       0.0
        H1   Millbrook  -60.2     2%   5.7       5.1       1.2

      H1 at Beacon Hill, 7442 MHz: degraded by 28.76 dB
        interference -66.8 dBm from 2 transmitters, noise -95.5 dBm
        hop  from        dBm  share    km  tx angle  rx angle
        ALT  Westmoor  -69.8    50%  28.3       4.4       1.8
        NEW  Westmoor  -69.8    50%  28.3       4.4       1.8

      Receivers: 3 degraded by more than 20 dB, 1 clear, 0 unknown
      Pairs: 6 judged, 0 not judged

      """
  })
}

test "the order of the ends, and of the rows, doesn't change the report" (
  drawn: List<(GridHop, Bool)>,
) with scenarios {
  var rows = List<Text>(), shuffled = List<Text>()
  for at, (hop, is_swapped) in drawn {
    rows.push(hop.uniform().row("H{at}"))
    shuffled.insert(0, hop.uniform().row("H{at}", is_swapped))
  }

  with_region([], () => {
    write_file("hops.csv", header + "\n" + rows.join("\n"))
    first = run_command("hops.csv patterns --allowed 0")
    if drawn.is_empty() {
      expect first == refusal("hops.csv: the file has no hops")
    } else {
      expect first.exit_code <= 1 and first.stderr == ""
    }

    write_file("hops.csv", header + "\n" + shuffled.join("\n"))
    expect run_command("hops.csv patterns --allowed 0") == first
  })
}
