// These tests run the real main, with the real Python module, on a simulated machine.
import server/scenarios { CommandResult, run_command, start_command, write_file }
import ./samples { dish, hop_csv, horn }

// The first two are on one line and point the same way, so Behind's transmitter reaches Ahead's
// receiver almost on both axes: 20 dBm, plus 60 dBi, less 139.82 dB for 33.4 km. The Earth's curve
// puts each end 0.1 degrees off, which takes away another 0.32 dB.
const ahead = "Ahead,28,4,C,0,0.2,50,dish,7000,20,D,0,0.3,50,dish,,"
const behind = "Behind,28,4,A,0,0,50,horn,7000,20,B,0,0.1,50,horn,,"
const no_pattern = "Odd,28,4,E,1,0,50,yagi,7000,20,F,1,0.1,50,dish,,"

fn with_region(rows: [Str], scene: fn()) {
  files: List<(Str, [u8])> = [("patterns/dish.pat", dish.bytes), ("patterns/horn.pat", horn.bytes)]
  scenarios.run(main, autostart: false, files: files, () => {
    write_file("hops.csv", hop_csv(rows))
    scene()
  })
}

test "a degraded receiver is reported with its contributors" with scenarios {
  with_region([behind, ahead], () => {
    stdout = """
      Ahead at D, 7000 MHz: degraded by 35.36 dB
        interference -60.1 dBm from 1 transmitter, noise -95.5 dBm
        hop     from    dBm  share    km  tx angle  rx angle
        Behind  A     -60.1   100%  33.4       0.1       0.1

      Receivers: 1 degraded by more than 1 dB, 1 clear, 0 unknown
      Pairs: 2 judged, 0 not judged

      """
    expect run_command("hops.csv patterns") == CommandResult { exit_code: 1, stdout }
  })
}

test "the planner chooses how much degradation is allowed" with scenarios {
  with_region([behind, ahead], () => {
    expect run_command("hops.csv patterns --allowed 40") == CommandResult {
      stdout: "Receivers: 0 degraded by more than 40 dB, 2 clear, 0 unknown\nPairs: 2 judged, 0 not judged\n",
    }
  })
}

test "a missing pattern makes the screen incomplete, and the report says where" with scenarios {
  with_region([behind, ahead, no_pattern], () => {
    result = run_command("hops.csv patterns")
    expect result.exit_code == 3
    expect result.stdout == """
      Ahead at D, 7000 MHz: degraded by at least 35.36 dB
        interference -60.1 dBm from 1 transmitter, noise -95.5 dBm
        1 of 2 pairs not judged
        hop     from    dBm  share    km  tx angle  rx angle
        Behind  A     -60.1   100%  33.4       0.1       0.1

      Not fully screened:
        Behind at B, 7000 MHz: 1 of 2 pairs not judged

      Unusable antenna models:
        yagi: "patterns/yagi.pat": no such file or folder

      Receivers: 1 degraded by more than 1 dB, 1 clear, 1 unknown
      Pairs: 4 judged, 2 not judged

      """
  })
}

test "bad input is refused before anything is screened" with scenarios {
  with_region([ahead, ahead], () => {
    expect run_command("hops.csv patterns")
      == refusal("hops.csv: line 3: an earlier hop has the same name")
    expect run_command("x patterns") == refusal(`"x": no such file or folder`)
    write_file("hops.csv", hop_csv([ahead]))
    expect run_command("hops.csv x") == refusal(`"x": no such file or folder`)
    expect run_command("hops.csv patterns --allowed {each("-1", "nan", "inf")}").exit_code == 2
    expect run_command("hops.csv patterns --worst 0").exit_code == 2
  })
}

fn refusal(message: Str) -> CommandResult {
  CommandResult { exit_code: 2, stderr: "hop-screen: {message}\n" }
}

test "a report that can't be written isn't taken for a result" with scenarios {
  with_region([ahead], () => {
    process = start_command("hops.csv patterns")
    process.close_output()
    expect process.wait_for_exit(1m) == 4
  })
}

// The ends are on a small grid and a few channels, so that shared sites and ties are common.
type Step = Int where 0 <= it <= 3
type GridEnd { north: Step, east: Step, is_dish: Bool, channel: Step }
type GridHop { a: GridEnd, b: GridEnd, is_swapped: Bool }

fn GridEnd.cells(self, site: Str, height_m: Int) -> Text {
  model = if @is_dish { "dish" } else { "horn" }
  "{site},50.{@north},8.{@east},{height_m},{model},{7000 + 14 * @channel},20"
}

test "the order of the ends, and of the rows, doesn't change the report" (grid: List<GridHop>)
    with scenarios {
  var rows = List<Text>(), shuffled = List<Text>()
  for at, hop in grid {
    (a, b) = (hop.a.cells("Low", 50), hop.b.cells("High", 80))
    rows.push("H{at},28,4,{a},{b}")
    shuffled.insert(0, if hop.is_swapped { "H{at},28,4,{b},{a}" } else { "H{at},28,4,{a},{b}" })
  }

  with_region([], () => {
    write_file("hops.csv", samples.header + "\n" + rows.join("\n"))
    first = run_command("hops.csv patterns --allowed 0")
    expect first.exit_code <= 1 and first.stderr == ""
    write_file("hops.csv", samples.header + "\n" + shuffled.join("\n"))
    expect run_command("hops.csv patterns --allowed 0") == first
  })
}
