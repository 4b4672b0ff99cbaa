// The tests in end_to_end/ use these helpers to run the real main, with the real Python module, on
// a simulated machine.
import server/scenarios { CommandResult, run_command, write_file }
import ./samples { dish, hop_csv, horn, large_dish, small_dish }

// Runs the scene with these hops, and patterns for the dish and the horn.
pub fn with_region(rows: [Str], scene: fn()) {
  files: List<(Str, [u8])> = [("patterns/dish.pat", dish.bytes), ("patterns/horn.pat", horn.bytes)]
  scenarios.run(main, autostart: false, files: files, () => {
    write_file("hops.csv", hop_csv(rows))
    scene()
  })
}

// Runs the scene with this hops file, and the example's patterns.
pub fn with_example(hops_file: Str, scene: fn()) {
  files: List<(Str, [u8])> = [
    ("hops.csv", hops_file.bytes),
    ("patterns/dish-0.6m.pat", small_dish.bytes),
    ("patterns/dish-1.8m.pat", large_dish.bytes),
  ]
  scenarios.run(main, autostart: false, files: files, scene)
}

pub fn judge(proposal_file: Str, options: Str = "") -> CommandResult {
  write_file("proposal.csv", proposal_file)
  run_command("hops.csv patterns --proposal proposal.csv {options}")
}

pub fn refusal(message: Str) -> CommandResult {
  CommandResult { exit_code: 2, stderr: "hop-screen: {message}\n" }
}
