// Helpers for tests that run the real main on a simulated machine.
import server/scenarios { CommandResult }
import ./fixtures { add_run, on_disk }
import ./main as program

// Each run has a volume, a name and a size in blocks.
pub fn with_runs(runs: [(Str, Str, Int)], scene: fn()) {
  scenarios.run(program.main, autostart: false, () => {
    on_disk(() => {
      fixtures.make_site()
      for (volume, name, blocks) in runs { add_run(volume, name, blocks) }
    })

    scene()
  })
}

// What follows that label on each line that has it.
pub fn labeled(result: CommandResult, label: Str) -> Text {
  result.stdout.lines().filter_map(line => copy line.strip_prefix("{label}: ")).join("; ")
}

pub fn not_reached(result: CommandResult) -> Text { labeled(result, "Not reached") }
