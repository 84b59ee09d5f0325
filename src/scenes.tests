// Helpers for tests that run the real main on a simulated machine.
import io
import server/scenarios { CommandResult, run_command }
import ./fixtures { add_run, on_disk }
import ./main as program
import ./pausing { each_pause }

// Each run has a volume, a name and a size in blocks.
pub fn with_runs(runs: [(Str, Str, Int)], scene: fn()) {
  scenarios.run(program.main, autostart: false, () => {
    on_disk(() => {
      fixtures.make_site()
      for (volume, name, blocks) in runs { add_run(volume, name, blocks) }
    })

    scene()
  })
}

// Runs apply, and makes `change` just before each of its file operations in turn. Returns its
// result and the change's, which is none if it had ended by then.
pub fn apply_with_change<R: Owned>(
  change: concurrent fn() -> R fails io.Error,
) -> (CommandResult, R?) {
  each_pause().interrupt(() => run_command("apply site.json"), _ => on_disk(change))
}

// What follows that label on each line that has it.
pub fn labeled(result: CommandResult, label: Str) -> Text {
  result.stdout.lines().filter_map(line => copy line.strip_prefix("{label}: ")).join("; ")
}

pub fn not_reached(result: CommandResult) -> Text { labeled(result, "Not reached") }
