// Helpers for tests that run the real main on a simulated machine.
import io
import server/scenarios { CommandResult, run_command }
import ./configuring { Rules, configure }
import ./fixtures { add_folder, add_run, listing, on_disk }
import ./main as program
import ./pausing { each_pause }

// Each run has a volume, a name and a size in blocks.
pub fn with_runs(runs: [(Str, Str, Int)], scene: fn()) {
  scenarios.run(program.main, autostart: false, () => {
    on_disk(() => {
      fixtures.make_site()
      for (volume, name, blocks) in runs { add_run(volume, name, blocks) }
    })

    scene()
  })
}

// Neither half of the exchange that levels a and b fits, so a run has to wait on c.
pub fn set_up_exchange(rules: Rules = Rules {}) {
  on_disk(() => {
    add_run("a", "w", 5)
    add_run("a", "x", 4)
    add_run("b", "y", 3)
    add_run("b", "z", 4)
    add_folder("c", "scratch", 16)
  })

  configure([10, 10, 20], rules)
}

// What the volumes hold after that exchange.
pub const exchanged = "a/w a/y b/x b/z c/scratch"

// Run x has to leave a. It would go to b, and c has room too.
pub fn set_up_retirement(rules: Rules = Rules {}) {
  on_disk(() => {
    add_run("a", "x", 4)
    add_folder("c", "scratch", 2)
  })

  configure([10, 10, 10], Rules { ..rules, tolerance: 100 }, retiring: "a")
}

// Runs apply, and makes `change` just before each of its file operations in turn. Returns its
// result and the change's, which is none if it had ended by then.
pub fn apply_with_change<R: Owned>(
  change: concurrent fn() -> R fails io.Error,
) -> (CommandResult, R?) {
  each_pause().interrupt(() => run_command("apply site.json"), _ => on_disk(change))
}

// What follows that label on each line that has it.
pub fn labeled(result: CommandResult, label: Str) -> Text {
  result.stdout.lines().filter_map(line => copy line.strip_prefix("{label}: ")).join("; ")
}

pub fn not_reached(result: CommandResult) -> Text { labeled(result, "Not reached") }

pub fn moved_lines(stdout: Str) -> Text {
  stdout.lines().filter(line => line.starts_with("Moved")).join("; ")
}

// The "Moved" lines that are due for these runs from a, going by the disk alone.
pub fn lines_due(runs: [Text]) -> Text {
  held = on_disk(listing).split(' ').map(name => copy name)
  var lines = List<Text>()
  for run in runs {
    for volume in ["b", "c"] {
      if held.has("{volume}/{run}") and not held.has("a/{run}") {
        lines.push("Moved: {run}, a -> {volume}")
      }
    }
  }

  lines.join("; ")
}
