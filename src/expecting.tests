// The real main with expected runs, on a simulated machine. Sizes are in blocks.
import io
import json
import sim
import tasks
import server/scenarios { CommandResult, run_command }
import ./fixtures { add_folder, add_run, at, block, configure, listing, on_disk }
import ./main as program

fn with_runs(runs: [(Str, Str, Int)], scene: fn()) {
  scenarios.run(program.main, autostart: false, () => {
    on_disk(() => {
      fixtures.make_site()
      for (volume, name, blocks) in runs { add_run(volume, name, blocks) }
    })

    scene()
  })
}

fn entry(run: Str = "n", volume: Str = "a", bytes: Int = 8 * block, more: Str = "") -> Text {
  `{"run": ` + json.quote(run) + `, "volume": "` + volume + `", "size": "` + "{bytes}\"{more}\}"
}

// The volumes a and b hold 20 blocks each, and c is too small for any run.
fn configure_with(entries: Str, more: Str = "", retiring: Str = "") {
  configure(
    [20, 20, 1],
    `, "tolerance_percent": 100, "expected": [` + entries + "]" + more,
    retiring,
  )
}

fn not_reached(result: CommandResult) -> Text {
  result.stdout.lines().filter_map(line => copy line.strip_prefix("Not reached: ")).join("; ")
}

const x_is_pinned = `, "pinned": ["x"]`

test "a mistake in an entry is named" with scenarios {
  with_runs([], () => {
    (entries, message) = each(
      (entry(bytes: 0), "must be a size"),
      (entry(volume: "d"), "unknown volume"),
      (entry(volume: "c"), "retiring volume"),
      (entry() + ", " + entry(volume: "b"), "expected twice"),
      (entry() + ", " + entry("m", bytes: 1 << 60), "more than 1 EiB"),
      (entry(each("", " ", ".", "..", "n/", "a/n", "n\0", ".rebalance-n")), "isn't a name"),
    )
    configure_with(entries, retiring: "c")
    result = run_command(each("plan site.json", "apply site.json"))
    expect result.exit_code == 2 and result.stderr.contains(message)
  })
}

test "room is made for an expected run, and nothing is created for it" with scenarios {
  with_runs([("a", "x", 10), ("a", "y", 6)], () => {
    configure_with(entry(), x_is_pinned)
    stdout = """
      Plan: 1 move
      1.  y  24.6 kB  a -> b

      volume  allowance     kept             now           after
      a         81.9 kB  32.8 kB  65.5 kB  80.0%  41.0 kB  50.0%
      b         81.9 kB      0 B      0 B   0.0%  24.6 kB  30.0%
      c          4.1 kB      0 B      0 B   0.0%      0 B   0.0%

      """
    expect run_command("plan site.json") == CommandResult { stdout }
    applied = run_command("apply site.json")
    expect applied.exit_code == 0 and applied.stdout.contains("allowance     kept")
    expect on_disk(listing) == "a/x b/y" and not on_disk(() => io.list_names(at("links"))).has("n")
  })
}

test "entries add up, and the runs that lack room are named" with scenarios {
  with_runs([("a", "x", 10), ("a", "done", 3), ("a", "y", 2), ("b", "w", 8)], () => {
    entries = [entry(), entry("done", bytes: block), entry("m", bytes: 4 * block), entry("k", "b")]
    configure_with(entries.join(", "), `, "pinned": ["x", "done"]`)
    result = run_command(each("plan site.json", "apply site.json"))
    expect result.exit_code == 1 and result.stdout.contains("1.  y  8.2 kB  a -> b")
    expect not_reached(result)
      == "a lacks room for n, m: 20.5 kB more has to be freed; "
        + "the volumes are 125.0 points apart, and the tolerance is 100"
  })
}

test "expected output at any moment of a move is no reason to give it up" with scenarios {
  with_runs([("a", "x", 4), ("b", "z", 6)], () => {
    configure_with(entry(), x_is_pinned, retiring: "b")
    (folder, operation) = (each("n", "other"), each(1..=500))
    (result, was_copying) = sim.pause_at_file_operation(
      operation,
      1m,
      () => run_command("apply site.json"),
      _ => on_disk(() => {
        add_folder("a", folder, 7)
        _ = tasks.sleep(2s)
        io.stat(at("a/.rebalance-incoming/data"))?.size == 0
      }),
    )
    if operation == 500 { expect was_copying is none }

    if folder == "n" {
      expect result.exit_code == 0 and not result.stdout.contains("Planning again")
    } else if was_copying == true {
      expect result.stdout.contains(
        "Planning again: z can't go to a: the volume no longer has room"
      )
      expect result.exit_code == 1 and on_disk(listing) == "a/other a/x b/z"
    }
  })
}
