// These tests run the real main on a simulated machine.
import sim
import tasks
import server/scenarios { CommandResult, main_host, run_command, write_file }
import ./fixtures { add_folder, add_run, block, is_whole, listing, make_site }

fn with_site(scene: fn()) {
  scenarios.run(main, autostart: false, () => {
    on_disk(make_site)
    scene()
  })
}

fn on_disk<R>(work: fn() -> R fails io.Error) -> R {
  main_host().run_function(() => work() catch e { panic("the test couldn't use the disk: {e}") })
}

// The volumes hold that many blocks each. `more` has any other fields of the config.
fn configure(blocks: [Int], more: Str = "", retiring: Str = "") {
  var volumes = List<Text>()
  for id, name in fixtures.volume_names {
    volumes.push(
      `{"name": "`
        + name
        + `", "path": "/site/`
        + name
        + `", "capacity": "`
        + "{blocks[id] * block}"
        + `", "retiring": `
        + "{name == retiring}\}"
    )
  }

  write_file(
    "site.json",
    `{"links": "/site/links", "quiet_seconds": 0, "volumes": [` + volumes.join(", ") + "]{more}\}",
  )
}

// Neither half of the exchange that levels a and b fits, so a run has to wait on c.
fn set_up_exchange() {
  on_disk(() => {
    add_run("a", "w", 5)
    add_run("a", "x", 4)
    add_run("b", "y", 3)
    add_run("b", "z", 4)
    add_folder("c", "scratch", 16)
  })

  configure([10, 10, 20])
}

test "plan prints the moves and the loads, and changes nothing" with scenarios {
  with_site(() => {
    set_up_exchange()
    changes = main_host().edit_disk(disk => disk.changes_tried)
    stdout = """
      Plan: 3 moves
      1.  y  12.3 kB  b -> c  temporary stop
      2.  x  16.4 kB  a -> b
      3.  y  12.3 kB  c -> a

      volume  allowance             now           after
      a         41.0 kB  36.9 kB  90.0%  32.8 kB  80.0%
      b         41.0 kB  28.7 kB  70.0%  32.8 kB  80.0%
      c         81.9 kB  65.5 kB  80.0%  65.5 kB  80.0%

      """
    expect run_command("plan site.json") == CommandResult { stdout }
    expect main_host().edit_disk(disk => disk.changes_tried) == changes
  })
}

test "plan says what keeps it from the goal" with scenarios {
  with_site(() => {
    on_disk(() => {
      add_run("a", "x", 2)
      add_run("a", "y", 2)
      add_run("a", "z", 11)
      add_folder("a", "scratch", 1)
      add_folder("b", "scratch", 11)
    })

    configure([20, 10, 10], `, "pinned": ["x", "y", "old"], "apart": [["x", "y"]]`, retiring: "a")
    stdout = """
      Note: the config names old, but there's no such run
      No moves to make.

      volume        allowance             now           after
      a (retiring)    81.9 kB  65.5 kB  80.0%  65.5 kB  80.0%
      b               41.0 kB  45.1 kB 110.0%  45.1 kB 110.0%
      c               41.0 kB      0 B   0.0%      0 B   0.0%
      Not reached: x shares a with a run that it must stay apart from: it's pinned
      Not reached: x stays on a, which is retiring: it's pinned
      Not reached: y shares a with a run that it must stay apart from: it's pinned
      Not reached: y stays on a, which is retiring: it's pinned
      Not reached: z stays on a, which is retiring: no safe way to move it was found
      Not reached: a is retiring, and holds 4.1 kB that no run's link leads to
      Not reached: b is 4.1 kB above its allowance
      Not reached: the volumes are 110.0 points apart, and the tolerance is 2

      """
    expect run_command("plan site.json") == CommandResult { exit_code: 1, stdout }
  })
}

test "a mistake in the config is named" with scenarios {
  with_site(() => {
    (good, bad, message) = each(
      (`"quiet_seconds"`, `"pined": [], "quiet_seconds"`, "pined"),
      (`"quiet_seconds": 0`, `"quiet_seconds": -1`, "quiet_seconds"),
      (`"quiet_seconds"`, `"tolerance_percent": 0, "quiet_seconds"`, "tolerance_percent"),
      (`"40960"`, `"lots"`, "must be a size"),
      (`"40960"`, `"0"`, "must be a size"),
      (`"name": "b"`, `"name": "a"`, "two volumes with one name"),
      ("/site/b", "b", "needs an absolute path"),
      ("/site/b", "/site/a/", "is the same folder as"),
    )
    configure([10, 20, 20])
    write_file(
      "site.json",
      (scenarios.read_file("site.json") else panic("it was written")).replace(good, bad),
    )
    result = run_command("plan site.json")
    expect result.exit_code == 2 and result.stderr.contains(message)
  })
}

fn expect_every_run_whole() {
  expect on_disk(
    () => is_whole("w", 5) and is_whole("x", 4) and is_whole("y", 3) and is_whole("z", 4)
  )
}

const exchanged = "a/w a/y b/x b/z c/scratch"

test "apply makes the moves, and has nothing to do the next time" with scenarios {
  with_site(() => {
    set_up_exchange()
    stdout = """
      Plan: 3 moves
      1.  y  12.3 kB  b -> c  temporary stop
      2.  x  16.4 kB  a -> b
      3.  y  12.3 kB  c -> a
      Moved: y, b -> c
      Moved: x, a -> b
      Moved: y, c -> a

      volume  allowance             now
      a         41.0 kB  32.8 kB  80.0%
      b         41.0 kB  32.8 kB  80.0%
      c         81.9 kB  65.5 kB  80.0%

      """
    expect run_command("apply site.json") == CommandResult { stdout }
    expect on_disk(listing) == exchanged
    expect_every_run_whole()
    expect run_command("apply site.json").stdout.starts_with("No moves to make.")
  })
}

test "whatever fails, the links stay whole, and a second apply finishes the job" with scenarios {
  set_time_limit(300s)
  with_site(() => {
    set_up_exchange()
    _ = simulate(() => run_command("apply site.json"))
    expect_every_run_whole()

    expect run_command("apply site.json").exit_code == 0
    scenarios.power_loss()
    expect_every_run_whole()
    expect on_disk(listing).split(' ').count() == 5
  })
}

test "of two applies at once, one steps back" with scenarios {
  with_site(() => {
    set_up_exchange()
    results = simulate(only: [], () => tasks.map_index(2, _ => run_command("apply site.json")))
    refused = CommandResult {
      exit_code: 3,
      stderr: "rebalance: another rebalance is at work on these volumes\n",
    }

    expect results.all(result => result.exit_code == 0 or result == refused)
    expect on_disk(listing) == exchanged
    expect_every_run_whole()
  })
}
