// The real main on a simulated machine, from start to finish and through failures.
// Its other tests are beside the modules that they are about, and in signals.tests.
import tasks
import server/scenarios { CommandResult, main_host, run_command }
import ./configuring { Rules, configure }
import ./fixtures { add_folder, add_run, is_whole, listing, on_disk }
import ./scenes { exchanged, lines_due, moved_lines, set_up_exchange, set_up_retirement, with_runs }

fn expect_every_run_whole() {
  expect on_disk(
    () => is_whole("w", 5) and is_whole("x", 4) and is_whole("y", 3) and is_whole("z", 4)
  )
}

test "plan prints the moves and the loads, and changes nothing" with scenarios {
  with_runs([], () => {
    set_up_exchange()
    changes = main_host().edit_disk(disk => disk.changes_tried)
    stdout = """
      Plan: 3 moves
      1.  y  12.3 kB  b -> c  temporary stop
      2.  x  16.4 kB  a -> b
      3.  y  12.3 kB  c -> a

      volume  allowance             now           after
      a         41.0 kB  36.9 kB  90.0%  32.8 kB  80.0%
      b         41.0 kB  28.7 kB  70.0%  32.8 kB  80.0%
      c         81.9 kB  65.5 kB  80.0%  65.5 kB  80.0%

      """
    expect run_command("plan site.json") == CommandResult { stdout }
    expect main_host().edit_disk(disk => disk.changes_tried) == changes
  })
}

test "plan says what keeps it from the goal" with scenarios {
  with_runs([], () => {
    on_disk(() => {
      add_run("a", "x", 2)
      add_run("a", "y", 2)
      add_run("a", "z", 11)
      add_folder("a", "scratch", 1)
      add_folder("b", "scratch", 11)
    })

    configure([20, 10, 10], Rules { pinned: ["x", "y", "old"], apart: [["x", "y"]] }, retiring: "a")
    stdout = """
      Note: the config names old, but there's no such run
      No moves to make.

      volume        allowance             now           after
      a (retiring)    81.9 kB  65.5 kB  80.0%  65.5 kB  80.0%
      b               41.0 kB  45.1 kB 110.0%  45.1 kB 110.0%
      c               41.0 kB      0 B   0.0%      0 B   0.0%
      Not reached: x shares a with a run that it must stay apart from: it's pinned
      Not reached: x stays on a, which is retiring: it's pinned
      Not reached: y shares a with a run that it must stay apart from: it's pinned
      Not reached: y stays on a, which is retiring: it's pinned
      Not reached: z stays on a, which is retiring: no safe way to move it was found
      Not reached: a is retiring, and holds 4.1 kB that no run's link leads to
      Not reached: b is 4.1 kB above its allowance
      Not reached: the volumes are 110.0 points apart, and the tolerance is 2

      """
    expect run_command("plan site.json") == CommandResult { exit_code: 1, stdout }
  })
}

test "apply makes the moves, and has nothing to do the next time" with scenarios {
  with_runs([], () => {
    set_up_exchange()
    stdout = """
      Plan: 3 moves
      1.  y  12.3 kB  b -> c  temporary stop
      2.  x  16.4 kB  a -> b
      3.  y  12.3 kB  c -> a
      Moved: y, b -> c
      Moved: x, a -> b
      Moved: y, c -> a

      volume  allowance             now
      a         41.0 kB  32.8 kB  80.0%
      b         41.0 kB  32.8 kB  80.0%
      c         81.9 kB  65.5 kB  80.0%

      """
    expect run_command("apply site.json") == CommandResult { stdout }
    expect on_disk(listing) == exchanged
    expect_every_run_whole()
    expect run_command("apply site.json").stdout.starts_with("No moves to make.")
  })
}

test "of two applies at once, one steps back" with scenarios {
  with_runs([], () => {
    set_up_exchange()
    has_flock = each(true, false)
    main_host().edit_disk(disk => disk.has_flock = has_flock)
    results = simulate(only: [], () => tasks.map_index(2, _ => run_command("apply site.json")))
    refused = CommandResult {
      exit_code: 3,
      stderr: "rebalance: another rebalance is at work on these volumes\n",
    }

    expect results.all(result => result.exit_code == 0 or result == refused)
    expect on_disk(listing) == exchanged
    expect_every_run_whole()
  })
}

test "whatever fails, the links stay whole, and a second apply finishes the job" with scenarios {
  set_time_limit(300s)
  with_runs([], () => {
    set_up_exchange()
    _ = simulate(() => run_command("apply site.json"))
    expect_every_run_whole()

    expect run_command("apply site.json").exit_code == 0
    scenarios.power_loss()
    expect_every_run_whole()
    expect on_disk(listing).split(' ').count() == 5
  })
}

// The story of three moves has more faults than a test run tries. This one is short enough.
test "whatever fails in one move, the link stays whole and one copy is left" with scenarios {
  with_runs([], () => {
    set_up_retirement()
    first = simulate(() => run_command("apply site.json"))
    expect on_disk(() => is_whole("x", 4))

    expect run_command("apply site.json").exit_code == 0
    scenarios.power_loss()
    expect on_disk(() => is_whole("x", 4))
    held = on_disk(listing)
    expect held == "b/x c/scratch"
      or (held == "c/scratch c/x" and first.stdout.contains("x can't go to b: its disk filled up"))
  })
}

test "whatever fails, a move is reported by the apply that finishes it, if that can print"
    with scenarios {
  with_runs([], () => {
    set_up_retirement()
    first = simulate(() => run_command("apply site.json"))
    is_finished = not lines_due(["x"]).is_empty() and not on_disk(listing).contains("links/")
    is_excused = first.exit_code == 137 or first.stderr.contains("standard output")
    finisher = if is_finished { first } else { run_command("apply site.json") }
    expect moved_lines(finisher.stdout) == lines_due(["x"]) or (is_finished and is_excused)
  })
}

test "a line that can't be written is mentioned, though the work failed first" with scenarios {
  with_runs([], () => {
    set_up_retirement(Rules { grace_seconds: 3 })
    process = scenarios.start_command("apply site.json")
    _ = tasks.sleep(1s)
    process.close_output()
    Disk.sync.answer_next(:failed(:other))
    expect process.wait_for_exit(1m) == 3 and on_disk(listing) == "b/x c/scratch"
    expect process.stderr().contains("standard output") and process.stderr().lines().size == 2
  })
}
