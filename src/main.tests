// These tests run the real main on a simulated machine.
import system
import tasks
import unix
import server/scenarios { CommandResult, main_host, run_command, write_file }
import ./attributes
import ./configuring { Rules, configure, spoil_config }
import ./fixtures { add_folder, add_run, at, is_whole, listing, on_disk }
import ./pausing { each_pause, operations_per_move }
import ./scenes { apply_with_change, with_runs }

// Neither half of the exchange that levels a and b fits, so a run has to wait on c.
fn set_up_exchange(rules: Rules = Rules {}) {
  on_disk(() => {
    add_run("a", "w", 5)
    add_run("a", "x", 4)
    add_run("b", "y", 3)
    add_run("b", "z", 4)
    add_folder("c", "scratch", 16)
  })

  configure([10, 10, 20], rules)
}

test "plan prints the moves and the loads, and changes nothing" with scenarios {
  with_runs([], () => {
    set_up_exchange()
    changes = main_host().edit_disk(disk => disk.changes_tried)
    stdout = """
      Plan: 3 moves
      1.  y  12.3 kB  b -> c  temporary stop
      2.  x  16.4 kB  a -> b
      3.  y  12.3 kB  c -> a

      volume  allowance             now           after
      a         41.0 kB  36.9 kB  90.0%  32.8 kB  80.0%
      b         41.0 kB  28.7 kB  70.0%  32.8 kB  80.0%
      c         81.9 kB  65.5 kB  80.0%  65.5 kB  80.0%

      """
    expect run_command("plan site.json") == CommandResult { stdout }
    expect main_host().edit_disk(disk => disk.changes_tried) == changes
  })
}

test "plan says what keeps it from the goal" with scenarios {
  with_runs([], () => {
    on_disk(() => {
      add_run("a", "x", 2)
      add_run("a", "y", 2)
      add_run("a", "z", 11)
      add_folder("a", "scratch", 1)
      add_folder("b", "scratch", 11)
    })

    configure([20, 10, 10], Rules { pinned: ["x", "y", "old"], apart: [["x", "y"]] }, retiring: "a")
    stdout = """
      Note: the config names old, but there's no such run
      No moves to make.

      volume        allowance             now           after
      a (retiring)    81.9 kB  65.5 kB  80.0%  65.5 kB  80.0%
      b               41.0 kB  45.1 kB 110.0%  45.1 kB 110.0%
      c               41.0 kB      0 B   0.0%      0 B   0.0%
      Not reached: x shares a with a run that it must stay apart from: it's pinned
      Not reached: x stays on a, which is retiring: it's pinned
      Not reached: y shares a with a run that it must stay apart from: it's pinned
      Not reached: y stays on a, which is retiring: it's pinned
      Not reached: z stays on a, which is retiring: no safe way to move it was found
      Not reached: a is retiring, and holds 4.1 kB that no run's link leads to
      Not reached: b is 4.1 kB above its allowance
      Not reached: the volumes are 110.0 points apart, and the tolerance is 2

      """
    expect run_command("plan site.json") == CommandResult { exit_code: 1, stdout }
  })
}

test "a mistake in the config is named" with scenarios {
  with_runs([], () => {
    (good, bad, message) = each(
      (`"quiet_seconds"`, `"pined": [], "quiet_seconds"`, "pined"),
      (`"quiet_seconds":0`, `"quiet_seconds":-1`, "quiet_seconds"),
      (`"quiet_seconds"`, `"tolerance_percent": 0, "quiet_seconds"`, "tolerance_percent"),
      (`"40960"`, `"lots"`, "must be a size"),
      (`"40960"`, `"0"`, "must be a size"),
      (`"name":"b"`, `"name":"a"`, "two volumes with one name"),
      ("/site/b", "b", "needs an absolute path"),
      ("/site/b", "/site/a/", "is the same folder as"),
    )
    configure([10, 20, 20])
    spoil_config(good, bad)
    result = run_command("plan site.json")
    expect result.exit_code == 2 and result.stderr.contains(message)
  })
}

fn expect_every_run_whole() {
  expect on_disk(
    () => is_whole("w", 5) and is_whole("x", 4) and is_whole("y", 3) and is_whole("z", 4)
  )
}

const exchanged = "a/w a/y b/x b/z c/scratch"

test "apply makes the moves, and has nothing to do the next time" with scenarios {
  with_runs([], () => {
    set_up_exchange()
    stdout = """
      Plan: 3 moves
      1.  y  12.3 kB  b -> c  temporary stop
      2.  x  16.4 kB  a -> b
      3.  y  12.3 kB  c -> a
      Moved: y, b -> c
      Moved: x, a -> b
      Moved: y, c -> a

      volume  allowance             now
      a         41.0 kB  32.8 kB  80.0%
      b         41.0 kB  32.8 kB  80.0%
      c         81.9 kB  65.5 kB  80.0%

      """
    expect run_command("apply site.json") == CommandResult { stdout }
    expect on_disk(listing) == exchanged
    expect_every_run_whole()
    expect run_command("apply site.json").stdout.starts_with("No moves to make.")
  })
}

test "a change of mode holds a run until it's quiet, and reading doesn't" with scenarios {
  with_runs([], () => {
    on_disk(() => {
      add_run("a", "x", 30)
      add_run("a", "y", 20)
    })

    configure([100, 100], Rules { quiet_seconds: 3, grace_seconds: 0 }, retiring: "a")
    _ = tasks.sleep(4s)
    on_disk(() => {
      file_details.chmod(at("a/x/data"), 0o600)
      _ = io.read(at("a/y/data"))
    })

    result = run_command("apply site.json")
    expect result.exit_code == 1 and on_disk(listing) == "a/x b/y"
    expect result.stdout.contains("x stays on a, which is retiring: it was written to recently")

    _ = tasks.sleep(4s)
    expect run_command("apply site.json").exit_code == 0 and on_disk(listing) == "b/x b/y"
  })
}

test "the copy at a temporary stop isn't taken for a delivery, but one that it receives is"
    with scenarios {
  with_runs([], () => {
    set_up_exchange(Rules { quiet_seconds: 600, grace_seconds: 10 })
    _ = tasks.sleep(601s)
    process = scenarios.start_command("apply site.json")
    _ = tasks.sleep(15s)
    if each(false, true) {
      expect process.wait_for_exit(1m) == 0 and on_disk(listing) == exchanged
      return
    }

    on_disk(() => {
      io.save(at("links/y/late"), "")
      long_ago = system.FileTime.from_seconds(0)
      for path in ["c/y/late", "c/y"] { file_details.set_times(at(path), long_ago, long_ago) }
    })

    expect process.wait_for_exit(1m) == 1 and on_disk(listing).ends_with("c/y")
  })
}

test "removing an original doesn't hold back a run that shared a file with it, but a write does"
    with scenarios {
  with_runs([], () => {
    set_up_retirement(Rules { quiet_seconds: 600, grace_seconds: 10 })
    on_disk(() => {
      add_run("a", "y", 4)
      add_run("a", "z", 1)
      file_details.make_hard_link(at("a/x/data"), at("a/z/shared"))
    })

    _ = tasks.sleep(601s)
    process = scenarios.start_command("apply site.json")
    _ = tasks.sleep(15s)
    is_written = each(false, true)
    on_disk(() => {
      expect not has("a/x")
      if not is_written { return }
      io.open_to_write(at("a/z/shared")).write_at(0, "?")
      long_ago = system.FileTime.from_seconds(0)
      file_details.set_times(at("a/z/shared"), long_ago, long_ago)
    })

    expect process.wait_for_exit(1m) == if is_written { 1 } else { 0 }
    expect on_disk(() => has("a/z")) == is_written
  })
}

test "whatever fails, the links stay whole, and a second apply finishes the job" with scenarios {
  set_time_limit(300s)
  with_runs([], () => {
    set_up_exchange()
    _ = simulate(() => run_command("apply site.json"))
    expect_every_run_whole()

    expect run_command("apply site.json").exit_code == 0
    scenarios.power_loss()
    expect_every_run_whole()
    expect on_disk(listing).split(' ').count() == 5
  })
}

test "of two applies at once, one steps back" with scenarios {
  with_runs([], () => {
    set_up_exchange()
    has_flock = each(true, false)
    main_host().edit_disk(disk => disk.has_flock = has_flock)
    results = simulate(only: [], () => tasks.map_index(2, _ => run_command("apply site.json")))
    refused = CommandResult {
      exit_code: 3,
      stderr: "rebalance: another rebalance is at work on these volumes\n",
    }

    expect results.all(result => result.exit_code == 0 or result == refused)
    expect on_disk(listing) == exchanged
    expect_every_run_whole()
  })
}

// Run x has to leave a. It would go to b, and c has room too.
fn set_up_retirement(rules: Rules = Rules {}) {
  on_disk(() => {
    add_run("a", "x", 4)
    add_folder("c", "scratch", 2)
  })

  configure([10, 10, 10], Rules { ..rules, tolerance: 100 }, retiring: "a")
}

// The story of three moves has more faults than a test run tries. This one is short enough.
test "whatever fails in one move, the link stays whole and one copy is left" with scenarios {
  with_runs([], () => {
    set_up_retirement()
    first = simulate(() => run_command("apply site.json"))
    expect on_disk(() => is_whole("x", 4))

    expect run_command("apply site.json").exit_code == 0
    scenarios.power_loss()
    expect on_disk(() => is_whole("x", 4))
    held = on_disk(listing)
    expect held == "b/x c/scratch"
      or (held == "c/scratch c/x" and first.stdout.contains("x can't go to b: its disk filled up"))
  })
}

test "new output or a partner that arrives before the copy sends the run elsewhere" with scenarios {
  with_runs([], () => {
    is_partner = each(false, true)
    set_up_retirement(if is_partner { Rules { apart: [["x", "fresh"]] } } else { Rules {} })
    (result, some((has_begun, has_copied))) = apply_with_change(() => {
      add_folder("b", "fresh", if is_partner { 2 } else { 7 })
      has_data = io.exists(at("b/{site.incoming}/data")) or io.exists(at("b/x"))
      (io.exists(at("b/{site.incoming}")), has_data)
    }) else return

    expect on_disk(() => is_whole("x", 4))
    if has_copied { return }
    expect result.exit_code == 0 and on_disk(listing) == "b/fresh c/scratch c/x"
    reason = if is_partner { "can't take the run" } else { "no longer has room" }
    expect not has_begun
      or result.stdout.contains("Planning again: x can't go to b: the volume {reason}")
  })
}

test "a long copy is given up as soon as its room is gone" with scenarios {
  with_runs([], () => {
    set_up_retirement()
    write_file("/site/a/x/last", "the last file")
    (_, some(is_halfway)) = apply_with_change(() => {
      add_folder("b", "fresh", 7)
      _ = tasks.sleep(1m - 1s)
      io.stat(at("b/{site.incoming}/data"))?.size == 0
    }) else return

    if is_halfway {
      expect on_disk(listing) == "b/fresh c/scratch c/x"
      expect scenarios.count_writes_containing("the last file") == 1
    }
  })
}

test "the link is whole at every moment, and output written at any moment is kept" with scenarios {
  with_runs([], () => {
    set_up_retirement()

    // The second is a model that resolved the link when it began.
    folder = each("links/x", "a/x")
    (result, some(is_written)) = apply_with_change(() => {
      expect is_whole("x", 4)
      if not io.exists(at(folder)) { return false }
      io.save(at("{folder}/late"), "output")
      true
    }) else return

    expect on_disk(() => is_whole("x", 4) and io.exists(at("links/x/late")) == is_written)
    expect (result.exit_code, on_disk(listing)) is (0, "b/x c/scratch") | (1, "a/x c/scratch")
  })
}

test "the link never goes back to an old copy that someone is removing" with scenarios {
  with_runs([], () => {
    set_up_retirement()
    _ = apply_with_change(() => {
      is_switched = io.real_path(at("links/x")) == "/site/b/x"
      if is_switched { io.remove(at("a/x/data")) }
    })

    expect on_disk(() => is_whole("x", 4))
  })
}

test "an operator who points the link back at the old copy loses neither" with scenarios {
  with_runs([], () => {
    set_up_retirement()
    (result, some(is_repointed)) = apply_with_change(() => {
      if io.real_path(at("links/x")) != "/site/b/x" or not io.exists(at("a/x")) { return false }
      io.remove(at("links/x"))
      fixtures.link("/site/a/x", "links/x")
      true
    }) else return

    expect on_disk(() => is_whole("x", 4) catch _ { false })
    expect (result.exit_code, on_disk(listing))
      == if is_repointed { (1, "a/x c/scratch") } else { (0, "b/x c/scratch") }
  })
}

test "a signal at any moment leaves one copy, and nothing to tidy" with scenarios {
  with_runs([], () => {
    set_up_retirement()
    process = scenarios.start_command("apply site.json")
    (exit_code, _) =
      each_pause().interrupt(() => process.wait_for_exit(1m), _ => process.signal(:term))
    expect exit_code is some(0 | 143)
    expect on_disk(listing) is "a/x c/scratch" | "b/x c/scratch"
    expect on_disk(() => is_whole("x", 4))
  })
}

test "a disk that fills up sooner than it said isn't tried again" with scenarios {
  with_runs([], () => {
    set_up_retirement()
    Disk.write_at.answer_next(:failed(:full))
    result = run_command("apply site.json")
    expect result.exit_code == 0 and result.stdout.contains("x can't go to b: its disk filled up")
    expect on_disk(listing) == "c/scratch c/x"
  })
}

test "an attribute that's refused for any reason stops the work, if the disk shows room"
    with scenarios {
  with_runs([], () => {
    set_up_retirement()
    path = each("x", "x/data", "x/out")
    on_disk(() => {
      io.make_folders(at("a/x/out"))
      attributes.set(io.Folder.open_to_edit(at("a")), path, "user.history", "long")
    })

    FileControl.set_attribute.answer_next(:failed(each(:full, :too_large, :unsupported, :denied)))
    result = run_command("apply site.json")
    expect result.exit_code == 3 and result.stderr.contains(`"/site/a/` + path + `"`)
    expect on_disk(listing) == "a/x c/scratch" and on_disk(() => is_whole("x", 4))
  })
}

test "an attribute that finds the disk really full sends the run elsewhere" with scenarios {
  with_runs([], () => {
    set_up_retirement()
    on_disk(() => attributes.set(io.Folder.open_to_edit(at("a")), "x", "user.history", "long"))
    main_host().edit_disk(disk => disk.free_bytes = 4 * fixtures.block)
    FileControl.set_attribute.answer_next(:failed(:full))
    result = run_command("apply site.json")
    expect result.exit_code == 0 and result.stdout.contains("x can't go to b: its disk filled up")
  })
}

test "a run that's open for writing is left, and the others are moved" with scenarios {
  with_runs([], () => {
    set_up_retirement()
    on_disk(() => add_run("a", "y", 2))
    _writer = on_disk(() => io.open_to_write(at("a/x/data")))
    result = run_command("apply site.json")
    expect result.exit_code == 1
    expect result.stdout.contains("x stays on a, which is retiring: it's being written to")
    expect on_disk(listing) == "a/x b/y c/scratch"
  })
}

test "a run isn't moved to a partner whose folder has another name than its link" with scenarios {
  with_runs([], () => {
    set_up_retirement(Rules { apart: [["x", "y"]] })
    on_disk(() => {
      add_folder("b", "y.v2", 1)
      fixtures.link("/site/b/y.v2", "links/y")
    })

    expect run_command("apply site.json").exit_code == 0
    expect on_disk(listing) == "b/y.v2 c/scratch c/x"
  })
}

// The links x and y must stay apart, and lead to these folders.
fn set_up_partners(x: Str, y: Str, rules: Rules = Rules {}) {
  on_disk(() => {
    for (name, folder) in [("x", x), ("y", y)] {
      io.make_folders(at(folder))
      fixtures.link("/site/{folder}", "links/{name}")
    }
  })

  configure([10, 10, 10], Rules { ..rules, tolerance: 100, apart: [["x", "y"]] })
}

test "a run is moved away from a partner whose folder is renamed or nested" with scenarios {
  with_runs([], () => {
    (top, folder) = each(("a/y.v2", "a/y.v2"), ("a/2027", "a/2027/y"))
    set_up_partners("a/x", folder)
    for command in ["plan", "apply"] {
      result = run_command("{command} site.json")
      expect result.exit_code == 0
      expect result.stdout.contains("Plan: 1 move\n1.  x  4.1 kB  a -> b\n")
    }

    expect on_disk(listing) == "{top} b/x"
    expect on_disk(() => io.real_path(at("links/y"))) == "/site/{folder}"
  })
}

test "a pinned run beside a renamed partner is reported" with scenarios {
  with_runs([], () => {
    set_up_partners("a/x", "a/y.v2", Rules { pinned: ["x"] })
    result = run_command(each("plan site.json", "apply site.json"))
    expect result.exit_code == 1 and on_disk(listing) == "a/x a/y.v2"
    expect result.stdout.contains(
      "Not reached: x shares a with a run that it must stay apart from: it's pinned"
    )
  })
}

test "two nested partners are reported if they share a volume" with scenarios {
  with_runs([], () => {
    (y, exit_code) = each(("a/2027/y", 1), ("b/2027/y", 0))
    set_up_partners("a/2027/x", y)
    result = run_command(each("plan site.json", "apply site.json"))
    expect result.exit_code == exit_code and result.stdout.contains("No moves to make.")
    expect result.stdout.contains("Not reached: x shares a with") == (exit_code == 1)
  })
}

test "two names for one run aren't in conflict" with scenarios {
  with_runs([], () => {
    on_disk(() => {
      add_run("a", "x", 2)
      fixtures.link("x", "links/latest")
    })

    configure([10, 10, 10], Rules { tolerance: 100, apart: [["x", "latest"]] })
    expect run_command("apply site.json").exit_code == 0 and on_disk(listing) == "a/x"
  })
}

test "a run that's pinned by a second link's name stays" with scenarios {
  with_runs([], () => {
    set_up_retirement(Rules { pinned: ["latest"] })
    on_disk(() => fixtures.link("x", "links/latest"))
    expect run_command("apply site.json").exit_code == 1
    expect on_disk(listing) == "a/x c/scratch"
  })
}

test "an attribute that's set on the run's top folder at any moment is kept" with scenarios {
  with_runs([], () => {
    set_up_retirement()
    (_, some(_)) = apply_with_change(() => {
      attributes.set(io.Folder.open_to_edit(at("links/x")), "", "user.keep", "forever")
    }) else return

    expect on_disk(() => attributes.list(io.Folder.open_to_read(at("links/x")), "")).size == 1
  })
}

// Run x overfills a. During each of the first two moves, a scratch folder goes, and a new one
// overfills the volume that x is moving to.
fn apply_chased_by_output() -> CommandResult {
  on_disk(() => {
    add_run("a", "x", 4)
    add_folder("a", "scratch", 7)
    add_folder("b", "tables", 1)
    add_folder("c", "tables", 2)
  })

  configure([10, 10, 10], Rules { tolerance: 100, grace_seconds: 10 })
  (result, _) = tasks.all(
    () => run_command("apply site.json"),
    () => {
      for wait in [5s, 10s] {
        _ = tasks.sleep(wait)
        on_disk(() => {
          io.remove_tree(at("a/scratch"))
          add_folder("links/x/..", "fresh", 7)
        })
      }
    },
  )
  result
}

test "new output is planned for, though the runs are back where they began" with scenarios {
  with_runs([], () => {
    result = apply_chased_by_output()
    expect moved_lines(result.stdout) == "Moved: x, a -> b; Moved: x, b -> a; Moved: x, a -> c"
  })
}

test "a name that a model replaces at any moment doesn't stop the work" with scenarios {
  with_runs([], () => {
    set_up_retirement()
    name = each("c/work", "c/scratch/work")
    is_link = each(false, true)
    on_disk(() => if is_link { fixtures.link("/usr", name) } else { io.make_folders(at(name)) })
    (result, some(_)) = apply_with_change(() => {
      io.remove(at(name))
      io.save(at(name), "")
    }) else return

    expect result.exit_code == 0 and result.stderr == ""
  })
}

test "the old copy stays for the grace period after the switch, and then goes" with scenarios {
  with_runs([], () => {
    set_up_retirement(Rules { grace_seconds: 60 })
    process = scenarios.start_command("apply site.json")
    _ = tasks.sleep(59s)
    expect on_disk(() => io.real_path(at("links/x"))) == "/site/b/x"
    expect on_disk(listing) == "a/x b/x c/scratch links/.rebalance-move"
    expect process.wait_for_exit(2s) == 0 and on_disk(listing) == "b/x c/scratch"
  })
}

fn moved_lines(stdout: Str) -> Text {
  stdout.lines().filter(line => line.starts_with("Moved")).join("; ")
}

test "a move that's finished after a signal is reported, and no other begins" with scenarios {
  with_runs([], () => {
    (signal, exit_code) = each((unix.SignalKind.int, 130), (:term, 143), (:hup, 129))
    set_up_retirement(Rules { grace_seconds: each(3, 60) })
    on_disk(() => add_run("a", "y", 2))
    process = scenarios.start_command("apply site.json")
    _ = tasks.sleep(1s)
    process.signal(signal)
    expect process.wait_for_exit(1m) == exit_code
    expect moved_lines(process.stdout()) == "Moved: x, a -> b" and process.stderr() == ""
    expect on_disk(listing) == "a/y b/x c/scratch"
  })
}

// The "Moved" lines that are due for these runs from a, going by the disk alone.
fn lines_due(runs: [Text]) -> Text {
  held = on_disk(listing).split(' ').map(name => copy name)
  var lines = List<Text>()
  for run in runs {
    for volume in ["b", "c"] {
      if held.has("{volume}/{run}") and not held.has("a/{run}") {
        lines.push("Moved: {run}, a -> {volume}")
      }
    }
  }

  lines.join("; ")
}

test "whenever a signal arrives, the moves that were made are reported, and no other"
    with scenarios {
  with_runs([], () => {
    set_up_retirement()
    on_disk(() => add_run("a", "y", 2))
    process = scenarios.start_command("apply site.json")
    (exit_code, at_signal) = each_pause(2 * operations_per_move).interrupt(
      () => process.wait_for_exit(1m),
      _ => {
        process.signal(:term)
        on_disk(listing)
      },
    )

    held = at_signal else return
    expect exit_code == 143 and not process.stderr().contains("standard output")
    expect moved_lines(process.stdout()) == lines_due(["x", "y"])
    has_y_begun = held.contains("c/{site.incoming}") or held.contains("c/y")
    expect has_y_begun or not on_disk(listing).contains("c/y")
  })
}

test "a line that can't be written is mentioned, though the work failed first" with scenarios {
  with_runs([], () => {
    set_up_retirement(Rules { grace_seconds: 3 })
    process = scenarios.start_command("apply site.json")
    _ = tasks.sleep(1s)
    process.close_output()
    Disk.sync.answer_next(:failed(:other))
    expect process.wait_for_exit(1m) == 3 and on_disk(listing) == "b/x c/scratch"
    expect process.stderr().contains("standard output") and process.stderr().lines().size == 2
  })
}

test "whatever fails, a move is reported by the apply that finishes it, if that can print"
    with scenarios {
  with_runs([], () => {
    set_up_retirement()
    first = simulate(() => run_command("apply site.json"))
    is_finished = not lines_due(["x"]).is_empty() and not on_disk(listing).contains("links/")
    is_excused = first.exit_code == 137 or first.stderr.contains("standard output")
    finisher = if is_finished { first } else { run_command("apply site.json") }
    expect moved_lines(finisher.stdout) == lines_due(["x"]) or (is_finished and is_excused)
  })
}

fn lock(folder: Str, shared: Bool = true) -> io.Lock {
  io.Folder.open_to_edit(at(folder)).lock(wait: 1s, shared)
}

// Locks that copy, or keeps a file of it open for writing, from a second after the switch.
fn hold(folder: Str, time: Duration, is_lock: Bool) {
  _ = tasks.sleep(1s)
  if is_lock {
    _lock = on_disk(() => lock(folder))
    _ = tasks.sleep(time)
  } else {
    _file = on_disk(() => io.open_to_write(at("{folder}/data")))
    _ = tasks.sleep(time)
  }
}

test "however long each copy is held, a move is reported just if it's finished" with scenarios {
  with_runs([], () => {
    set_up_retirement(Rules { grace_seconds: 10 })
    (old_time, new_time) = (each(5s, 15s, 25s), each(5s, 15s, 25s))
    is_lock = each(false, true)
    (result, _, _) = tasks.all(
      () => run_command("apply site.json"),
      () => hold("a/x", old_time, is_lock),
      () => hold("b/x", new_time, is_lock),
    )
    expect moved_lines(result.stdout) == lines_due(["x"])
    expect result.stdout.contains("Moved")
      != (result.stdout.contains("Planning again") or result.exit_code == 3)
  })
}

const x_is_locked = "Not reached: x stays on a, which is retiring: a job has locked it"

test "a locked run is left for the next apply, and the others are moved" with scenarios {
  with_runs([], () => {
    set_up_retirement()
    on_disk(() => add_run("a", "y", 2))
    is_shared = each(false, true)
    job = on_disk(() => lock("links/x", is_shared))
    expect run_command("plan site.json").exit_code == 0

    result = run_command("apply site.json")
    expect result.exit_code == 1 and result.stdout.contains(x_is_locked)
    expect on_disk(listing) == "a/x b/y c/scratch" and on_disk(() => is_whole("x", 4))

    _ = take job
    expect run_command("apply site.json").exit_code == 0
    expect on_disk(listing) == "b/x b/y c/scratch"
  })
}

test "a lock on the old copy in the grace period undoes the move, unless both are locked"
    with scenarios {
  with_runs([], () => {
    set_up_retirement(Rules { grace_seconds: 3 })
    process = scenarios.start_command("apply site.json")
    _ = tasks.sleep(1s)
    expect on_disk(() => io.real_path(at("links/x"))) == "/site/b/x"
    _job = on_disk(() => lock("a/x"))

    // A job that writes is still reported by its lock.
    if each(false, true) { write_file("/site/a/x/result", "output") }
    if each(false, true) {
      _second_job = on_disk(() => lock("b/x"))
      expect process.wait_for_exit(1m) == 3 and process.stderr().contains("locked")
      expect on_disk(listing) == "a/x b/x c/scratch"
    } else {
      expect process.wait_for_exit(1m) == 1 and process.stdout().contains(x_is_locked)
      expect on_disk(listing) == "a/x c/scratch"
      expect on_disk(() => io.real_path(at("links/x"))) == "/site/a/x"
    }
  })
}

test "a copy that's locked at any moment while it has the run's name is kept" with scenarios {
  with_runs([], () => {
    set_up_retirement()
    folder = each("a/x", "b/x")
    (result, some(job)) = apply_with_change(() => {
      if not io.exists(at(folder)) { return none }

      // Apply is paused, and may be in the moment when it has the lock itself.
      some(lock(folder) catch io.Error { reason: :busy, .. } { return none })
    }) else return

    if job is none { return }
    expect on_disk(() => io.read(at("{folder}/data"))) == fixtures.contents_of("x", 4)
    expect on_disk(() => is_whole("x", 4))
    if folder == "a/x" {
      expect result.exit_code == 1 and result.stdout.contains(x_is_locked)
      expect on_disk(listing) == "a/x c/scratch"
    } else {
      expect (result.exit_code, on_disk(listing)) is (0, "b/x c/scratch") | (3, "a/x b/x c/scratch")
    }
  })
}

// What may stand at a path of the config once its folder has been renamed.
type Successor = nothing | empty_folder | a_copy

fn replace_folder(name: Str, successor: Successor) {
  io.rename(at(name), at("{name}.old"))
  if successor is :nothing { return }
  io.make_folders(at(name))
  if successor is :empty_folder { return }
  for entry in io.walk(at("{name}.old"), _ => true) {
    (from, to) = ("{name}.old/{entry.name}", "{name}/{entry.name}")
    match entry.stat.kind {
      :folder => io.make_folders(at(to))
      :link => fixtures.link(file_details.link_target(at(from)).utf8_lossy(), to)
      else => io.copy_file(at(from), at(to))
    }
  }
}

fn has(path: Str) -> Bool { io.exists(at(path)) }

fn names_replaced_path(stderr: Str, name: Str) -> Bool {
  stderr.contains("/site/{name}") and stderr.contains("no longer leads")
}

test "whenever a path comes to lead elsewhere, apply stops, and the link stays whole"
    with scenarios {
  with_runs([], () => {
    set_up_retirement(Rules { grace_seconds: 0 })
    (name, successor) = each(
      ("b", Successor.nothing),
      ("b", :empty_folder),
      ("a", :a_copy),
      ("links", :a_copy),
      ("c", :nothing),
    )
    (result, some((had_begun, had_record, had_original))) = apply_with_change(() => {
      stage = (has("links/.rebalance-lock"), has("links/.rebalance-move"), has("a/x"))
      replace_folder(name, successor)
      stage
    }) else return

    if not had_begun { return }

    // Once the original has its hidden name, the last check may have been made.
    is_moved = result.stdout.contains("Moved")
    expect not (had_original and is_moved)
    if is_moved { return }

    expect result.exit_code == 3 and names_replaced_path(result.stderr, name)
    expect on_disk(() => is_whole("x", 4))
    original = if name == "a" { "a.old/x/data" } else { "a/x/data" }
    expect on_disk(() => io.read(at(original))) == fixtures.contents_of("x", 4)
    if name == "b" or not had_record {
      expect on_disk(() => io.real_path(at("links/x"))) == "/site/a/x"
    }

    on_disk(() => {
      io.remove_tree(at(name))
      io.rename(at("{name}.old"), at(name))
    })

    expect run_command("apply site.json").exit_code == 0
    expect on_disk(listing) == "b/x c/scratch" and on_disk(() => is_whole("x", 4))
  })
}

test "a link that leads nowhere is switched back without waiting for the grace period to end"
    with scenarios {
  with_runs([], () => {
    set_up_retirement(Rules { grace_seconds: 600 })
    var process = scenarios.start_command("apply site.json")
    _ = tasks.sleep(5s)

    // After a kill, the grace period is that of the next apply's tidying.
    signal = each<unix.SignalKind?>(none, :term, :kill)
    if signal is some(sent) { process.signal(sent) }
    _ = tasks.sleep(5s)
    if signal == :kill { process = scenarios.start_command("apply site.json") }
    _ = tasks.sleep(5s)

    if signal != :kill and each(false, true) { write_file("/site/a/x/late", "output") }
    on_disk(() => replace_folder("b", :nothing))
    expect process.wait_for_exit(2s) == if signal == :term { 143 } else { 3 }
    expect names_replaced_path(process.stderr(), "b")
    expect on_disk(() => io.real_path(at("links/x")) == "/site/a/x" and is_whole("x", 4))
  })
}

test "a link that leads nowhere isn't switched back to an original that has lost a file"
    with scenarios {
  with_runs([], () => {
    set_up_retirement(Rules { grace_seconds: 10 })
    process = scenarios.start_command("apply site.json")
    _ = tasks.sleep(5s)
    on_disk(() => {
      io.remove(at("a/x/data"))
      replace_folder("b", :nothing)
    })

    expect process.wait_for_exit(1m) == 3 and names_replaced_path(process.stderr(), "b")
    on_disk(() => io.rename(at("b.old"), at("b")))
    expect run_command("apply site.json").exit_code == 3 and on_disk(() => is_whole("x", 4))
  })
}

test "an original is kept if another folder has taken the new copy's place" with scenarios {
  with_runs([], () => {
    set_up_retirement(Rules { grace_seconds: 10 })
    var process = scenarios.start_command("apply site.json")
    _ = tasks.sleep(5s)
    (is_killed, blocks) = (each(false, true), each(1, 4))
    on_disk(() => {
      io.rename(at("b/x"), at("b/x.old"))
      add_folder("b", "x", blocks)
    })

    if is_killed {
      process.signal(:kill)
      _ = process.wait_for_exit(1s)
      process = scenarios.start_command("apply site.json")
    }

    expect process.wait_for_exit(1m) == 3 and not process.stdout().contains("Moved")
    expect on_disk(() => io.read(at("a/x/data"))) == fixtures.contents_of("x", 4)
  })
}
