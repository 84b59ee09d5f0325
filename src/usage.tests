// The real main on a simulated machine, with runs that jobs lock or write to.
import tasks
import server/scenarios { run_command, write_file }
import ./configuring { Rules }
import ./fixtures { add_run, at, is_whole, listing, on_disk }
import ./scenes { apply_with_change, lines_due, moved_lines, set_up_retirement, with_runs }

const x_is_locked = "Not reached: x stays on a, which is retiring: a job has locked it"

fn lock(folder: Str, shared: Bool = true) -> io.Lock {
  io.Folder.open_to_edit(at(folder)).lock(wait: 1s, shared)
}

// Locks that copy, or keeps a file of it open for writing, from a second after the switch.
fn hold(folder: Str, time: Duration, is_lock: Bool) {
  _ = tasks.sleep(1s)
  if is_lock {
    _lock = on_disk(() => lock(folder))
    _ = tasks.sleep(time)
  } else {
    _file = on_disk(() => io.open_to_write(at("{folder}/data")))
    _ = tasks.sleep(time)
  }
}

test "a run that's open for writing is left, and the others are moved" with scenarios {
  with_runs([], () => {
    set_up_retirement()
    on_disk(() => add_run("a", "y", 2))
    _writer = on_disk(() => io.open_to_write(at("a/x/data")))
    result = run_command("apply site.json")
    expect result.exit_code == 1
    expect result.stdout.contains("x stays on a, which is retiring: it's being written to")
    expect on_disk(listing) == "a/x b/y c/scratch"
  })
}

test "a locked run is left for the next apply, and the others are moved" with scenarios {
  with_runs([], () => {
    set_up_retirement()
    on_disk(() => add_run("a", "y", 2))
    is_shared = each(false, true)
    job = on_disk(() => lock("links/x", is_shared))
    expect run_command("plan site.json").exit_code == 0

    result = run_command("apply site.json")
    expect result.exit_code == 1 and result.stdout.contains(x_is_locked)
    expect on_disk(listing) == "a/x b/y c/scratch" and on_disk(() => is_whole("x", 4))

    _ = take job
    expect run_command("apply site.json").exit_code == 0
    expect on_disk(listing) == "b/x b/y c/scratch"
  })
}

test "a lock on the old copy in the grace period undoes the move, unless both are locked"
    with scenarios {
  with_runs([], () => {
    set_up_retirement(Rules { grace_seconds: 3 })
    process = scenarios.start_command("apply site.json")
    _ = tasks.sleep(1s)
    expect on_disk(() => io.real_path(at("links/x"))) == "/site/b/x"
    _job = on_disk(() => lock("a/x"))

    // A job that writes is still reported by its lock.
    if each(false, true) { write_file("/site/a/x/result", "output") }
    if each(false, true) {
      _second_job = on_disk(() => lock("b/x"))
      expect process.wait_for_exit(1m) == 3 and process.stderr().contains("locked")
      expect on_disk(listing) == "a/x b/x c/scratch"
    } else {
      expect process.wait_for_exit(1m) == 1 and process.stdout().contains(x_is_locked)
      expect on_disk(listing) == "a/x c/scratch"
      expect on_disk(() => io.real_path(at("links/x"))) == "/site/a/x"
    }
  })
}

test "a copy that's locked at any moment while it has the run's name is kept" with scenarios {
  with_runs([], () => {
    set_up_retirement()
    folder = each("a/x", "b/x")
    (result, some(job)) = apply_with_change(() => {
      if not io.exists(at(folder)) { return none }

      // Apply is paused, and may be in the moment when it has the lock itself.
      some(lock(folder) catch io.Error { reason: :busy, .. } { return none })
    }) else return

    if job is none { return }
    expect on_disk(() => io.read(at("{folder}/data"))) == fixtures.contents_of("x", 4)
    expect on_disk(() => is_whole("x", 4))
    if folder == "a/x" {
      expect result.exit_code == 1 and result.stdout.contains(x_is_locked)
      expect on_disk(listing) == "a/x c/scratch"
    } else {
      expect (result.exit_code, on_disk(listing)) is (0, "b/x c/scratch") | (3, "a/x b/x c/scratch")
    }
  })
}

test "however long each copy is held, a move is reported just if it's finished" with scenarios {
  with_runs([], () => {
    set_up_retirement(Rules { grace_seconds: 10 })
    (old_time, new_time) = (each(5s, 15s, 25s), each(5s, 15s, 25s))
    is_lock = each(false, true)
    (result, _, _) = tasks.all(
      () => run_command("apply site.json"),
      () => hold("a/x", old_time, is_lock),
      () => hold("b/x", new_time, is_lock),
    )
    expect moved_lines(result.stdout) == lines_due(["x"])
    expect result.stdout.contains("Moved")
      != (result.stdout.contains("Planning again") or result.exit_code == 3)
  })
}
