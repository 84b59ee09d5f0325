// The real main on a simulated machine, with runs that it or others have just changed.
import file_details
import io
import system
import tasks
import server/scenarios { run_command }
import ./configuring { Rules, configure }
import ./fixtures { add_run, at, has, listing, on_disk }
import ./scenes { exchanged, set_up_exchange, set_up_retirement, with_runs }

test "a change of mode holds a run until it's quiet, and reading doesn't" with scenarios {
  with_runs([], () => {
    on_disk(() => {
      add_run("a", "x", 30)
      add_run("a", "y", 20)
    })

    configure([100, 100], Rules { quiet_seconds: 3, grace_seconds: 0 }, retiring: "a")
    _ = tasks.sleep(4s)
    on_disk(() => {
      file_details.chmod(at("a/x/data"), 0o600)
      _ = io.read(at("a/y/data"))
    })

    result = run_command("apply site.json")
    expect result.exit_code == 1 and on_disk(listing) == "a/x b/y"
    expect result.stdout.contains("x stays on a, which is retiring: it was written to recently")

    _ = tasks.sleep(4s)
    expect run_command("apply site.json").exit_code == 0 and on_disk(listing) == "b/x b/y"
  })
}

test "the copy at a temporary stop isn't taken for a delivery, but one that it receives is"
    with scenarios {
  with_runs([], () => {
    set_up_exchange(Rules { quiet_seconds: 600, grace_seconds: 10 })
    _ = tasks.sleep(601s)
    process = scenarios.start_command("apply site.json")
    _ = tasks.sleep(15s)
    if each(false, true) {
      expect process.wait_for_exit(1m) == 0 and on_disk(listing) == exchanged
      return
    }

    on_disk(() => {
      io.save(at("links/y/late"), "")
      long_ago = system.FileTime.from_seconds(0)
      for path in ["c/y/late", "c/y"] { file_details.set_times(at(path), long_ago, long_ago) }
    })

    expect process.wait_for_exit(1m) == 1 and on_disk(listing).ends_with("c/y")
  })
}

test "removing an original doesn't hold back a run that shared a file with it, but a write does"
    with scenarios {
  with_runs([], () => {
    set_up_retirement(Rules { quiet_seconds: 600, grace_seconds: 10 })
    on_disk(() => {
      add_run("a", "y", 4)
      add_run("a", "z", 1)
      file_details.make_hard_link(at("a/x/data"), at("a/z/shared"))
    })

    _ = tasks.sleep(601s)
    process = scenarios.start_command("apply site.json")
    _ = tasks.sleep(15s)
    is_written = each(false, true)
    on_disk(() => {
      expect not has("a/x")
      if not is_written { return }
      io.open_to_write(at("a/z/shared")).write_at(0, "?")
      long_ago = system.FileTime.from_seconds(0)
      file_details.set_times(at("a/z/shared"), long_ago, long_ago)
    })

    expect process.wait_for_exit(1m) == if is_written { 1 } else { 0 }
    expect on_disk(() => has("a/z")) == is_written
  })
}
