// The real main on a simulated machine, with a signal that tells it to stop.
import tasks
import unix
import server/scenarios
import ./configuring { Rules }
import ./fixtures { add_run, is_whole, listing, on_disk }
import ./pausing { each_pause, operations_per_move }
import ./scenes { lines_due, moved_lines, set_up_retirement, with_runs }
import ./site

test "a signal at any moment leaves one copy, and nothing to tidy" with scenarios {
  with_runs([], () => {
    set_up_retirement()
    process = scenarios.start_command("apply site.json")
    (exit_code, _) =
      each_pause().interrupt(() => process.wait_for_exit(1m), _ => process.signal(:term))
    expect exit_code is some(0 | 143)
    expect on_disk(listing) is "a/x c/scratch" | "b/x c/scratch"
    expect on_disk(() => is_whole("x", 4))
  })
}

test "a move that's finished after a signal is reported, and no other begins" with scenarios {
  with_runs([], () => {
    (signal, exit_code) = each((unix.SignalKind.int, 130), (:term, 143), (:hup, 129))
    set_up_retirement(Rules { grace_seconds: each(3, 60) })
    on_disk(() => add_run("a", "y", 2))
    process = scenarios.start_command("apply site.json")
    _ = tasks.sleep(1s)
    process.signal(signal)
    expect process.wait_for_exit(1m) == exit_code
    expect moved_lines(process.stdout()) == "Moved: x, a -> b" and process.stderr() == ""
    expect on_disk(listing) == "a/y b/x c/scratch"
  })
}

test "whenever a signal arrives, the moves that were made are reported, and no other"
    with scenarios {
  with_runs([], () => {
    set_up_retirement()
    on_disk(() => add_run("a", "y", 2))
    process = scenarios.start_command("apply site.json")
    (exit_code, at_signal) = each_pause(2 * operations_per_move).interrupt(
      () => process.wait_for_exit(1m),
      _ => {
        process.signal(:term)
        on_disk(listing)
      },
    )

    held = at_signal else return
    expect exit_code == 143 and not process.stderr().contains("standard output")
    expect moved_lines(process.stdout()) == lines_due(["x", "y"])
    has_y_begun = held.contains("c/{site.incoming}") or held.contains("c/y")
    expect has_y_begun or not on_disk(listing).contains("c/y")
  })
}
