// The real main on a simulated machine, with volumes that change under its plan.
import io
import server/scenarios { CommandResult, run_command, write_file }
import ./configuring { Rules, configure }
import ./fixtures { add_folder, add_run, at, is_whole, listing, on_disk }
import ./scenes { apply_with_change, moved_lines, set_up_retirement, with_runs }

// Run x overfills a. During each of the first two moves, a scratch folder goes, and a new one
// overfills the volume that x is moving to.
fn apply_chased_by_output() -> CommandResult {
  on_disk(() => {
    add_run("a", "x", 4)
    add_folder("a", "scratch", 7)
    add_folder("b", "tables", 1)
    add_folder("c", "tables", 2)
  })

  configure([10, 10, 10], Rules { tolerance: 100, grace_seconds: 10 })
  (result, _) = tasks.all(
    () => run_command("apply site.json"),
    () => {
      for wait in [5s, 10s] {
        _ = tasks.sleep(wait)
        on_disk(() => {
          io.remove_tree(at("a/scratch"))
          add_folder("links/x/..", "fresh", 7)
        })
      }
    },
  )
  result
}

test "new output or a partner that arrives before the copy sends the run elsewhere" with scenarios {
  with_runs([], () => {
    is_partner = each(false, true)
    set_up_retirement(if is_partner { Rules { apart: [["x", "fresh"]] } } else { Rules {} })
    (result, some((has_begun, has_copied))) = apply_with_change(() => {
      add_folder("b", "fresh", if is_partner { 2 } else { 7 })
      has_data = io.exists(at("b/{site.incoming}/data")) or io.exists(at("b/x"))
      (io.exists(at("b/{site.incoming}")), has_data)
    }) else return

    expect on_disk(() => is_whole("x", 4))
    if has_copied { return }
    expect result.exit_code == 0 and on_disk(listing) == "b/fresh c/scratch c/x"
    reason = if is_partner { "can't take the run" } else { "no longer has room" }
    expect not has_begun
      or result.stdout.contains("Planning again: x can't go to b: the volume {reason}")
  })
}

test "a long copy is given up as soon as its room is gone" with scenarios {
  with_runs([], () => {
    set_up_retirement()
    write_file("/site/a/x/last", "the last file")
    (_, some(is_halfway)) = apply_with_change(() => {
      add_folder("b", "fresh", 7)
      _ = tasks.sleep(1m - 1s)
      io.stat(at("b/{site.incoming}/data"))?.size == 0
    }) else return

    if is_halfway {
      expect on_disk(listing) == "b/fresh c/scratch c/x"
      expect scenarios.count_writes_containing("the last file") == 1
    }
  })
}

test "a disk that fills up sooner than it said isn't tried again" with scenarios {
  with_runs([], () => {
    set_up_retirement()
    Disk.write_at.answer_next(:failed(:full))
    result = run_command("apply site.json")
    expect result.exit_code == 0 and result.stdout.contains("x can't go to b: its disk filled up")
    expect on_disk(listing) == "c/scratch c/x"
  })
}

test "new output is planned for, though the runs are back where they began" with scenarios {
  with_runs([], () => {
    result = apply_chased_by_output()
    expect moved_lines(result.stdout) == "Moved: x, a -> b; Moved: x, b -> a; Moved: x, a -> c"
  })
}

test "a name that a model replaces at any moment doesn't stop the work" with scenarios {
  with_runs([], () => {
    set_up_retirement()
    name = each("c/work", "c/scratch/work")
    is_link = each(false, true)
    on_disk(() => if is_link { fixtures.link("/usr", name) } else { io.make_folders(at(name)) })
    (result, some(_)) = apply_with_change(() => {
      io.remove(at(name))
      io.save(at(name), "")
    }) else return

    expect result.exit_code == 0 and result.stderr == ""
  })
}
