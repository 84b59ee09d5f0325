// The real main on a simulated machine, while a volume or the folder of links is replaced.
import file_details
import io
import tasks
import unix
import server/scenarios { run_command, write_file }
import ./configuring { Rules }
import ./fixtures { at, has, is_whole, listing, on_disk }
import ./scenes { apply_with_change, set_up_retirement, with_runs }

// What may stand at a path of the config once its folder has been renamed.
type Successor = nothing | empty_folder | a_copy

fn replace_folder(name: Str, successor: Successor) {
  io.rename(at(name), at("{name}.old"))
  if successor is :nothing { return }
  io.make_folders(at(name))
  if successor is :empty_folder { return }
  for entry in io.walk(at("{name}.old"), _ => true) {
    (from, to) = ("{name}.old/{entry.name}", "{name}/{entry.name}")
    match entry.stat.kind {
      :folder => io.make_folders(at(to))
      :link => fixtures.link(file_details.link_target(at(from)).utf8_lossy(), to)
      else => io.copy_file(at(from), at(to))
    }
  }
}

fn names_replaced_path(stderr: Str, name: Str) -> Bool {
  stderr.contains("/site/{name}") and stderr.contains("no longer leads")
}

test "whenever a path comes to lead elsewhere, apply stops, and the link stays whole"
    with scenarios {
  with_runs([], () => {
    set_up_retirement(Rules { grace_seconds: 0 })
    (name, successor) = each(
      ("b", Successor.nothing),
      ("b", :empty_folder),
      ("a", :a_copy),
      ("links", :a_copy),
      ("c", :nothing),
    )
    (result, some((had_begun, had_record, had_original))) = apply_with_change(() => {
      stage = (has("links/.rebalance-lock"), has("links/.rebalance-move"), has("a/x"))
      replace_folder(name, successor)
      stage
    }) else return

    if not had_begun { return }

    // Once the original has its hidden name, the last check may have been made.
    is_moved = result.stdout.contains("Moved")
    expect not (had_original and is_moved)
    if is_moved { return }

    expect result.exit_code == 3 and names_replaced_path(result.stderr, name)
    expect on_disk(() => is_whole("x", 4))
    original = if name == "a" { "a.old/x/data" } else { "a/x/data" }
    expect on_disk(() => io.read(at(original))) == fixtures.contents_of("x", 4)
    if name == "b" or not had_record {
      expect on_disk(() => io.real_path(at("links/x"))) == "/site/a/x"
    }

    on_disk(() => {
      io.remove_tree(at(name))
      io.rename(at("{name}.old"), at(name))
    })

    expect run_command("apply site.json").exit_code == 0
    expect on_disk(listing) == "b/x c/scratch" and on_disk(() => is_whole("x", 4))
  })
}

test "a link that leads nowhere is switched back without waiting for the grace period to end"
    with scenarios {
  with_runs([], () => {
    set_up_retirement(Rules { grace_seconds: 600 })
    var process = scenarios.start_command("apply site.json")
    _ = tasks.sleep(5s)

    // After a kill, the grace period is that of the next apply's tidying.
    signal = each<unix.SignalKind?>(none, :term, :kill)
    if signal is some(sent) { process.signal(sent) }
    _ = tasks.sleep(5s)
    if signal == :kill { process = scenarios.start_command("apply site.json") }
    _ = tasks.sleep(5s)

    if signal != :kill and each(false, true) { write_file("/site/a/x/late", "output") }
    on_disk(() => replace_folder("b", :nothing))
    expect process.wait_for_exit(2s) == if signal == :term { 143 } else { 3 }
    expect names_replaced_path(process.stderr(), "b")
    expect on_disk(() => io.real_path(at("links/x")) == "/site/a/x" and is_whole("x", 4))
  })
}

test "a link that leads nowhere isn't switched back to an original that has lost a file"
    with scenarios {
  with_runs([], () => {
    set_up_retirement(Rules { grace_seconds: 10 })
    process = scenarios.start_command("apply site.json")
    _ = tasks.sleep(5s)
    on_disk(() => {
      io.remove(at("a/x/data"))
      replace_folder("b", :nothing)
    })

    expect process.wait_for_exit(1m) == 3 and names_replaced_path(process.stderr(), "b")
    on_disk(() => io.rename(at("b.old"), at("b")))
    expect run_command("apply site.json").exit_code == 3 and on_disk(() => is_whole("x", 4))
  })
}
