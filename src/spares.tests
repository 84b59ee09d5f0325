// The real main on a simulated machine, while others write to a moving run or meddle with it.
import server/scenarios
import ./attributes
import ./configuring { Rules }
import ./fixtures { add_folder, at, is_whole, listing, on_disk }
import ./scenes { apply_with_change, set_up_retirement, with_runs }

test "the old copy stays for the grace period after the switch, and then goes" with scenarios {
  with_runs([], () => {
    set_up_retirement(Rules { grace_seconds: 60 })
    process = scenarios.start_command("apply site.json")
    _ = tasks.sleep(59s)
    expect on_disk(() => io.real_path(at("links/x"))) == "/site/b/x"
    expect on_disk(listing) == "a/x b/x c/scratch links/.rebalance-move"
    expect process.wait_for_exit(2s) == 0 and on_disk(listing) == "b/x c/scratch"
  })
}

test "the link is whole at every moment, and output written at any moment is kept" with scenarios {
  with_runs([], () => {
    set_up_retirement()

    // The second is a model that resolved the link when it began.
    folder = each("links/x", "a/x")
    (result, some(is_written)) = apply_with_change(() => {
      expect is_whole("x", 4)
      if not io.exists(at(folder)) { return false }
      io.save(at("{folder}/late"), "output")
      true
    }) else return

    expect on_disk(() => is_whole("x", 4) and io.exists(at("links/x/late")) == is_written)
    expect (result.exit_code, on_disk(listing)) is (0, "b/x c/scratch") | (1, "a/x c/scratch")
  })
}

test "an attribute that's set on the run's top folder at any moment is kept" with scenarios {
  with_runs([], () => {
    set_up_retirement()
    (_, some(_)) = apply_with_change(() => {
      attributes.set(io.Folder.open_to_edit(at("links/x")), "", "user.keep", "forever")
    }) else return

    expect on_disk(() => attributes.list(io.Folder.open_to_read(at("links/x")), "")).size == 1
  })
}

test "the link never goes back to an old copy that someone is removing" with scenarios {
  with_runs([], () => {
    set_up_retirement()
    _ = apply_with_change(() => {
      is_switched = io.real_path(at("links/x")) == "/site/b/x"
      if is_switched { io.remove(at("a/x/data")) }
    })

    expect on_disk(() => is_whole("x", 4))
  })
}

test "an operator who points the link back at the old copy loses neither" with scenarios {
  with_runs([], () => {
    set_up_retirement()
    (result, some(is_repointed)) = apply_with_change(() => {
      if io.real_path(at("links/x")) != "/site/b/x" or not io.exists(at("a/x")) { return false }
      io.remove(at("links/x"))
      fixtures.link("/site/a/x", "links/x")
      true
    }) else return

    expect on_disk(() => is_whole("x", 4) catch _ { false })
    expect (result.exit_code, on_disk(listing))
      == if is_repointed { (1, "a/x c/scratch") } else { (0, "b/x c/scratch") }
  })
}

test "an original is kept if another folder has taken the new copy's place" with scenarios {
  with_runs([], () => {
    set_up_retirement(Rules { grace_seconds: 10 })
    var process = scenarios.start_command("apply site.json")
    _ = tasks.sleep(5s)
    (is_killed, blocks) = (each(false, true), each(1, 4))
    on_disk(() => {
      io.rename(at("b/x"), at("b/x.old"))
      add_folder("b", "x", blocks)
    })

    if is_killed {
      process.signal(:kill)
      _ = process.wait_for_exit(1s)
      process = scenarios.start_command("apply site.json")
    }

    expect process.wait_for_exit(1m) == 3 and not process.stdout().contains("Moved")
    expect on_disk(() => io.read(at("a/x/data"))) == fixtures.contents_of("x", 4)
  })
}
