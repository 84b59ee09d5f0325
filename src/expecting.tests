// The real main with expected runs, on a simulated machine. Sizes are in blocks.
import io
import tasks
import server/scenarios { CommandResult, run_command }
import ./configuring { EntryJson, Rules, configure, entry }
import ./fixtures { add_folder, add_run, at, block, listing, on_disk }
import ./scenes { apply_with_change, not_reached, with_runs }

// The volumes a and b hold 20 blocks each, and c is too small for any run.
fn configure_with(expected: [EntryJson], rules: Rules = Rules {}, retiring: Str = "") {
  configure([20, 20, 1], Rules { ..rules, tolerance: 100, expected }, retiring)
}

const x_is_pinned = Rules { pinned: ["x"] }

test "a mistake in an entry is named" with scenarios {
  with_runs([], () => {
    (entries, message) = each<(List<EntryJson>, Text)>(
      ([entry(bytes: 0)], "must be a size"),
      ([entry(until: "2099-01-01T00:00:00")], "until"),
      ([entry(until: "2099-02-30T00:00:00Z")], "until"),
      ([entry(volume: "d")], "unknown volume"),
      ([entry(volume: "c")], "retiring volume"),
      ([entry(), entry(volume: "b")], "expected twice"),
      ([entry(), entry("m", bytes: 1 << 60)], "more than 1 EiB"),
      ([entry(each("", " ", ".", "..", "n/", "a/n", "n\0", ".rebalance-n"))], "isn't a name"),
    )
    configure_with(entries, retiring: "c")
    result = run_command(each("plan site.json", "apply site.json"))
    expect result.exit_code == 2 and result.stderr.contains(message)
  })
}

test "room is made for an expected run, and nothing is created for it" with scenarios {
  with_runs([("a", "x", 10), ("a", "y", 6)], () => {
    configure_with([entry()], x_is_pinned)
    stdout = """
      Plan: 1 move
      1.  y  24.6 kB  a -> b

      volume  allowance     kept             now           after
      a         81.9 kB  32.8 kB  65.5 kB  80.0%  41.0 kB  50.0%
      b         81.9 kB      0 B      0 B   0.0%  24.6 kB  30.0%
      c          4.1 kB      0 B      0 B   0.0%      0 B   0.0%

      """
    expect run_command("plan site.json") == CommandResult { stdout }
    applied = run_command("apply site.json")
    expect applied.exit_code == 0 and applied.stdout.contains("allowance     kept")
    expect on_disk(listing) == "a/x b/y" and not on_disk(() => io.list_names(at("links"))).has("n")
  })
}

test "entries add up, and the runs that lack room are named" with scenarios {
  with_runs([("a", "x", 10), ("a", "done", 3), ("a", "y", 2), ("b", "w", 8)], () => {
    entries = [entry(), entry("done", bytes: block), entry("m", bytes: 4 * block), entry("k", "b")]
    configure_with(entries, Rules { pinned: ["x", "done"] })
    result = run_command(each("plan site.json", "apply site.json"))
    expect result.exit_code == 1 and result.stdout.contains("1.  y  8.2 kB  a -> b")
    expect not_reached(result)
      == "a lacks room for m, n: 20.5 kB more has to be freed; "
        + "the volumes are 125.0 points apart, and the tolerance is 100"
  })
}

test "expected output at any moment of a move is no reason to give it up" with scenarios {
  with_runs([("a", "x", 4), ("b", "z", 6)], () => {
    configure_with([entry()], x_is_pinned, retiring: "b")
    folder = each("n", "other")
    (result, was_copying) = apply_with_change(() => {
      add_folder("a", folder, 7)
      _ = tasks.sleep(2s)
      io.stat(at("a/.rebalance-incoming/data"))?.size == 0
    })

    if folder == "n" {
      expect result.exit_code == 0 and not result.stdout.contains("Planning again")
    } else if was_copying == true {
      expect result.stdout.contains(
        "Planning again: z can't go to a: the volume no longer has room"
      )
      expect result.exit_code == 1 and on_disk(listing) == "a/other a/x b/z"
    }
  })
}

test "what a run holds already isn't kept again, and it stays once it has reached its size"
    with scenarios {
  with_runs([("a", "x", 14)], () => {
    (blocks, kept, verdict) = each(
      (5, "12.3 kB", "a lacks room for n: 8.2 kB more has to be freed"),
      (9, " 0 B", "a is 12.3 kB above its allowance"),
    )
    is_linked = each(false, true)
    on_disk(() => {
      if is_linked { add_run("a", "n", blocks) } else { add_folder("a", "n", blocks) }
      add_folder("b", "scratch", 5)
      add_folder("c", "scratch", 1)
    })

    configure_with([entry()], x_is_pinned)
    result = run_command(each("plan site.json", "apply site.json"))
    expect result.exit_code == 1 and result.stdout.starts_with("No moves to make.")
    expect result.stdout.contains("\na         81.9 kB  " + kept) and not_reached(result) == verdict
  })
}

const x_and_n_are_apart = Rules { apart: [["x", "n"]] }

// The run n may have nothing yet, a folder, or its link too.
fn begin_n() {
  stage = each(0..3)
  on_disk(() => {
    if stage == 1 { add_folder("a", "n", 3) }
    if stage == 2 { add_run("a", "n", 3) }
  })
}

test "a partner is moved away from an expected run, with no note" with scenarios {
  with_runs([("a", "x", 2)], () => {
    begin_n()
    configure_with([entry()], each(x_and_n_are_apart, Rules { ..x_and_n_are_apart, pinned: ["n"] }))
    result = run_command(each("plan site.json", "apply site.json"))
    expect result.exit_code == 0
      and result.stdout.starts_with("Plan: 1 move\n1.  x  8.2 kB  a -> b")
  })
}

test "a partner isn't sent to an expected run" with scenarios {
  with_runs([("b", "x", 2)], () => {
    begin_n()
    configure_with([entry()], x_and_n_are_apart, retiring: "b")
    result = run_command(each("plan site.json", "apply site.json"))
    expect result.exit_code == 1 and result.stdout.starts_with("No moves to make.")
  })
}

test "partners that stay together are reported, even if both are only expected" with scenarios {
  with_runs([], () => {
    begin_n()
    why = each("it's pinned", "it's expected there")
    if why == "it's pinned" {
      on_disk(() => add_run("a", "x", 2))
      configure_with([entry()], Rules { ..x_and_n_are_apart, pinned: ["x"] })
    } else {
      configure_with([entry(), entry("x")], x_and_n_are_apart)
    }

    result = run_command(each("plan site.json", "apply site.json"))
    expect result.exit_code == 1 and result.stdout.starts_with("No moves to make.")
    expect not_reached(result).split_text("; ").list().sorted() == [
      "n shares a with a run that it must stay apart from: it's expected there",
      "x shares a with a run that it must stay apart from: {why}",
    ]
  })
}

// The run y only has to leave a if n's entry is in force.
fn expect_note(note: Str?) {
  result = run_command(each("plan site.json", "apply site.json"))
  expect result.exit_code == 0 and result.stdout.contains("kept") == (note is none)
  expect result.stdout.starts_with(
    if note is some(why) {
      "Note: n is no longer expected: {why}\nNo moves"
    } else {
      "Plan: 1 move"
    }
  )
}

test "an entry is ignored once its time has passed" with scenarios {
  with_runs([("a", "x", 10), ("a", "y", 6)], () => {
    soon = "{Clock.now() + 30m}".trim_suffix("Z")
    (time, note) = each<(Text, Text?)>(
      ("2099-01-01T00:00:00Z", none),
      ("{soon}-01:00", none),
      ("{soon}+01:00", "its until, {Clock.now() - 30m}, has passed"),
    )
    configure_with([entry(until: time)], x_is_pinned)
    expect_note(note)
  })
}

test "an entry is ignored just if its link leads to another folder" with scenarios {
  with_runs([("a", "x", 10), ("a", "y", 6)], () => {
    (target, kind) =
      (each("b/n", "a/n.v2", "a/n/out", "elsewhere/n"), each("folder", "file", "nothing"))
    on_disk(() => {
      io.make_folders(at(routes.parent_of(target)))
      if kind == "folder" { io.make_folders(at(target)) }
      if kind == "file" { io.save(at("{target}.txt"), "") }
      fixtures.link(
        if kind == "folder" { "/site/{target}" } else { "/site/{target}.txt" },
        "links/n",
      )
    })

    configure_with([entry()], x_is_pinned)
    expect_note(
      if kind == "folder" { "its link leads to /site/{target}, and not to /site/a/n" } else { none }
    )
  })
}

test "during an apply, a link can make an entry stale, but the time can't" with scenarios {
  with_runs([("a", "x", 13), ("a", "y", 6), ("c", "w", 1)], () => {
    configure_with([entry(until: "{Clock.now() + 5s}")], Rules {
      pinned: ["x", "w"],
      grace_seconds: 10,
    })

    is_elsewhere = each(false, true)
    (result, _) = tasks.all(
      () => run_command("apply site.json"),
      () => {
        _ = tasks.sleep(1s)
        if is_elsewhere { on_disk(() => add_run("b", "n", 2)) }
      },
    )
    expect result.stdout.count("Note: n is no longer expected") == if is_elsewhere { 1 } else { 0 }
    expect result.exit_code == if is_elsewhere { 0 } else { 1 }
  })
}

test "the plan foresees that a move brings a stale entry into force" with scenarios {
  with_runs([("a", "x", 10), ("a", "y", 6), ("b", "w", 2), ("c", "n", 2)], () => {
    configure_with([entry()], Rules { pinned: ["x", "w"], apart: [["n", "w"]] }, retiring: "c")
    result = run_command(each("plan site.json", "apply site.json"))
    expect result.stdout.contains("Plan: 2 moves\n1.  n   8.2 kB  c -> a\n2.  y  24.6 kB  a -> b\n")
    expect result.exit_code == 0 and result.stdout.count("Plan") == 1
  })
}
