// The real main with a copy limit, on a simulated machine. Sizes are in blocks.
import io
import random
import tasks
import server/scenarios { CommandResult, run_command }
import ./configuring { Rules, configure, entry, spoil_config }
import ./fixtures { add_folder, add_run, at, block, listing, on_disk }
import ./scenes { apply_with_change, labeled, not_reached, with_runs }

test "a bad limit is a mistake, and nothing moves" with scenarios {
  with_runs([("a", "x", 10), ("a", "y", 10)], () => {
    configure([100, 100], Rules { copy_limit: 1 })
    spoil_config(`"4096"`, each(`"0"`, `"soon"`, `""`, `"-1MB"`, "5", "true"))
    result = run_command(each("plan site.json", "apply site.json"))
    expect result.exit_code == 2 and result.stderr.contains("copy_limit")
    expect on_disk(listing) == "a/x a/y"
  })
}

const x_is_too_large = "x can't move: it's larger than the copy limit"

test "a run that's larger than the limit stays, and the others move" with scenarios {
  with_runs([("a", "x", 30), ("a", "y", 10)], () => {
    configure([100, 100], Rules { copy_limit: each(10, 20, 29) }, retiring: "a")
    for command in ["plan", "apply"] {
      result = run_command("{command} site.json")
      expect result.exit_code == 1 and labeled(result, "Note") == x_is_too_large
      expect not_reached(result)
        == "x stays on a, which is retiring: it's larger than the copy limit"
      expect labeled(result, "Left for later") == ""
    }

    expect on_disk(listing) == "a/x b/y"
  })
}

test "a run that outgrows the limit during an apply gets its note" with scenarios {
  with_runs([("a", "x", 5), ("a", "y", 10)], () => {
    configure([100, 100], Rules { copy_limit: 15, grace_seconds: 10 }, retiring: "a")
    (result, _) = tasks.all(
      () => run_command("apply site.json"),
      () => {
        _ = tasks.sleep(1s)
        on_disk(() => io.save(at("a/x/more"), List.filled(11 * block, u8(1))))
      },
    )
    expect result.exit_code == 1 and labeled(result, "Note") == x_is_too_large
    expect on_disk(listing) == "a/x b/y"
  })
}

const four_on_a: List<(Str, Str, Int)> = [
  ("a", "w", 10),
  ("a", "x", 10),
  ("a", "y", 10),
  ("a", "z", 10),
]

// What's left for later, what isn't reached, and the exit code.
fn verdict(result: CommandResult) -> (Text, Text, Int) {
  (labeled(result, "Left for later"), not_reached(result), result.exit_code)
}

test "plan lists the moves that fit, shows where they lead, and counts the rest" with scenarios {
  with_runs(four_on_a, () => {
    configure([100, 100], Rules { copy_limit: 15 })
    stdout = """
      Plan: 1 move
      1.  w  41.0 kB  a -> b

      volume  allowance              now            after
      a        409.6 kB  163.8 kB  40.0%  122.9 kB  30.0%
      b        409.6 kB       0 B   0.0%   41.0 kB  10.0%
      Left for later: 1 move, 41.0 kB

      """
    expect run_command("plan site.json") == CommandResult { stdout }
  })
}

test "only what the whole plan wouldn't reach is reported" with scenarios {
  with_runs(four_on_a[each(0..2)..], () => {
    has_w = on_disk(listing).contains("a/w")
    configure([100, 100], Rules { copy_limit: 25, pinned: ["w"] }, retiring: "a")
    result = run_command(each("plan site.json", "apply site.json"))
    expect result.stdout.contains("Plan: 2 moves\n")
    expect verdict(result)
      == if has_w {
        ("1 move, 41.0 kB", "w stays on a, which is retiring: it's pinned", 1)
      } else {
        ("1 move, 41.0 kB", "", 0)
      }
  })
}

test "partners that are left together are no success" with scenarios {
  with_runs(four_on_a, () => {
    rules = Rules { copy_limit: 15, tolerance: 100, pinned: ["z"], apart: [["w", "x"], ["y", "z"]] }
    configure([100, 100], rules)
    lines = [
      "y shares a with a run that it must stay apart from: the copy limit comes before they're separated",
      "z shares a with a run that it must stay apart from: it's pinned",
    ]
    for command in ["plan", "apply"] {
      expect verdict(run_command("{command} site.json")) == ("1 move, 41.0 kB", lines.join("; "), 1)
    }

    expect verdict(run_command("apply site.json")) == ("", "", 0)
  })
}

test "kept room that's left lacking is no success" with scenarios {
  with_runs(four_on_a, () => {
    rules = Rules { copy_limit: 15, tolerance: 100, expected: [entry(bytes: 75 * block)] }
    configure([100, 100], rules)
    for command in ["plan", "apply"] {
      expect verdict(run_command("{command} site.json"))
        == ("1 move, 41.0 kB", "a lacks room for n: 20.5 kB more has to be freed", 1)
    }

    expect verdict(run_command("apply site.json")) == ("", "", 0)
  })
}

const p_stays = "p stays on c, which is retiring: it's pinned"

test "lacking room is reported beside a run that can't leave a retiring volume" with scenarios {
  with_runs([("a", "x", 20), ("a", "y", 20), ("a", "z", 20), ("c", "p", 5)], () => {
    rules = Rules {
      copy_limit: 25,
      tolerance: 100,
      pinned: ["p"],
      expected: [entry(bytes: 70 * block)],
    }

    configure([100, 100, 100], rules, retiring: "c")
    lines = "{p_stays}; a lacks room for n: 41.0 kB more has to be freed"
    expect verdict(run_command(each("plan site.json", "apply site.json")))
      == ("1 move, 81.9 kB", lines, 1)
  })
}

test "partners are reported beside a run that can't leave a retiring volume" with scenarios {
  with_runs(four_on_a + [("c", "p", 5)], () => {
    rules = Rules { copy_limit: 15, tolerance: 100, pinned: ["p"], apart: [["w", "x"], ["y", "z"]] }
    configure([100, 100, 100], rules, retiring: "c")
    shares = "shares a with a run that it must stay apart from"
    why = "the copy limit comes before they're separated"
    lines = "y {shares}: {why}; z {shares}: {why}; {p_stays}"
    expect verdict(run_command(each("plan site.json", "apply site.json")))
      == ("1 move, 41.0 kB", lines, 1)
  })
}

test "apply stops at the limit, and the next one goes on" with scenarios {
  with_runs(four_on_a, () => {
    configure([100, 100], Rules { copy_limit: 15 })
    stdout = """
      Plan: 1 move
      1.  w  41.0 kB  a -> b
      Moved: w, a -> b

      volume  allowance              now
      a        409.6 kB  122.9 kB  30.0%
      b        409.6 kB   41.0 kB  10.0%
      Left for later: 1 move, 41.0 kB

      """
    expect run_command("apply site.json") == CommandResult { stdout }
    expect verdict(run_command("apply site.json")) == ("", "", 0)
    expect on_disk(listing) == "a/y a/z b/w b/x"
  })
}

test "a smaller move doesn't go ahead of one that doesn't fit" with scenarios {
  with_runs([("a", "x", 20), ("a", "y", 15), ("a", "z", 2)], () => {
    configure([100, 100], Rules { copy_limit: 25 }, retiring: "a")
    expect verdict(run_command("apply site.json")) == ("2 moves, 69.6 kB", "", 0)
    expect on_disk(listing) == "a/y a/z b/x"
  })
}

fn add_scratch(on_a: Int, on_b: Int) {
  on_disk(() => {
    add_folder("a", "scratch", on_a)
    add_folder("b", "scratch", on_b)
  })
}

test "apply stops where its plan said, though a fresh plan would begin with a move that fits"
    with scenarios {
  with_runs(
    [("a", "x", 21), ("a", "z", 16), ("b", "v", 11), ("b", "w", 31), ("b", "y", 11)],
    () => {
      add_scratch(5, 8)
      configure([70, 85], Rules { copy_limit: 50 })
      planned = run_command("plan site.json")
      applied = run_command("apply site.json")
      expect labeled(applied, "Moved") == "x, a -> b; v, b -> a"
      expect verdict(applied) == verdict(planned)
        and verdict(planned) == ("2 moves, 192.5 kB", "", 0)
    },
  )
}

// Once w has gone to b, the planner's usual plan begins by sending it back.
test "one apply doesn't undo what the last one did, over and over" with scenarios {
  with_runs([("a", "w", 23), ("a", "x", 24), ("a", "y", 26), ("a", "z", 4), ("b", "v", 36)], () => {
    add_scratch(8, 3)
    configure([125, 81], Rules { copy_limit: 40, tolerance: 5 })
    for move in ["w, a -> b", "v, b -> a", "x, a -> b", ""] {
      result = run_command("apply site.json")
      expect labeled(result, "Moved") == move and result.exit_code == 0
    }
  })
}

test "applies come to an end though the goal is out of reach, with a run locked or pinned"
    with scenarios {
  with_runs([("a", "p", 23), ("a", "r1", 38), ("b", "r0", 34), ("b", "r5", 31)], () => {
    on_disk(() => {
      for (name, blocks) in [("r2", 9), ("r3", 28), ("r4", 16), ("r6", 44)] {
        add_run("c", name, blocks)
      }
    })

    _job = on_disk(() => io.Folder.open_to_edit(at("a/p")).lock())
    var rules = Rules { copy_limit: 60, tolerance: 10 }
    if each(false, true) { rules.pinned = ["p"] }
    configure([100, 100, 100], rules, retiring: "c")
    for _ in 0..10 { _ = run_command("apply site.json") }
    expect labeled(run_command("apply site.json"), "Moved") == ""
  })
}

test "a copy that's given up counts, and one that was never begun doesn't" with scenarios {
  with_runs([("a", "x", 5)], () => {
    scenarios.write_file("/site/a/x/last", "the sixth block")
    limit = each(11, 12)
    configure([20, 20, 20], Rules { copy_limit: limit, tolerance: 100 }, retiring: "a")
    (result, some(_)) = apply_with_change(() => add_folder("b", "fresh", 16)) else return

    copies = scenarios.count_writes_containing("the sixth block")
    expect copies * 6 <= limit
    if limit == 11 and on_disk(listing) == "a/x b/fresh" {
      expect copies == 1 and verdict(result) == ("1 move, 24.6 kB", "", 0)
    } else if on_disk(listing) != "b/fresh b/x" {
      expect on_disk(listing) == "b/fresh c/x" and verdict(result) == ("", "", 0)
    }
  })
}

test "a run that's found locked or open for writing costs nothing" with scenarios {
  with_runs([("a", "x", 10), ("a", "y", 9), ("a", "z", 8)], () => {
    configure([100, 100], Rules { copy_limit: 10 }, retiring: "a")
    _job = on_disk(() => io.Folder.open_to_edit(at("a/x")).lock(wait: 1s))
    _writer = on_disk(() => io.open_to_write(at("a/y/data")))
    result = run_command("apply site.json")
    expect on_disk(listing) == "a/x a/y b/z" and labeled(result, "Left for later") == ""
  })
}

test "a run counts at the size that it has when its turn comes" with scenarios {
  with_runs([("a", "x", 5), ("a", "y", 10)], () => {
    configure([100, 100], Rules { copy_limit: 15, grace_seconds: 10 }, retiring: "a")
    (result, _) = tasks.all(
      () => run_command("apply site.json"),
      () => {
        _ = tasks.sleep(1s)
        on_disk(() => io.save(at("a/x/more"), "output"))
      },
    )
    expect result.stdout.starts_with("Plan: 2 moves") and on_disk(listing) == "a/x b/y"
    expect verdict(result) == ("1 move, 24.6 kB", "", 0)
  })
}

test "while a job holds a run, applies do what they would if it were pinned, and come to an end"
    with scenarios {
  var rng = random.new(each(0..60))
  runs =
    ["held", "w", "x", "y", "z"].map(name => (["a", "b"][rng.below(2)], name, 2 + rng.below(9)))
  rules = Rules { copy_limit: 10, tolerance: 5 }
  with_runs(runs, () => {
    is_lock = each(false, true)
    _lock =
      on_disk(() => io.Folder.open_to_edit(at(if is_lock { "links/held" } else { "c" })).lock())
    _file = on_disk(() => io.open_to_write(at(if is_lock { "c/log" } else { "links/held/data" })))
    for _ in 0..20 {
      configure([30, 30], Rules { ..rules, pinned: ["held"] })
      planned = run_command("plan site.json")
      configure([30, 30], rules)
      applied = run_command("apply site.json")
      expect verdict(applied) == verdict(planned)
      expect applied.stdout.count("Moved") == planned.stdout.count(" -> ")
      if labeled(applied, "Moved") == "" { return }
    }

    panic("the work is never finished")
  })
}

test "a run that's let go during an apply still moves in it" with scenarios {
  with_runs([("a", "x", 5), ("a", "y", 10)], () => {
    configure([100, 100], Rules { copy_limit: 15, grace_seconds: 10 }, retiring: "a")
    job = on_disk(() => io.Folder.open_to_edit(at("a/x")).lock())
    process = scenarios.start_command("apply site.json")
    _ = tasks.sleep(5s)
    _ = take job
    expect process.wait_for_exit(1m) == 0 and on_disk(listing) == "b/x b/y"
  })
}
