// The real main with a copy limit, on a simulated machine. Sizes are in blocks.
import io
import tasks
import server/scenarios { CommandResult, run_command }
import ./fixtures { add_run, at, block, configure, entry, listing, on_disk }
import ./scenes { labeled, not_reached, with_runs }

fn limit_of(blocks: Int) -> Text { `, "copy_limit": "` + "{blocks * block}\"" }

test "a bad limit is a mistake, and nothing moves" with scenarios {
  with_runs([("a", "x", 10), ("a", "y", 10)], () => {
    configure([100, 100], `, "copy_limit": ` + each(`"0"`, `"soon"`, `""`, `"-1MB"`, "5", "true"))
    result = run_command(each("plan site.json", "apply site.json"))
    expect result.exit_code == 2 and result.stderr.contains("copy_limit")
    expect on_disk(listing) == "a/x a/y"
  })
}

const x_is_too_large = "x can't move: it's larger than the copy limit"

test "a run that's larger than the limit stays, and the others move" with scenarios {
  with_runs([("a", "x", 30), ("a", "y", 10)], () => {
    configure([100, 100], limit_of(each(10, 20, 29)), retiring: "a")
    for command in ["plan", "apply"] {
      result = run_command("{command} site.json")
      expect result.exit_code == 1 and labeled(result, "Note") == x_is_too_large
      expect not_reached(result)
        == "x stays on a, which is retiring: it's larger than the copy limit"
      expect labeled(result, "Left for later") == ""
    }

    expect on_disk(listing) == "a/x b/y"
  })
}

test "a run that outgrows the limit during an apply gets its note" with scenarios {
  with_runs([("a", "x", 5), ("a", "y", 10)], () => {
    configure([100, 100], limit_of(15) + `, "grace_seconds": 10`, retiring: "a")
    (result, _) = tasks.all(
      () => run_command("apply site.json"),
      () => {
        _ = tasks.sleep(1s)
        on_disk(() => io.save(at("a/x/more"), List.filled(11 * block, u8(1))))
      },
    )
    expect result.exit_code == 1 and labeled(result, "Note") == x_is_too_large
    expect on_disk(listing) == "a/x b/y"
  })
}

const four_on_a: List<(Str, Str, Int)> = [
  ("a", "w", 10),
  ("a", "x", 10),
  ("a", "y", 10),
  ("a", "z", 10),
]

// What's left for later, what isn't reached, and the exit code.
fn verdict(result: CommandResult) -> (Text, Text, Int) {
  (labeled(result, "Left for later"), not_reached(result), result.exit_code)
}

test "plan lists the moves that fit, shows where they lead, and counts the rest" with scenarios {
  with_runs(four_on_a, () => {
    configure([100, 100], limit_of(15))
    stdout = """
      Plan: 1 move
      1.  w  41.0 kB  a -> b

      volume  allowance              now            after
      a        409.6 kB  163.8 kB  40.0%  122.9 kB  30.0%
      b        409.6 kB       0 B   0.0%   41.0 kB  10.0%
      Left for later: 1 move, 41.0 kB

      """
    expect run_command("plan site.json") == CommandResult { stdout }
  })
}

test "only what the whole plan wouldn't reach is reported" with scenarios {
  with_runs(four_on_a[each(0..2)..], () => {
    has_w = on_disk(listing).contains("a/w")
    configure([100, 100], limit_of(25) + `, "pinned": ["w"]`, retiring: "a")
    result = run_command("plan site.json")
    expect result.stdout.contains("Plan: 2 moves\n")
    expect verdict(result)
      == if has_w {
        ("1 move, 41.0 kB", "w stays on a, which is retiring: it's pinned", 1)
      } else {
        ("1 move, 41.0 kB", "", 0)
      }
  })
}

test "partners that are left together are no success" with scenarios {
  with_runs(four_on_a, () => {
    rules = `, "tolerance_percent": 100, "pinned": ["z"], "apart": [["w", "x"], ["y", "z"]]`
    configure([100, 100], limit_of(15) + rules)
    lines = [
      "y shares a with a run that it must stay apart from: the copy limit comes before they're separated",
      "z shares a with a run that it must stay apart from: it's pinned",
    ]
    expect verdict(run_command("plan site.json")) == ("1 move, 41.0 kB", lines.join("; "), 1)
  })
}

test "kept room that's left lacking is no success" with scenarios {
  with_runs(four_on_a, () => {
    expected = `, "tolerance_percent": 100, "expected": [` + entry(bytes: 75 * block) + "]"
    configure([100, 100], limit_of(15) + expected)
    expect verdict(run_command("plan site.json"))
      == ("1 move, 41.0 kB", "a lacks room for n: 20.5 kB more has to be freed", 1)
  })
}
