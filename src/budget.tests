// The real main with a copy limit, on a simulated machine. Sizes are in blocks.
import io
import tasks
import server/scenarios { CommandResult, run_command }
import ./fixtures { add_run, at, block, configure, listing, on_disk }
import ./scenes { labeled, not_reached, with_runs }

fn limit_of(blocks: Int) -> Text { `, "copy_limit": "` + "{blocks * block}\"" }

test "a bad limit is a mistake, and nothing moves" with scenarios {
  with_runs([("a", "x", 10), ("a", "y", 10)], () => {
    configure([100, 100], `, "copy_limit": ` + each(`"0"`, `"soon"`, `""`, `"-1MB"`, "5", "true"))
    result = run_command(each("plan site.json", "apply site.json"))
    expect result.exit_code == 2 and result.stderr.contains("copy_limit")
    expect on_disk(listing) == "a/x a/y"
  })
}

const x_is_too_large = "x can't move: it's larger than the copy limit"

test "a run that's larger than the limit stays, and the others move" with scenarios {
  with_runs([("a", "x", 30), ("a", "y", 10)], () => {
    configure([100, 100], limit_of(each(10, 20, 29)), retiring: "a")
    for command in ["plan", "apply"] {
      result = run_command("{command} site.json")
      expect result.exit_code == 1 and labeled(result, "Note") == x_is_too_large
      expect not_reached(result)
        == "x stays on a, which is retiring: it's larger than the copy limit"
      expect labeled(result, "Left for later") == ""
    }

    expect on_disk(listing) == "a/x b/y"
  })
}

test "a run that outgrows the limit during an apply gets its note" with scenarios {
  with_runs([("a", "x", 5), ("a", "y", 10)], () => {
    configure([100, 100], limit_of(15) + `, "grace_seconds": 10`, retiring: "a")
    (result, _) = tasks.all(
      () => run_command("apply site.json"),
      () => {
        _ = tasks.sleep(1s)
        on_disk(() => io.save(at("a/x/more"), List.filled(11 * block, u8(1))))
      },
    )
    expect result.exit_code == 1 and labeled(result, "Note") == x_is_too_large
    expect on_disk(listing) == "a/x b/y"
  })
}
