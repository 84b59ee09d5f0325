import ./planner { Planner }
import ./samples { holding }

test "a safe plan passes, though the runs have been numbered again" (seed: Int) {
  start = samples.tight(seed, 4, 9)
  moves = Planner(2.0, effort: 500).plan(start)
  renumbered = Layout { ..start, runs: start.runs.reversed(), homes: start.homes.reversed() }
  expect check(renumbered, named(start, moves))
    == moves.map(move => Move { ..move, run: 8 - move.run })
}

test "the move that's no longer possible is named, with its reason" {
  layout = holding([[60, 30], [20], []])
  first = Intent { run: "r0", from: 0, to: 1 }
  (intent, reason) = each(
    (Intent { run: "expired", from: 0, to: 2 }, "the run or the volume is gone"),
    (Intent { run: "r0", from: 0, to: 2 }, "something else has moved it"),
    (Intent { run: "r1", from: 0, to: 1 }, "the volume no longer has room"),
  )
  _ = check(layout, [first, intent]) catch setback {
    expect setback == Setback { intent, reason }
    return
  }

  panic("the plan passed")
}
