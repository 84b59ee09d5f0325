import ./layout { StaleEntry }
import ./samples { holding }

test "with nothing urgent to do, the plan is the planner's own" (seed: Int) {
  var start = samples.tight(seed, 3, 7)
  for edit run in start.runs { run.groups.clear() }
  for edit volume in start.volumes { volume.kept = 0 }
  expect urgent_first(Planner(5.0), start) == Planner(5.0).plan(start)
}

test "room is made before the move that brings its entry into force" {
  var start = holding([[50, 30], [10], [10]])
  start.volumes[2].is_retiring = true
  for run in [0, 2] { start.runs[run].is_immovable = true }
  start.runs[3].barred = [1]
  start.runs[3].stale_entry = StaleEntry { volume: 0, size: 40 }
  expect urgent_first(Planner(100.0), start) == [Move { run: 1, to: 1 }, Move { run: 3, to: 0 }]
}

test "each move is safe with the entries that are then in force, and nothing is left over" {
  start = samples.with_stale_entries(each(0..500), 3, 6)
  var now = copy start
  for move in urgent_first(Planner(10.0), start) {
    expect now.refusal(move) is none
    now = planner.outcome(now, [move])
  }

  expect urgent_first(Planner(10.0), now).is_empty()
}

test "a partner that can leave at once does, though the other then needs another way" {
  var start = holding([[42, 8, 39], [19, 14, 10, 24]])
  start.runs[3].groups = [0]
  start.runs[5].groups = [1]
  start.runs[6].groups = [0, 1]
  expect ranks_of(start, urgent_first(Planner(100.0), start)) == [0, 2, 0]
}
