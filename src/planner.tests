import random
import ./layout { RunSize, StaleEntry, Volume }
import ./samples { holding }

fn loads_after(start: Layout, moves: [Move]) -> List<Int> { Board(start.after(moves)).loads }

test "direct moves level the load" {
  start = holding([[30, 30, 20, 10], [30], [40, 20]])
  moves = Planner(2.0).plan(start)
  expect loads_after(start, moves) == [60, 60, 60] and moves.size == 1
}

test "volumes of different sizes end up equally full" {
  var start = holding([[20, 20, 20, 20], []])
  start.volumes[1].allowance = 300
  expect loads_after(start, Planner(2.0).plan(start)) == [20, 60]
}

test "a gap within the tolerance is left, unless a volume is above its allowance" {
  expect Planner(2.0).plan(holding([[50, 1, 1], [50]])).is_empty()
  start = holding([[100, 1], [99]])
  expect loads_after(start, Planner(5.0).plan(start)) == [100, 100]
}

test "a gap of exactly the tolerance is left, though a move could narrow it" {
  var start = holding([[160, 1], [141]])
  for edit volume in start.volumes { volume.allowance = 1000 }
  expect Planner(2.0).plan(start).is_empty()
}

test "pinned runs stay, and partners stay apart" {
  var start = holding([[20, 20, 19], [20]])
  start.runs[0].is_immovable = true
  start.runs[1].groups = [0]
  start.runs[3].groups = [0]
  expect Planner(2.0).plan(start) == [Move { run: 2, to: 1 }]
}

test "runs are exchanged when no single move helps" {
  start = holding([[35, 35], [25, 25]])
  moves = Planner(2.0).plan(start)
  expect loads_after(start, moves) == [60, 60] and moves.size == 2
}

test "a run waits on a third volume when neither direct move fits" {
  var start = holding([[50, 45], [40, 35], []])
  start.volumes[2] = Volume { name: "spare", allowance: 240, other_bytes: 204 }
  expect Planner(2.0).plan(start)
    == [Move { run: 3, to: 2 }, Move { run: 1, to: 1 }, Move { run: 3, to: 0 }]
}

test "partners change places by way of a stop, though there's room" {
  var start = holding([[30, 20], [10], []])
  start.volumes[2].other_bytes = 30
  start.runs[1].is_immovable = true
  start.runs[0].groups = [0]
  start.runs[2].groups = [0]
  expect Planner(2.0).plan(start)
    == [Move { run: 2, to: 2 }, Move { run: 0, to: 1 }, Move { run: 2, to: 0 }]
}

test "one large run is exchanged for several small ones" {
  start = holding([[45, 45], [10, 10, 10, 10, 10, 10]])
  expect loads_after(start, Planner(0.1).plan(start)) == [75, 75]
}

test "large runs aren't copied for next to nothing" {
  var start = holding([[401, 401], [400]])
  for edit volume in start.volumes { volume.allowance = 1000 }
  expect Planner(2.0).plan(start).is_empty()
}

fn retiring_first(volumes: [List<RunSize>]) -> Layout {
  var layout = holding(volumes)
  layout.volumes[0].is_retiring = true
  layout
}

test "a retiring volume is emptied evenly" {
  start = retiring_first([[30, 20, 10], [40], [40]])
  moves = Planner(2.0).plan(start)
  expect loads_after(start, moves) == [0, 70, 70] and moves.size == 3
}

test "free space is gathered for a run that fits nowhere" {
  start = retiring_first([[50], [50, 20], [70]])
  expect Planner(2.0).plan(start) == [Move { run: 2, to: 2 }, Move { run: 0, to: 1 }]
}

test "free space is gathered by an exchange that needs a stop" {
  start = retiring_first([[45], [40, 30], [25, 60], [75]])
  expect loads_after(start, Planner(100.0).plan(start))[0] == 0
}

test "a partner makes way for a run from a retiring volume" {
  var start = retiring_first([[50], [10], [80]])
  start.runs[0].groups = [0]
  start.runs[1].groups = [0]
  expect start.after(Planner(2.0).plan(start)).homes == [1, 2, 2]
}

test "runs are packed tightly if spreading them out would strand one" {
  start = retiring_first([[40, 30, 30], [40], [60]])
  expect loads_after(start, Planner(2.0).plan(start)) == [0, 100, 100]
}

test "small gaps are gathered while there's still a large one to work with" {
  start = retiring_first([[30, 30], [30, 30], [20, 35, 35], [20, 35, 35]])
  expect loads_after(start, Planner(100.0, effort: 0).plan(start))[0] == 0
}

test "what fits is moved, when a volume can't be emptied" {
  start = retiring_first([[60, 10], [80]])
  expect loads_after(start, Planner(2.0).plan(start)) == [60, 90]
}

test "partners that start together are separated" {
  var start = holding([[10, 10], [20]])
  start.runs[0].groups = [0]
  start.runs[1].groups = [0]
  homes = start.after(Planner(2.0).plan(start)).homes
  expect homes[0] != homes[1]
}

test "kept room counts as load when leveling" {
  var start = holding([[10, 10, 10, 10], [10, 10, 10, 10]])
  start.volumes[0].kept = 40
  end = start.after(Planner(2.0).plan(start))
  expect (end.load(0), end.load(1)) == (20, 60)
}

// The first volume should keep 40 of its 100.
fn keeping_room(volumes: [List<RunSize>]) -> Layout {
  var layout = holding(volumes)
  layout.volumes[0].kept = 40
  layout
}

test "room is made whatever the tolerance, though the volumes end up less level" {
  expect Planner(100.0, effort: 0).plan(keeping_room([[61], [39]])) == [Move { run: 0, to: 1 }]
}

test "room is made by an exchange" {
  start = keeping_room([[35, 35], [20, 60], [80]])
  expect start.after(Planner(100.0, effort: 0).plan(start)).load(0) <= 60
}

test "free space is gathered to make room, before a retiring volume can have it" {
  var start = keeping_room([[65], [20, 30], [70], [30, 30]])
  start.volumes[3].is_retiring = true
  expect start.after(Planner(100.0, effort: 0).plan(start)).load(0) <= 60
}

test "the last gap goes to a partner, then to making room, and then to a retiring volume" {
  var start = keeping_room([[60, 30], [60], [35], [25, 75]])
  start.volumes[2].is_retiring = true
  for run in [0, 2, 5] { start.runs[run].is_immovable = true }
  effort = each(0, usual_effort)
  expect Planner(100.0, effort).plan(start) == [Move { run: 1, to: 1 }]

  for run in [4, 5] { start.runs[run].groups = [0] }
  expect Planner(100.0, effort).plan(start) == [Move { run: 4, to: 1 }]
}

test "a run doesn't stop where its stale entry would come into force, and pin it" {
  var start = holding([[50, 45], [40, 35], [], []])
  for id in [2, 3] {
    start.volumes[id] = Volume { name: "spare", allowance: 240, other_bytes: 204 }
  }

  start.runs[3].stale_entry = StaleEntry { volume: 2, size: 35 }
  expect Planner(2.0).plan(start)
    == [Move { run: 3, to: 3 }, Move { run: 1, to: 1 }, Move { run: 3, to: 0 }]
}

test "a run only leaves a retiring volume for its stale entry's if it has nowhere else to go" {
  var start = retiring_first([[10, 5], [50], [each(60, 95)]])
  start.runs[0].stale_entry = StaleEntry { volume: 1, size: 70 }
  start.runs[1].is_immovable = true  // So the goal is out of reach either way.
  expect Planner(100.0).plan(start)
    == [Move { run: 0, to: if start.load(2) == 60 { 2 } else { 1 } }]
}

test "there may be no runs, no volumes or no allowance" {
  var start = holding([[], []])
  start.volumes[0].allowance = 0
  expect Planner(0.1).plan(start).is_empty() and Planner(0.1).plan(holding([])).is_empty()
}

// This follows the copies step by step, as the spec describes them, and uses none of the rules.
test "no step overfills a volume or brings partners together" (seed: Int, count: u8) {
  start = samples.tight(seed, 4, count % 20)
  var homes = copy start.homes
  for move in Planner(2.0, effort: 2_000).plan(start) {
    moving = start.runs[move.run]
    volume = start.volumes[move.to]
    expect not moving.is_immovable and not volume.is_retiring and homes[move.run] != move.to
    expect not volume.fixed_groups.any(group => moving.groups.has(group))

    var held = volume.other_bytes + moving.size
    for id, run in start.runs {
      if homes[id] != move.to { continue }
      held += run.size
      expect not run.groups.any(group => moving.groups.has(group))
    }

    expect held + volume.kept <= volume.allowance
    homes[move.run] = move.to
  }
}

// Every placement that legal moves can reach, found slowly.
fn reachable(start: Layout) -> List<Layout> {
  var found: List<Layout> = [start], seen = Set.of([copy start.homes]), at = 0
  while at < found.size {
    for run in 0..start.runs.size {
      for to in 0..start.volumes.size {
        next = found[at].after([Move { run, to }]) catch _ { continue }
        if seen.has(next.homes) { continue }
        seen.add(next.homes)
        found.push(next)
      }
    }

    at += 1
  }

  found
}

// The goal, in the words of README.md.
fn meets_goal(layout: Layout, tolerance: Int) -> Bool {
  for a, run in layout.runs {
    home = layout.volumes[layout.homes[a]]
    if home.is_retiring or home.fixed_groups.any(group => run.groups.has(group)) { return false }
    for b in 0..a {
      if layout.homes[a] == layout.homes[b] and run.shares_group(layout.runs[b]) { return false }
    }
  }

  var shares = List<(Int, Int)>()
  for id, volume in layout.volumes {
    if volume.is_retiring or (volume.allowance == 0 and volume.kept == 0) { continue }
    if layout.load(id) + volume.kept > volume.allowance { return false }
    shares.push((layout.load(id) + volume.kept, volume.allowance))
  }

  shares.all(a => shares.all(b => 100 * (a.0 * b.1 - b.0 * a.1) <= tolerance * a.1 * b.1))
}

test "on a small layout, the plan reaches the goal if any order of moves does" (seed: Int) {
  start = samples.tight(seed, 3, 6)
  is_possible = reachable(start).any(layout => meets_goal(layout, 10))
  expect meets_goal(start.after(Planner(10.0).plan(start)), 10) == is_possible
}

test "on a small layout, the plan reaches the goal if that can be done with no entry revived" {
  start = samples.with_stale_entries(each(0..400), 3, 5)
  var barred = copy start
  for edit run in barred.runs {
    if run.stale_entry is some(entry) { run.barred.push(entry.volume) }
  }

  end = outcome(start, Planner(20.0).plan(start))
  if reachable(barred).any(layout => meets_goal(layout, 20)) { expect meets_goal(end, 20) }
  expect Planner(20.0).plan(end).is_empty()
}

// What has to be freed in all, worked out without the board.
fn room_lacking(layout: Layout) -> Int {
  var total = 0
  for id, volume in layout.volumes {
    if volume.kept > 0 {
      total += max(layout.load(id) + volume.kept - volume.allowance, 0)
    }
  }

  total
}

test "on a small layout, only separating partners keeps any room from being made" (seed: Int) {
  var start = samples.tight(seed, 3, 6)
  start.volumes[0] = Volume { ..start.volumes[0], kept: 50, is_retiring: false }
  end = start.after(Planner(10.0).plan(start))
  rivals =
    reachable(start).filter(rival => Board(rival).score().clashes <= Board(end).score().clashes)
  expect rivals.all(rival => room_lacking(rival) >= room_lacking(end))
}

test "the search solves layouts that the quick methods can't" {
  var rescued = 0
  for seed in 0..100 {
    start = samples.tight(seed, 3, 7)
    if meets_goal(start.after(Planner(5.0, effort: 0).plan(start)), 5) { continue }
    if meets_goal(start.after(Planner(5.0).plan(start)), 5) { rescued += 1 }
  }

  expect rescued > 0
}

test "thousands of runs on nearly full volumes are planned" {
  var rng = random.new(1)
  var start =
    holding(List.filled_by(12, _ => List.filled_by(200, _ => RunSize(600 + rng.below(400)))))
  for id in 0..12 {
    start.volumes[id].allowance = start.load(id) + 14_000 + rng.below(2_000)
  }

  for id in 0..600 { start.runs[id * 4].groups = [id % 300] }
  start.volumes[0].is_retiring = true
  expect Board(start.after(Planner(0.5).plan(start))).score().is_finished(0.5)
}

test "the largest and smallest amounts can be mixed" (seed: Int) {
  var rng = random.new(seed), start = samples.tight(seed, 4, 8)
  for edit run in start.runs {
    run.size = RunSize([1, run.size, run.size << 51][rng.below(3)])
  }

  for edit volume in start.volumes {
    volume.allowance = [0, 1, volume.allowance, 1 << 57, 1 << 60][rng.below(5)]
    if volume.kept > 0 { volume.kept = [1, volume.kept, 1 << 60][rng.below(3)] }
  }

  expect not Board(start)
    .score()
    .beats(Board(start.after(Planner(0.1, effort: 500).plan(start))).score(), 0.1)
}

test "the plan relieves every volume, though one search only reaches a few of them" {
  var start = holding([[51, 51], [51, 51], [51, 51], [51, 51], []])
  start.volumes[4] = Volume { name: "large", allowance: 10_000, other_bytes: 8_000 }
  expect loads_after(start, Planner(100.0, effort: 40).plan(start)) == [51, 51, 51, 51, 8_204]
}

// Otherwise apply, which plans again after its last move, would do more than plan has shown.
test "a plan leaves nothing for the next one" (seed: Int, count: u8, effort: u8) {
  start = samples.tight(seed, 4, count % 20)
  end = start.after(Planner(2.0, effort).plan(start))
  expect Planner(2.0, effort).plan(end).is_empty()
}
