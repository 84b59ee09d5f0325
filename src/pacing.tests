import random
import ./board { Board }
import ./config { Capacity }
import ./fixtures
import ./layout { RunSize, Volume }
import ./samples

// No run of a sample is larger than this.
const limit = 40

fn limited() -> Config {
  Config {
    ..fixtures.config_with(1),
    copy_limit: Capacity { bytes: limit },
    tolerance_percent: 5.0,
  }
}

// Applies again and again, until there's nothing to do. Returns none if it goes around in a circle.
fn settle(start: Layout, next_plan: fn(Layout) -> List<Move>) -> Layout? {
  var now = as_surveyed(start), seen = List<Layout>()
  while not seen.has(now) {
    seen.push(now)
    moves = next_plan(now)
    if moves.is_empty() { return now }
    now = as_surveyed(now.after(moves[..Budget(limited()).moves_that_fit(now, moves)]))
  }

  none
}

fn is_finished(layout: Layout) -> Bool { Board(layout).score().is_finished(5.0) }

test "on a small layout, applies with a limit come to an end, and reach the goal if urgency allows" {
  var rescued = 0
  for seed in 0..500 {
    start = samples.tight(seed, 3, 7)
    end = settle(start, now => choose_moves(now, limited())) else panic("seed {seed} never ends")
    if is_finished(end) != is_finished(start.after(Planner(5.0).plan(start))) {
      expect not is_finished(end) and not can_finish_in_order(start)
    }

    if settle(start, now => Planner(5.0).plan(now)) is none { rescued += 1 }
  }

  expect rescued > 0
}

test "applies come to an end where a retiring volume holds more than the others can take" {
  var rng = random.new(each(0..20))
  for _ in 0..100 {
    var start = samples.holding(
      [2, 2, 4].map(count => List.filled_by(count, _ => RunSize(15 + rng.below(26))))
    )
    start.volumes[2].is_retiring = true
    expect settle(start, now => choose_moves(now, limited())) is not none
  }
}

// With seed 1830, a plan that fits is part of the circle, since a survey puts its runs in a new
// order.
test "applies come to an end even if no search finds a way out of a circle" {
  var given_up = 0
  for seed in 1500..1850 {
    start = samples.tight(seed, 4, 14)
    end = settle(start, now => choose_moves(now, limited(), effort: 0))
      else panic("seed {seed} never ends")
    if not Planner(5.0, effort: 0).plan(end).is_empty() { given_up += 1 }
  }

  expect given_up > 0
}

test "the usual plan is kept unless it leads to a circle" (seed: Int) {
  start = as_surveyed(samples.tight(seed, 3, 7))
  expect choose_moves(start, Config { ..limited(), copy_limit: none }) == Planner(5.0).plan(start)
  if settle(start, now => urgency.urgent_first(Planner(5.0), now)) is not none {
    expect choose_moves(start, limited()) == urgency.urgent_first(Planner(5.0), start)
  }
}

// The work that's urgent, in the words of README.md: partners that are together, and lacking room.
fn urgent_work(layout: Layout) -> [Int; 2] {
  var pairs = 0, lacking = 0
  for a, run in layout.runs {
    home = layout.homes[a]
    pairs += layout.volumes[home].fixed_groups.count(group => run.groups.has(group))
    for b in 0..a {
      if layout.homes[b] == home and run.shares_group(layout.runs[b]) { pairs += 1 }
    }
  }

  for id, volume in layout.volumes {
    if volume.kept > 0 {
      lacking += max(layout.load(id) + volume.kept - volume.allowance, 0)
    }
  }

  [pairs, lacking]
}

// The most urgent kind of work that a move does. It's 2 if it does neither.
fn kind_of_work(before: Layout, after: Layout) -> Int {
  [0, 1].find_where(kind => urgent_work(after)[kind] < urgent_work(before)[kind]) else 2
}

// Whether the goal can be reached by always making one of the most urgent moves that are possible.
fn can_finish_in_order(start: Layout) -> Bool {
  var pending: List<Layout> = [start], seen = Set.of([copy start.homes])
  while pending.pop() is some(now) {
    if is_finished(now) { return true }
    var choices = List<Layout>()
    for run in 0..now.runs.size {
      for to in 0..now.volumes.size {
        choices.push(now.after([Move { run, to }]) catch _ { continue })
      }
    }

    kind = choices.map(next => kind_of_work(now, next)).min()
    for next in choices {
      if kind_of_work(now, next) != kind or seen.has(next.homes) { continue }
      seen.add(next.homes)
      pending.push(next)
    }
  }

  false
}

// How much of that kind of work the moves would leave. It's none unless they're safe.
fn work_after(start: Layout, moves: [Move], kind: Int) -> Int? {
  urgent_work(start.after(moves) catch _ { return none })[kind]
}

// The first of `moves` does none of that kind of work, and the last does some.
fn expect_first_is_needed(now: Layout, moves: [Move], kind: Int) {
  left = work_after(now, moves, kind)
  expect work_after(now, moves[1..], kind) != left
  for run in 0..now.runs.size {
    for to in 0..now.volumes.size {
      move = Move { run, to }
      at_once = work_after(now, [move], kind) else continue
      if at_once == urgent_work(now)[kind] { continue }
      expect at_once != left
      expect work_after(now, [move] + moves.filter(other => other.run != run), kind) != left
    }
  }
}

test "under a limit, a move only comes before more urgent work that can't do without it" {
  var needed = 0
  for seed in 0..1500 {
    var now = samples.tight(seed, 3, 6)
    if seed % 2 == 0 {
      now.volumes[0] = Volume { ..now.volumes[0], kept: 40, is_retiring: false }
    }

    moves = choose_moves(now, limited())
    layouts = List.filled_by(moves.size + 1, count => outcome(now, moves[..count]))
    kinds = List.filled_by(moves.size, step => kind_of_work(layouts[step], layouts[step + 1]))
    for step, own in kinds {
      kind = kinds[step..].min() else panic("there's this one")
      if kind == own { continue }
      last = kinds.find_last_where(other => other == kind) else panic("it was just found")
      expect_first_is_needed(layouts[step], moves[step..last + 1], kind)
      needed += 1
    }
  }

  expect needed > 0
}
