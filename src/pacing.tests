import ./board { Board }
import ./config { Capacity }
import ./fixtures
import ./samples

// No run of a sample is larger than this.
const limit = 40

fn limited() -> Config {
  Config {
    ..fixtures.config_with(1),
    copy_limit: Capacity { bytes: limit },
    tolerance_percent: 5.0,
  }
}

// Applies again and again, until there's nothing to do. Returns none if it goes around in a circle.
fn settle(start: Layout, next_plan: fn(Layout) -> List<Move>) -> Layout? {
  var now = as_surveyed(start), seen = List<Layout>()
  while not seen.has(now) {
    seen.push(now)
    moves = next_plan(now)
    if moves.is_empty() { return now }
    now = as_surveyed(now.after(moves[..Budget(limited()).moves_that_fit(now, moves)]))
  }

  none
}

fn is_finished(layout: Layout) -> Bool { Board(layout).score().is_finished(5.0) }

test "on a small layout, applies with a limit come to an end, and reach what one without would" {
  var rescued = 0
  for seed in 0..500 {
    start = samples.tight(seed, 3, 7)
    end = settle(start, now => plan(now, limited())) else panic("seed {seed} never ends")
    expect is_finished(end) == is_finished(start.after(planner.plan(start, 5.0)))
    if settle(start, now => planner.plan(now, 5.0)) is none { rescued += 1 }
  }

  expect rescued > 0
}

// With seed 1830, a plan that fits is part of the circle, since a survey puts its runs in a new
// order.
test "applies come to an end even if no search finds a way out of a circle" {
  var given_up = 0
  for seed in 1500..1850 {
    start = samples.tight(seed, 4, 14)
    end = settle(start, now => plan(now, limited(), effort: 0)) else panic("seed {seed} never ends")
    if not planner.plan(end, 5.0, effort: 0).is_empty() { given_up += 1 }
  }

  expect given_up > 0
}

test "the usual plan is kept unless it leads to a circle" (seed: Int) {
  start = as_surveyed(samples.tight(seed, 3, 7))
  usual = planner.plan(start, 5.0)
  expect plan(start, Config { ..limited(), copy_limit: none }) == usual
  if settle(start, now => planner.plan(now, 5.0)) is not none {
    expect plan(start, limited()) == usual
  }
}
