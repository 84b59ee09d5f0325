import ./planner
import ./samples

test "the board allows just what the rules do, and undoes it" (seed: Int, tries: List<(u8, u8)>) {
  start = samples.tight(seed, 4, 9)
  var board = Board(start)
  for (run, to) in tries {
    move = Move { run: run % 9, to: to % 4 }
    is_allowed = board.layout.refusal(move) is none
    expect board.try_move(move.run, move.to) == is_allowed
    expect board.score() == Board(board.layout).score()
  }

  expect start.after(board.moves()) == board.layout
  board.undo_to(0)
  expect board.layout == start and board.movable == Board(start).movable
}

test "the board revives entries just as the rule does, and undoes that" (
  seed: Int,
  tries: List<(u8, u8)>,
) {
  start = samples.with_stale_entries(seed, 4, 9)
  var board = Board(start), now = copy start
  for (run, to) in tries {
    move = Move { run: run % 9, to: to % 4 }
    is_allowed = now.refusal(move) is none
    expect board.try_move(move.run, move.to) == is_allowed
    if is_allowed { now = planner.outcome(now, [move]) }
    fresh = Board(now)
    expect board.loads == fresh.loads and board.movable == fresh.movable
    expect board.score() == fresh.score()
  }

  board.undo_to(0)
  expect board.score() == Board(start).score() and board.movable == Board(start).movable
}

test "the score counts clashes, stranded bytes, overflow and spread" {
  var layout = samples.holding([[60, 45], [30], [7, 8]])
  layout.volumes[2].is_retiring = true
  for run in 0..3 { layout.runs[run].groups = [0] }
  expect Board(layout).score()
    == Score { clashes: 1, lacking: 0, stranded: 15, overflow: 5, spread: 75.0 }
}

test "room is lacking on a volume that's above its allowance, or has none" {
  var layout = samples.holding([[60, 45], [], [30]])
  layout.volumes[1].allowance = 0
  for edit volume in layout.volumes { volume.kept = 20 }
  expect Board(layout).score() is Score { lacking: 45, overflow: 0, .. }
}
