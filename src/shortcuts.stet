// Takes needless stops out of a plan. The planner improves a layout bit by bit, so it may move a
// run twice where once would have done.
import ./board { Board }
import ./layout { Layout, Move }

// Returns a plan that leads to the same placement, and is no longer.
pub fn shorten(start: Layout, take moves: List<Move>) -> List<Move> {
  var board = Board(start)
  loop {
    size_before = moves.size
    board.undo_to(0)
    while moves.get(board.steps.size) is some(move) {
      at = board.steps.size
      if without_stop(edit board, moves[at..]) is some(rest) {
        moves.truncate(at)
        moves.extend(rest)
      } else if not board.try_move(move.run, move.to) {
        panic("each move of a plan is allowed")
      }
    }

    if moves.size == size_before { return moves }
  }
}

// If the first move's run moves again, this tries to send it straight there, either now or then.
fn without_stop(edit board: Board, moves: [Move]) -> List<Move>? {
  run = moves[0].run
  again = 1 + try moves[1..].find_where(move => move.run == run)
  onward = moves[again]
  between = copy moves[1..again]
  choices: List<List<Move>> = if onward.to == board.home_of(run) {
    [between]
  } else {
    [[onward] + between, between + [onward]]
  }

  for choice in choices {
    if board.allows(choice) { return choice + moves[again + 1..] }
  }

  none
}
