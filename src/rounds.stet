// Improves a layout round by round, with the quick methods and the search, until neither helps.
import ./board { Board, Tolerance }
import ./clearing { Packing }
import ./layout { Layout, Move, is_safe_plan }
import ./leveling
import ./planner { Planner, checked_end }
import ./reviving { with_entries_ignored }
import ./search
import ./shortcuts

pub fn find_moves(planner: Planner, start: Layout) -> List<Move> {
  claim is_safe_plan(start, result)

  // The quick methods count on a move shifting just its run's size, and on that run staying free.
  plain = with_entries_ignored(start)
  var moves = List<Move>()
  if planner.approach is :search_first {
    var board = Board(plain)
    search.search(edit board, planner.tolerance, planner.effort)
    moves = board.moves()
  }

  // A search may get further from where the last one ended. Apply would find that out when it plans
  // again, so the plan has to show it. Each round improves the layout, so they come to an end.
  loop {
    more = propose(planner, checked_end(plain, moves))
    if more.is_empty() { return moves }
    moves = shortcuts.shorten(plain, moves + more)
  }
}

fn propose(planner: Planner, start: Layout) -> List<Move> {
  tolerance = planner.tolerance
  var best = improved(Board(start), :even, tolerance)

  // Nothing goes back to a retiring volume, so a poor start can only be mended by starting again.
  if best.score().has_misplaced_runs() {
    tight = improved(Board(start), :tight, tolerance)
    if tight.score().beats(best.score(), tolerance) { best = tight }
  }

  // The answer may be a few moves on from here, or down a road that was passed by.
  for origin in [copy best, Board(start)] {
    if best.score().is_finished(tolerance) { break }

    var board = copy origin
    search.search(edit board, tolerance, planner.effort)
    if board.steps.size == origin.steps.size { continue }
    found = improved(board, :even, tolerance)
    if found.score().beats(best.score(), tolerance) { best = found }
  }

  best.moves()
}

fn improved(take board: Board, packing: Packing, tolerance: Tolerance) -> Board {
  // Each kind of work may open a way for the other.
  loop {
    mark = board.steps.size
    clearing.clear(edit board, packing)
    leveling.level(edit board, tolerance)
    if board.steps.size == mark { return board }
  }
}
