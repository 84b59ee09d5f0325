// Plans the moves for a layout.
import ./board { Board, Tolerance }
import ./layout { Layout, Move, is_safe_plan }
import ./leveling

// The plan may fall short of the goal, and is empty if nothing can be improved.
pub fn plan(start: Layout, tolerance: Tolerance) -> List<Move> {
  claim is_safe_plan(start, result)

  moves = propose(start, tolerance)
  _ = start.after(moves) catch refusal { panic("the planner broke a rule: {refusal.text}") }
  moves
}

fn propose(start: Layout, tolerance: Tolerance) -> List<Move> {
  var board = Board(start)
  leveling.level(edit board, tolerance)
  board.moves()
}
