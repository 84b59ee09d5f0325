// Plans the moves for a layout. The rounds find the moves, but take no account of stale entries, so
// this has them start again wherever a move revives one.
import ./board { Board, Score, Tolerance }
import ./layout { Layout, Move, is_safe_plan }
import ./reviving { revives_entry, with_entries_barred, with_entries_revived }
import ./rounds

// How many moves a search may consider. This takes about a second.
pub const usual_effort = 2_000_000
pub const small_effort = 50_000  // This covers every placement of seven runs on three volumes.

// A search finds the fewest moves, if it finds any. The quick methods try to copy few bytes.
pub type Approach = quick_methods_first | search_first

// How to plan. `effort` is that of each search.
pub data Planner { tolerance: Tolerance, effort: Int, approach: Approach }

pub fn Planner.new(tolerance: Tolerance, effort: Int = usual_effort) -> Planner {
  Planner { tolerance, effort, approach: :quick_methods_first }
}

// The plan may fall short of the goal, and is empty if nothing can be improved.
pub fn Planner.plan(self, start: Layout) -> List<Move> {
  claim is_safe_plan(start, result)

  usual = @plan_through_entries(start)
  if not usual.any(move => revives_entry(start, move)) { return usual }
  usual_score = score_after(start, usual)
  if usual_score.is_finished(@tolerance) { return usual }

  // The entries that it revives may be what keeps it from the goal. But a run that has
  // nowhere else to go still leaves a retiring volume.
  careful = rounds.find_moves(self, with_entries_barred(start))
  end = checked_end(start, careful)
  score = Board(end).score()
  if not score.beats(usual_score, @tolerance) or score.stranded > usual_score.stranded {
    return usual
  }

  if careful.is_empty() { return careful }

  whole = careful + @plan(end)
  _ = checked_end(start, whole)
  whole
}

// A move that revives an entry changes the goal, and its run has to stay. So the plan starts afresh
// from there, and that move can't be a temporary stop.
fn Planner.plan_through_entries(self, start: Layout) -> List<Move> {
  claim is_safe_plan(start, result)

  moves = rounds.find_moves(self, start)
  at = moves.find_where(move => revives_entry(start, move)) else return moves
  var first = copy moves[..at + 1]
  if moves[at + 1..].any(later => later.run == moves[at].run) {
    var barred = copy start
    barred.runs[moves[at].run].barred.push(moves[at].to)
    first = @plan_through_entries(barred)
    if first.is_empty() { return first }
  }

  whole = first + @plan_through_entries(outcome(start, first))
  _ = checked_end(start, whole)
  whole
}

// The layout that a survey would find once these moves of a plan have been made.
pub fn outcome(start: Layout, moves: [Move]) -> Layout {
  with_entries_revived(checked_end(start, moves))
}

pub fn score_after(start: Layout, moves: [Move]) -> Score { Board(outcome(start, moves)).score() }

pub fn checked_end(start: Layout, moves: [Move]) -> Layout {
  claim is_safe_plan(start, moves)

  start.after(moves) catch refusal { panic("the planner broke a rule: {refusal.text}") }
}
