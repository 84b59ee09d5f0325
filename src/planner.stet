// Plans the moves for a layout.
import ./board { Board, Tolerance }
import ./clearing { Packing }
import ./layout { Layout, Move, is_safe_plan }
import ./leveling
import ./search
import ./shortcuts

// How many moves a search may consider. This takes about a second.
pub const usual_effort = 2_000_000
pub const small_effort = 50_000  // This covers every placement of seven runs on three volumes.

// A search finds the fewest moves, if it finds any. The quick methods try to copy few bytes.
pub type Approach = quick_methods_first | search_first

// How to plan. `effort` is that of each search.
pub data Planner { tolerance: Tolerance, effort: Int, approach: Approach }

pub fn Planner.new(tolerance: Tolerance, effort: Int = usual_effort) -> Planner {
  Planner { tolerance, effort, approach: :quick_methods_first }
}

// The plan may fall short of the goal, and is empty if nothing can be improved.
pub fn Planner.plan(self, start: Layout) -> List<Move> {
  claim is_safe_plan(start, result)

  usual = @plan_through_entries(start)
  if not usual.any(move => start.revives_entry(move)) { return usual }
  usual_score = Board(outcome(start, usual)).score()
  if usual_score.is_finished(@tolerance) { return usual }

  // The entries that it brings into force may be what keeps it from the goal. But a run that has
  // nowhere else to go still leaves a retiring volume.
  careful = @plan_in_rounds(with_entries_barred(start))
  end = checked_end(start, careful)
  score = Board(end).score()
  if not score.beats(usual_score, @tolerance) or score.stranded > usual_score.stranded {
    return usual
  }

  if careful.is_empty() { return careful }

  whole = careful + @plan(end)
  _ = checked_end(start, whole)
  whole
}

// No move in this layout can bring a stale entry into force.
pub fn with_entries_barred(take layout: Layout) -> Layout {
  for edit run in layout.runs {
    if run.stale_entry is some(entry) { run.barred.push(entry.volume) }
  }

  layout
}

fn Planner.plan_through_entries(self, start: Layout) -> List<Move> {
  claim is_safe_plan(start, result)

  moves = @plan_in_rounds(start)

  // A move that brings a stale entry into force changes the goal, and pins its run. So the plan
  // starts afresh from there, and that move can't be a temporary stop.
  at = moves.find_where(move => start.revives_entry(move)) else return moves
  var first = copy moves[..at + 1]
  if moves[at + 1..].any(later => later.run == moves[at].run) {
    var barred = copy start
    barred.runs[moves[at].run].barred.push(moves[at].to)
    first = @plan_through_entries(barred)
    if first.is_empty() { return first }
  }

  whole = first + @plan_through_entries(outcome(start, first))
  _ = checked_end(start, whole)
  whole
}

// The layout that a survey would find once these moves of a plan have been made.
pub fn outcome(start: Layout, moves: [Move]) -> Layout {
  checked_end(start, moves).with_entries_revived()
}

fn checked_end(start: Layout, moves: [Move]) -> Layout {
  claim is_safe_plan(start, moves)

  start.after(moves) catch refusal { panic("the planner broke a rule: {refusal.text}") }
}

fn Planner.plan_in_rounds(self, start: Layout) -> List<Move> {
  claim is_safe_plan(start, result)

  var moves = List<Move>()
  if @approach is :search_first {
    var board = Board(start)
    search.search(edit board, @tolerance, @effort)
    moves = board.moves()
  }

  // A search may get further from where the last one ended. Apply would find that out when it plans
  // again, so the plan has to show it. Each round improves the layout, so they come to an end.
  loop {
    more = @propose(checked_end(start, moves))
    if more.is_empty() { return moves }
    moves = shortcuts.shorten(start, moves + more)
  }
}

fn Planner.propose(self, start: Layout) -> List<Move> {
  var best = improved(Board(start), :even, @tolerance)

  // Nothing goes back to a retiring volume, so a poor start can only be mended by starting again.
  if best.score().has_misplaced_runs() {
    tight = improved(Board(start), :tight, @tolerance)
    if tight.score().beats(best.score(), @tolerance) { best = tight }
  }

  // The answer may be a few moves on from here, or down a road that was passed by.
  for origin in [copy best, Board(start)] {
    if best.score().is_finished(@tolerance) { break }

    var board = copy origin
    search.search(edit board, @tolerance, @effort)
    if board.steps.size == origin.steps.size { continue }
    found = improved(board, :even, @tolerance)
    if found.score().beats(best.score(), @tolerance) { best = found }
  }

  best.moves()
}

fn improved(take board: Board, packing: Packing, tolerance: Tolerance) -> Board {
  // Each kind of work may open a way for the other.
  loop {
    mark = board.steps.size
    clearing.clear(edit board, packing)
    leveling.level(edit board, tolerance)
    if board.steps.size == mark { return board }
  }
}
