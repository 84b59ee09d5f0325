// Puts a plan's most urgent moves first, since a copy limit may cut it short. The planner goes by
// the same priorities, but only for where a plan ends.
import ./board { Board }
import ./layout { Layout, Move, RunId, is_safe_plan }
import ./planner { Planner, outcome, score_after, small_effort }
import ./reviving { revives_entry, with_entries_barred }
import ./search

// What a move does, most urgent first.
type Purpose = separating | making_room | other

data RankedMove { move: Move, purpose: Purpose }

// This is the planner's own plan, if that's in order already.
pub fn urgent_first(planner: Planner, start: Layout) -> List<Move> {
  claim is_safe_plan(start, result)

  tolerance = planner.tolerance
  usual = planner.plan(start)
  ordered = in_order(planner, start, usual)
  (score, ranks) = (score_after(start, ordered), ranks_of(start, ordered))
  if ranks.is_sorted() and not score_after(start, usual).beats(score, tolerance) { return ordered }

  // An urgent move has to wait, or has taken room that the others needed. Another may do neither.
  var board = Board(with_entries_barred(start))
  search.search(edit board, tolerance, min(planner.effort, small_effort), most_urgent_runs)
  if score.beats(board.score(), tolerance) { return ordered }
  more = planner.plan(outcome(start, board.moves()))
  other = in_order(planner, start, board.moves() + more)
  other_score = score_after(start, other)
  is_sooner = ranks_of(start, other) < ranks and not score.beats(other_score, tolerance)
  if is_sooner or other_score.beats(score, tolerance) { other } else { ordered }
}

// The lower a move's rank, the more urgent it is.
fn ranks_of(start: Layout, moves: [Move]) -> List<Int> {
  var board = Board(start)
  play(edit board, moves).map(step => Int(step.purpose))
}

// Of the runs that can move now, those whose moves are the most urgent.
fn most_urgent_runs(board: Board) -> List<RunId> {
  free = search.all_runs(board).filter(run => not board.destinations(run).is_empty())
  partners = free.filter(run => board.has_partner(run, board.home_of(run)))
  if not partners.is_empty() { return partners }
  in_kept_room = free.filter(run => board.lacking(board.home_of(run)) > 0)
  if in_kept_room.is_empty() { free } else { in_kept_room }
}

// If the rest of the plan can't follow its urgent moves, that's planned again.
fn in_order(planner: Planner, start: Layout, planned: [Move]) -> List<Move> {
  claim is_safe_plan(start, result)

  var ordered = List<Move>(), rest = copy planned
  for purpose in [Purpose.separating, :making_room] {
    now = outcome(start, ordered)
    var board = Board(now)
    steps = rehearse(edit board, rest)
    count = steps.count(step => step.purpose == purpose)
    if steps[..count].all(step => step.purpose == purpose) {
      ordered.extend(rest[..count])
      rest.remove_range(0, count)
      continue
    }

    first = moves_for(edit board, purpose, rest)
    rest = remainder(edit board, rest, first) else planner.plan(outcome(now, first))
    ordered.append(first)
  }

  ordered.append(rest)
  _ = outcome(start, ordered)  // This checks the plan.
  ordered
}

// Returns moves that do as much for that purpose as the plan does. Any other move among them is
// there to make way.
fn moves_for(edit board: Board, purpose: Purpose, planned: [Move]) -> List<Move> {
  var pending = needed_steps(edit board, purpose, planned)
  while not pending.is_empty() {
    if pending[0].purpose != purpose
        and direct_move(edit board, purpose, moves_of(pending), planned) is some(move) {
      pending = needed_steps(edit board, purpose, [move] + moves_of(pending))
    }

    next = pending.remove(0).move
    _ = board.try_move(next.run, next.to)
  }

  moves = board.moves()
  board.undo_to(0)
  moves
}

// Leaves out each move that has another purpose, unless a later one depends on it.
fn needed_steps(edit board: Board, purpose: Purpose, moves: [Move]) -> List<RankedMove> {
  mark = board.steps.size
  var steps = rehearse(edit board, moves)
  loop {
    size_before = steps.size
    _ = play(edit board, moves_of(steps))
    for at in reverse 0..size_before {
      board.undo_to(mark + at)
      if steps[at].purpose != purpose and board.allows(moves_of(steps[at + 1..])) {
        _ = steps.remove(at)
      }
    }

    if steps.size == size_before { return steps }
  }
}

// A move that serves the purpose at once, and does no harm to the `pending` work. One that takes
// its run to where the plan would is the least likely to upset the rest.
fn direct_move(edit board: Board, purpose: Purpose, pending: [Move], planned: [Move]) -> Move? {
  var choices = List<Move>()
  for run in 0..board.layout.runs.size {
    if purpose_of(board, run) != purpose { continue }
    for to in board.destinations(run) { choices.push(Move { run, to }) }
  }

  own = Set.of(planned)
  choices.retain(move => own.has(move) or not revives_entry(board.layout, move))
  choices.sort_by(move => {
    gap = board.room(move.to) + board.revived[move.to]  // as if no entry had been revived
    (not own.has(move), board.size_of(move.run), -gap)
  })

  left = work_after(edit board, purpose, pending)
  for move in choices {
    if board.allows([move]) and work_after(edit board, purpose, [move] + pending) <= left {
      return move
    }
  }

  none
}

// What's left of the plan once `first` have been made, if it can still be finished from there.
fn remainder(edit board: Board, planned: [Move], first: [Move]) -> List<Move>? {
  var rest = copy planned
  for move in first {
    at = try rest.find(move)
    rest = rest[..at].filter(earlier => earlier.run != move.run) + rest[at + 1..]
  }

  if board.allows(first + rest) { rest } else { none }
}

fn moves_of(steps: [RankedMove]) -> List<Move> { steps.map(step => step.move) }

// How much of that work the moves would leave.
fn work_after(edit board: Board, purpose: Purpose, moves: [Move]) -> i128 {
  mark = board.steps.size
  _ = play(edit board, moves)
  score = board.score()
  board.undo_to(mark)
  if purpose is :separating { i128(score.clashes) } else { score.lacking }
}

// Like `play`, but it leaves the board as it was.
fn rehearse(edit board: Board, moves: [Move]) -> List<RankedMove> {
  mark = board.steps.size
  steps = play(edit board, moves)
  board.undo_to(mark)
  steps
}

// Makes those of the moves that are allowed, and returns them.
fn play(edit board: Board, moves: [Move]) -> List<RankedMove> {
  var steps = List<RankedMove>()
  for move in moves {
    purpose = purpose_of(board, move.run)
    if board.try_move(move.run, move.to) { steps.push(RankedMove { move, purpose }) }
  }

  steps
}

// What any move of that run would do now.
fn purpose_of(board: Board, run: RunId) -> Purpose {
  home = board.home_of(run)
  if board.has_partner(run, home) { return :separating }
  if board.lacking(home) > 0 { :making_room } else { :other }
}
