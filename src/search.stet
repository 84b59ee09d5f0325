// Tries every order of moves, shortest first, for the puzzles that the quick methods can't solve.
import ./board { Board, Tolerance }
import ./layout { Move, RunId, VolumeId }

// A placement that the search has reached, by one move from an earlier one.
data Node { parent: Size?, move: Move }

// The runs that aren't where they began, in order, each with its volume.
type Placement = List<(RunId, VolumeId)>

// Makes the moves that lead to the best placement that it finds. It considers about `effort` moves,
// which covers every placement of a small layout. `next_runs` says which runs may move next.
pub fn search(
  edit board: Board,
  tolerance: Tolerance,
  effort: Int,
  next_runs: fn(Board) -> List<RunId> = all_runs,
) {
  mark = board.steps.size
  origins = copy board.layout.homes
  var seen = Set<Placement>.of([[]]), nodes = List<Node>()
  var best: Size? = none, best_score = board.score()
  var current: Size? = none, considered = 0
  while considered < effort and not best_score.is_finished(tolerance) {
    go_to(edit board, mark, nodes, current)
    considered += origins.size * board.loads.size
    depth = board.steps.size
    runs = next_runs(board)
    for run in runs {
      for to in 0..board.loads.size {
        if not board.try_move(run, to) { continue }

        reached = placement(board, mark, origins)
        if not seen.has(reached) {
          seen.add(reached)
          score = board.score()
          if score.beats(best_score, tolerance) { (best, best_score) = (nodes.size, score) }
          nodes.push(Node { parent: current, move: Move { run, to } })
        }

        board.undo_to(depth)
      }
    }

    next = if current is some(at) { at + 1 } else { 0 }
    if next == nodes.size { break }
    current = next
  }

  go_to(edit board, mark, nodes, best)
}

pub fn all_runs(board: Board) -> List<RunId> {
  List.filled_by(board.layout.runs.size, run => RunId(run))
}

// None stands for the placement that the search began with.
fn go_to(edit board: Board, mark: Int, nodes: [Node], target: Size?) {
  var path = List<Move>(), at = target
  while at is some(index) {
    path.push(nodes[index].move)
    at = nodes[index].parent
  }

  board.undo_to(mark)
  for move in reverse path {
    if not board.try_move(move.run, move.to) { panic("the search has made these moves before") }
  }
}

fn placement(board: Board, mark: Int, origins: [VolumeId]) -> Placement {
  var moved = board.steps[mark..]
    .filter(step => board.home_of(step.run) != origins[step.run])
    .map(step => (step.run, board.home_of(step.run)))
  moved.sort()
  moved.dedup()
  moved
}
