// Moves the runs that can't stay where they are: those beside a partner, then those in room that
// should be kept, and then those on a retiring volume.
import ./board { Board }
import ./layout { RunId, VolumeId }
import ./transfers { Transfer }

// How to choose a run's new volume. `:even` leaves less to level afterward, and `:tight` keeps
// large gaps for the runs that are still to come.
pub type Packing = even | tight

// The most room that could be made on a volume, once that has proved to be too little.
type Reach = Map<VolumeId, Int>

// Moves as many of those runs as it can find a place for.
pub fn clear(edit board: Board, packing: Packing) {
  var reach: Reach = Map()
  runs = misplaced_runs(board)
  clashing = runs.count(run => board.has_partner(run, board.home_of(run)))
  for run in runs[..clashing] {
    if is_misplaced(board, run) { move_away(edit board, run, packing, edit reach) }
  }

  make_kept_room(edit board, packing)
  for run in runs[clashing..] {
    if is_misplaced(board, run) { move_away(edit board, run, packing, edit reach) }
  }
}

// If the run fits nowhere, others make way for it. If that fails too, nothing is moved.
fn move_away(edit board: Board, run: RunId, packing: Packing, edit reach: Reach) {
  mark = board.steps.size
  if packing is :tight and board.destinations(run) is [last] { gather_in_time(edit board, last) }
  if move_directly(edit board, run, packing) { return }
  board.undo_to(mark)

  for to in board.open_volumes().sorted_by(volume => -board.room(volume)) {
    if not board.admits(run, to) { continue }
    if reach.get(to) is some(most) and most < board.size_of(run) { continue }

    if evict_partners(edit board, run, to) {
      make_room(edit board, to, board.size_of(run))
      if board.try_move(run, to) { return }
      reach[to] = board.room(to)
    }

    board.undo_to(mark)
  }
}

// A volume may end up with room to spare, which the next round can give to another.
fn make_kept_room(edit board: Board, packing: Packing) {
  loop {
    mark = board.steps.size
    var reach: Reach = Map()
    for volume in board.open_volumes() {
      if board.lacking(volume) == 0 { continue }

      // This copies least, but may spend a large gap on small runs.
      if packing is :even { make_room(edit board, volume, 0) }
      for run in board.movable[volume].reversed() {
        if board.lacking(board.home_of(run)) > 0 { move_away(edit board, run, packing, edit reach) }
      }

      make_room(edit board, volume, 0)
    }

    if board.steps.size == mark { return }
  }
}

fn is_misplaced(board: Board, run: RunId) -> Bool {
  home = board.home_of(run)
  board.layout.volumes[home].is_retiring or board.has_partner(run, home)
}

// Those beside a partner come first, and then the largest, which are the hardest to place.
fn misplaced_runs(board: Board) -> List<RunId> {
  board.movable
    .flat_map(runs => runs.filter(run => is_misplaced(board, run)))
    .sorted_by(
      run => (
        not board.has_partner(run, board.home_of(run)),
        not board.layout.volumes[board.home_of(run)].is_retiring,
        -board.size_of(run),
      )
    )
}

fn move_directly(edit board: Board, run: RunId, packing: Packing) -> Bool {
  choice = match packing {
    :tight => board.tightest_fit(run)
    :even => board.destinations(run).min_by(volume => {
      F64(board.loads[volume] + board.size_of(run)) / F64(board.layout.volumes[volume].allowance)
    })
  }

  choice is some(to) and board.try_move(run, to)
}

fn evict_partners(edit board: Board, run: RunId, volume: VolumeId) -> Bool {
  for partner in board.movable_partners(run, volume) {
    if not move_directly(edit board, partner, :tight) { return false }
  }

  not board.has_partner(run, volume)
}

// Once the last large gap is used, no run can move at all, and the small gaps are lost. So this
// gathers them first, if together they'd hold all that is stranded.
fn gather_in_time(edit board: Board, last: VolumeId) {
  stranded = board.score().stranded
  var room: i128 = 0
  for volume in board.open_volumes() { room += max(board.room(volume), 0) }
  if stranded <= min(room, i128(board.layout.volumes[last].allowance)) {
    make_room(edit board, last, Int(stranded))
  }
}

// Gathers the other volumes' free space on this one, until it has `bytes` or no more can be had.
fn make_room(edit board: Board, volume: VolumeId, bytes: Int) {
  while board.room(volume) < bytes {
    wanted = bytes - board.room(volume)
    outlets = board.open_volumes()
      .filter(to => to != volume and board.room(to) > 0)
      .sorted_by(to => -board.room(to))
      .map(to => Transfer { from: volume, to, least: 1, wanted, most: board.room(to) })
    if not shift_any(edit board, outlets) { return }
  }
}

fn shift_any(edit board: Board, choices: [Transfer]) -> Bool {
  for transfer in choices {
    if transfers.move_one(edit board, transfer) { return true }
  }

  for transfer in choices {
    if transfers.exchange(edit board, transfer) { return true }
  }

  false
}
