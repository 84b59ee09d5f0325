// Levels the load, by shifting bytes from fuller volumes to emptier ones.
import ./board { Board, Tolerance }
import ./layout { VolumeId }
import ./transfers { Transfer }

data Gap { from: VolumeId, to: VolumeId, points: F64 }

// Narrows gaps, widest first, until it can't or needn't.
pub fn level(edit board: Board, tolerance: Tolerance) {
  while narrow_a_gap(edit board, tolerance) {}
}

fn narrow_a_gap(edit board: Board, tolerance: Tolerance) -> Bool {
  gaps = wide_gaps(board, tolerance)
  mean = mean_fullness(board)
  for gap in gaps {
    // A run that's too small to matter is also cheap to move.
    transfer = worth_copying(board, gap, transfer_for(board, gap, mean), tolerance)
    if transfers.move_one(edit board, Transfer { ..transfer, least: 1 }) { return true }
  }

  for gap in gaps {
    transfer = worth_copying(board, gap, transfer_for(board, gap, mean), tolerance)
    if transfers.exchange(edit board, transfer) { return true }
  }

  false
}

// The pairs of volumes that are too far apart, widest first. Any gap is too wide if its fuller
// volume is above its allowance.
fn wide_gaps(board: Board, tolerance: Tolerance) -> List<Gap> {
  open = board.open_volumes()
  var gaps = List<Gap>()
  for from in open {
    for to in open {
      if board.room(to) <= 0 or not board.share(from).exceeds(board.share(to)) { continue }
      points = board.share(from).points_above(board.share(to))
      if points > tolerance or board.room(from) < 0 { gaps.push(Gap { from, to, points }) }
    }
  }

  gaps.sort_by(gap => -gap.points)
  gaps
}

fn mean_fullness(board: Board) -> F64 {
  var load = 0.0, allowance = 0.0
  for volume in board.open_volumes() {
    load += F64(board.loads[volume])
    allowance += F64(board.layout.volumes[volume].allowance)
  }

  100.0 * load / allowance
}

fn transfer_for(board: Board, gap: Gap, mean: F64) -> Transfer {
  from_allowance = board.layout.volumes[gap.from].allowance
  to_allowance = board.layout.volumes[gap.to].allowance

  // Each of the two has to end up strictly between where they are now. That never widens the
  // spread, and always lowers the sum of load² / allowance, so leveling comes to an end.
  cross = i128(board.loads[gap.from]) * to_allowance - i128(board.loads[gap.to]) * from_allowance
  most = min(Int((cross - 1) / max(from_allowance, to_allowance)), board.room(gap.to))

  // A volume that's taken past the mean would have to be corrected again later.
  to_mean = min(
    (board.fullness(gap.from) - mean) * F64(from_allowance),
    (mean - board.fullness(gap.to)) * F64(to_allowance),
  ) / 100.0
  wanted = if to_mean >= 1.0 { to_mean } else { gap.points * bytes_per_point(board, gap) }
  Transfer { from: gap.from, to: gap.to, least: 1, wanted: whole_bytes(wanted), most }
}

// An exchange, or a move that overshoots, may copy far more than it gains. So it has to close the
// gap, or narrow it by half the tolerance, unless it relieves a volume that's above its allowance.
fn worth_copying(board: Board, gap: Gap, transfer: Transfer, tolerance: Tolerance) -> Transfer {
  if board.room(gap.from) < 0 { return transfer }
  remaining = max(gap.points - tolerance / 2.0, tolerance)
  rate = bytes_per_point(board, gap)
  Transfer {
    ..transfer,
    least: max(transfer.least, whole_bytes((gap.points - remaining) * rate)),
    most: min(transfer.most, whole_bytes((gap.points + remaining) * rate)),
  }
}

// How many bytes have to be shifted to narrow the gap by one percentage point.
fn bytes_per_point(board: Board, gap: Gap) -> F64 {
  0.01 / (
    1.0 / F64(board.layout.volumes[gap.from].allowance)
      + 1.0 / F64(board.layout.volumes[gap.to].allowance)
  )
}

fn whole_bytes(bytes: F64) -> Int {
  bytes.round().to_int() else panic("a share of a volume's load fits in an Int")
}
