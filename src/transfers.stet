// Ways to shift some bytes from one volume to another.
import ./board { Board }
import ./layout { VolumeId }

// A request to shift about `wanted` bytes. Any net amount from `least` to `most` will do.
pub data Transfer { from: VolumeId, to: VolumeId, least: Int, wanted: Int, most: Int }

fn Transfer.accepts(self, bytes: Int) -> Bool { @least <= bytes <= @most }

// Moves the one run that comes closest. Returns false if none will do.
pub fn move_one(edit board: Board, transfer: Transfer) -> Bool {
  candidates = board.movable[transfer.from]
    .filter(run => transfer.accepts(board.size_of(run)) and board.can_move(run, transfer.to))
  best = candidates.min_by(run => (board.size_of(run) - transfer.wanted).abs()) else return false
  board.try_move(best, transfer.to)
}
