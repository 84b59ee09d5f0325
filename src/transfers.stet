// Ways to shift some bytes from one volume to another.
import ./board { Board }
import ./layout { RunId, VolumeId }

// A request to shift about `wanted` bytes. Any net amount from `least` to `most` will do.
pub data Transfer { from: VolumeId, to: VolumeId, least: Int, wanted: Int, most: Int }

fn Transfer.accepts(self, bytes: Int) -> Bool { @least <= bytes <= @most }

// Moves the one run that comes closest. Returns false if none will do.
pub fn move_one(edit board: Board, transfer: Transfer) -> Bool {
  candidates = board.movable[transfer.from].filter(
    run => transfer.accepts(board.size_of(run)) and board.can_move(run, transfer.to)
  )
  best = candidates.min_by(run => (board.size_of(run) - transfer.wanted).abs()) else return false
  board.try_move(best, transfer.to)
}

// One run goes across, and `back` are the runs that come the other way.
data Exchange { out: RunId, back: List<RunId> }

// Exchanges a run for smaller ones, with temporary stops if it needs them. It prefers the exchange
// that does most for the bytes that it copies. Returns false if none will do.
pub fn exchange(edit board: Board, transfer: Transfer) -> Bool {
  var offers = possible_exchanges(board, transfer)
  offers.retain(offer => transfer.accepts(offer.net_bytes(board)))
  offers.sort_by(offer => -offer.worth(board, transfer.wanted))
  for offer in offers {
    mark = board.steps.size
    if carry_out(edit board, offer, transfer) { return true }
    board.undo_to(mark)
  }

  false
}

fn total_size(board: Board, runs: [RunId]) -> Int { runs.sum(run => board.size_of(run)) }

fn Exchange.net_bytes(self, board: Board) -> Int { board.size_of(@out) - total_size(board, @back) }

fn Exchange.worth(self, board: Board, wanted: Int) -> F64 {
  gain = wanted - (@net_bytes(board) - wanted).abs()
  F64(gain) / F64(board.size_of(@out) + total_size(board, @back))
}

// For each run, this suggests the two single runs that are nearest to a fair return, and a handful
// that add up to one. Its partners have to come back in any case.
fn possible_exchanges(board: Board, transfer: Transfer) -> List<Exchange> {
  returnable = board.movable[transfer.to].filter(
    run => board.admits(run, transfer.from) and not board.has_partner(run, transfer.from)
  )
  room_elsewhere = board.open_volumes()
      .filter_map(volume => if volume == transfer.to { none } else { board.room(volume) })
      .max()
    else 0

  var offers = List<Exchange>()
  for out in board.movable[transfer.from] {
    if not board.admits(out, transfer.to) { continue }
    partners = board.movable_partners(out, transfer.to)
    if not partners.is_empty() { offers.push(Exchange { out, back: partners }) }

    // If `out` doesn't fit yet, the others go first, and so need room somewhere.
    fits = board.size_of(out) <= board.room(transfer.to)
    pool = if fits { returnable[..] } else { no_larger(board, returnable, room_elsewhere) }
    fair = board.size_of(out) - total_size(board, partners) - min(transfer.wanted, transfer.most)
    smaller = no_larger(board, pool, fair)
    if smaller.last() is some(run) { offers.push(Exchange { out, back: partners + [run] }) }
    if pool.get(smaller.size) is some(run) { offers.push(Exchange { out, back: partners + [run] }) }

    several = handful(board, pool, fair, max(transfer.most - transfer.wanted, 0))
    if several.size > 1 { offers.push(Exchange { out, back: partners + several }) }
  }

  offers
}

// The start of a list that's in order of size.
fn no_larger(board: Board, runs: [RunId], size: Int) -> [RunId] {
  runs[..runs.partition_point(run => board.size_of(run) <= size)]
}

// Picks runs, largest first, that add up to about `bytes`. If they're more than `slack` short, it
// adds the smallest one that's left.
fn handful(board: Board, pool: [RunId], bytes: Int, slack: Int) -> List<RunId> {
  var picked = List<RunId>(), missing = bytes, end = pool.size
  loop {
    count = no_larger(board, pool[..end], missing).size
    if count == 0 { break }
    end = count - 1
    picked.push(pool[end])
    missing -= board.size_of(pool[end])
  }

  if missing > slack and end > 0 { picked.push(pool[0]) }
  picked
}

// Finds an order for the exchange's moves. If it returns false, some of them may have been made.
fn carry_out(edit board: Board, offer: Exchange, transfer: Transfer) -> Bool {
  for run in offer.back {
    if board.can_move(offer.out, transfer.to) { break }
    if board.try_move(run, transfer.from) { continue }

    // The tightest stop leaves the roomier ones for other runs.
    stop = board.tightest_fit(run) else return false
    _ = board.try_move(run, stop)
  }

  if not board.try_move(offer.out, transfer.to) { return false }
  for run in offer.back {
    if board.home_of(run) != transfer.from and not board.try_move(run, transfer.from) {
      return false
    }
  }

  true
}
