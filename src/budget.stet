// How much one apply may still copy.
import ./config { Config }
import ./layout { ByteCount, Layout, Move }

// `left` is none if there's no limit.
pub type Budget { pub readonly left: ByteCount? }

pub fn Budget.new(config: Config) -> Budget {
  claim result.left == config.copy_limit?.bytes

  Budget { left: config.copy_limit?.bytes }
}

pub fn Budget.allows(self, size: Int) -> Bool { @left is not some(left) or size <= left }

pub fn Budget.spend(edit self, size: ByteCount) {
  proved require @allows(size)
  claim if old @left is some(had) { size <= had and @left == had - size }

  if edit @left is some(left) { left -= size }
}

// Whether `now` is just what the latest spending left, or is still `first` if there's been none.
pub spec fn is_remainder(first: Budget, now: Budget) -> Bool {
  (Budget.spend never called and now == first)
    or (last Budget.spend(remainder, _) returned _ and now == remainder)
}

spec fn bytes_moved(layout: Layout, moves: [Move]) -> Int {
  moves.sum(move => layout.runs[move.run].size)
}

// How many of the moves come before the first that would go past the limit.
pub fn Budget.moves_that_fit(self, layout: Layout, moves: [Move]) -> Size {
  claim result <= moves.size
  claim if @left is some(limit) { bytes_moved(layout, moves[..result]) <= limit }
  claim if result < moves.size {
    @left is some(limit) and bytes_moved(layout, moves[..result + 1]) > limit
  }

  var left: Int = @left else return moves.size
  for step, move in moves {
    left -= layout.runs[move.run].size
    if left < 0 { return step }
  }

  moves.size
}
