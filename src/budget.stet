// How much one apply may still copy.
import ./config { Config }
import ./layout { ByteCount, Layout, Move }

// `left` is none if there's no limit.
pub type Budget { pub readonly left: ByteCount? }

pub fn Budget.new(config: Config) -> Budget { Budget { left: config.copy_limit?.bytes } }

pub fn Budget.allows(self, size: Int) -> Bool { @left is not some(left) or size <= left }

pub fn Budget.spend(edit self, size: ByteCount) {
  require @allows(size)

  if edit @left is some(left) { left -= size }
}

// How many of the moves come before the first that would go past the limit.
pub fn Budget.moves_that_fit(self, layout: Layout, moves: [Move]) -> Size {
  var left: Int = @left else return moves.size
  for step, move in moves {
    left -= layout.runs[move.run].size
    if left < 0 { return step }
  }

  moves.size
}
