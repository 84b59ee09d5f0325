import ./samples { holding }

test "a needless stop is dropped, and so is a round trip" {
  start = holding([[10], [], []])
  expect shorten(start, [Move { run: 0, to: 1 }, Move { run: 0, to: 2 }])
    == [Move { run: 0, to: 2 }]
  expect shorten(start, [Move { run: 0, to: 1 }, Move { run: 0, to: 0 }]).is_empty()
}

test "a stop that makes room is kept" {
  moves: List<Move> = [Move { run: 0, to: 2 }, Move { run: 1, to: 0 }, Move { run: 0, to: 1 }]
  expect shorten(holding([[60], [70], []]), moves) == moves
}

test "a shortened plan is safe, and ends in the same place" (seed: Int, tries: List<(u8, u8)>) {
  start = samples.tight(seed, 4, 6)
  var board = Board(start)
  for (run, to) in tries { _ = board.try_move(run % 6, to % 4) }
  shorter = shorten(start, board.moves())
  expect start.after(shorter) == board.layout and shorter.size <= board.steps.size
}
