// Volume 0 holds runs 0 and 1, volume 1 holds run 2, and volume 2 holds 60 bytes of something else.
fn sample() -> Layout {
  Layout {
    volumes: [
      Volume { name: "a", allowance: 100 },
      Volume { name: "b", allowance: 100 },
      Volume { name: "c", allowance: 100, other_bytes: 60 },
    ],
    runs: [
      Run { name: "x", size: 40, groups: [7] },
      Run { name: "y", size: 41 },
      Run { name: "z", size: 10, groups: [3, 7] },
    ],
    homes: [0, 0, 1],
  }
}

test "a move may fill a volume to its allowance, and not a byte more" {
  expect sample().refusal(Move { run: 0, to: 2 }) is none
  expect sample().refusal(Move { run: 1, to: 2 }) == :no_room
}

test "a move may not take a byte of kept room" {
  var layout = sample()
  layout.volumes[2].kept = 30
  expect layout.refusal(Move { run: 2, to: 2 }) is none
  layout.volumes[2].kept = 31
  expect layout.refusal(Move { run: 2, to: 2 }) == :no_room
}

test "runs of one group are kept apart, whichever of them moves" {
  expect sample().refusal(Move { run: 0, to: 1 }) == :partner_there
  expect sample().refusal(Move { run: 2, to: 0 }) == :partner_there
}

test "pins, bars and retiring volumes refuse a move" {
  var layout = sample()
  layout.runs[0].is_immovable = true
  layout.runs[2].barred = [2]
  layout.volumes[1].is_retiring = true
  expect layout.refusal(Move { run: 0, to: 2 }) == :immovable
  expect layout.refusal(Move { run: 2, to: 2 }) == :closed
  expect layout.refusal(Move { run: 1, to: 1 }) == :closed
  expect layout.refusal(Move { run: 1, to: 0 }) == :already_there
  expect layout.refusal(Move { run: 3, to: 0 }) == :unknown
}

test "each step of a plan is judged where the earlier ones left the runs" {
  (aside, across) = (Move { run: 2, to: 2 }, Move { run: 0, to: 1 })
  expect sample().after([aside, across]).homes == [1, 0, 2]
  expect sample().after([across, aside]) fails :partner_there
}
