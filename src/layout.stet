// Where the runs are, and the rules that a move has to obey. The planner only proposes moves. Each
// plan, and each move just before it's made, has to pass the checks here.

// An exbibyte. The limit leaves room to add amounts without overflow.
pub const max_bytes = 1 << 60

pub type ByteCount = Int where 0 <= it <= max_bytes
pub type RunSize = Int where 1 <= it <= max_bytes

// Positions in a Layout's lists.
pub type VolumeId = Size
pub type RunId = Size

pub data Volume {
  name: Text,
  allowance: ByteCount,
  other_bytes: ByteCount = 0,     // what it holds apart from runs
  kept: ByteCount = 0,            // room for what expected runs have yet to write
  expected: List<Expected> = [],  // those runs, for the report
  is_retiring: Bool = false,
  fixed_groups: List<Size> = [],  // Each of these groups has a folder here that isn't a run.
}

// An expected run, and what it has yet to write.
pub data Expected { run: Text, kept: ByteCount }

// `held` is what the run's folder has already.
pub fn Volume.keep_room_for(edit self, run: Str, size: ByteCount, held: ByteCount) {
  require @kept + size <= max_bytes

  kept = max(size - held, 0)
  @kept += kept
  @expected.push(Expected { run, kept })
}

pub data Run {
  name: Text,
  size: RunSize,
  is_immovable: Bool = false,   // It's pinned, or has any other reason to stay.
  groups: List<Size> = [],      // Two runs that are in the same group must stay apart.
  barred: List<VolumeId> = [],  // volumes that it can't be moved to
  stale_entry: StaleEntry? = none,
}

// An entry in `expected` that's only ignored because its run is on another volume.
pub data StaleEntry { volume: VolumeId, size: ByteCount }

// `homes` has the volume of each run.
pub data Layout { volumes: List<Volume>, runs: List<Run>, homes: List<VolumeId> }
  where homes.size == runs.size

pub data Move { run: RunId, to: VolumeId }

pub table Refusal | text: Str {
  unknown         | "the run or the volume is gone"
  immovable       | "the run has to stay where it is"
  already_there   | "the run is already there"
  closed          | "the volume can't take the run"
  partner_there   | "the volume has a run that it must stay apart from"
  no_room         | "the volume no longer has room"
}

pub spec fn must_stay_apart(runs: [Run], a: Int, b: Int) -> Bool {
  0 <= a < runs.size
    and 0 <= b < runs.size
    and a != b
    and any group in runs[a].groups { runs[b].groups.has(group) }
}

// The bytes of the runs that are on `volume`.
pub spec fn run_bytes(runs: [Run], homes: [VolumeId], volume: Int) -> Int {
  range_list(0, runs.size).sum(run => if homes.get(run) == volume { runs[run].size } else { 0 })
}

// Whether every volume has all the room that it should keep.
pub spec fn has_kept_room(layout: Layout) -> Bool {
  every id in 0..layout.volumes.size { has_kept_room_on(layout, id) }
}

pub spec fn has_kept_room_on(layout: Layout, id: Int) -> Bool {
  layout.volumes.get(id) is some(volume)
    and volume.kept
      <= max(volume.allowance - volume.other_bytes - run_bytes(layout.runs, layout.homes, id), 0)
}

// Whether `move` may be made while the runs are at `homes`.
pub spec fn is_safe(layout: Layout, homes: [VolumeId], move: Move) -> Bool {
  if move.run >= layout.runs.size or move.to >= layout.volumes.size { return false }
  run = layout.runs[move.run]
  volume = layout.volumes[move.to]
  not run.is_immovable
    and homes.get(move.run) != move.to
    and not volume.is_retiring
    and not run.barred.has(move.to)
    and (every group in run.groups { not volume.fixed_groups.has(group) })
    and (every other in 0..homes.size {
      if must_stay_apart(layout.runs, move.run, other) { homes[other] != move.to }
    })
    and volume.other_bytes + run_bytes(layout.runs, homes, move.to) + volume.kept + run.size
      <= volume.allowance
}

pub fn Run.shares_group(self, other: Run) -> Bool { @groups.any(group => other.groups.has(group)) }

// All that the volume holds, in bytes.
pub fn Layout.load(self, volume: VolumeId) -> Int {
  require volume < @volumes.size
  claim result == @volumes[volume].other_bytes + run_bytes(@runs, @homes, volume)

  var total: Int = @volumes[volume].other_bytes
  for run, home in @homes {
    if home == volume { total += @runs[run].size }
  }

  total
}

// Says why `move` can't be made now, or returns none if it can.
pub fn Layout.refusal(self, move: Move) -> Refusal? {
  claim (result is none) == is_safe(self, @homes, move)

  if move.run >= @runs.size or move.to >= @volumes.size { return :unknown }
  run = @runs[move.run]
  volume = @volumes[move.to]
  if run.is_immovable { return :immovable }
  if @homes[move.run] == move.to { return :already_there }
  if volume.is_retiring or run.barred.has(move.to) { return :closed }
  if run.groups.any(group => volume.fixed_groups.has(group)) { return :partner_there }
  for other, home in @homes {
    if home == move.to and run.shares_group(@runs[other]) { return :partner_there }
  }

  if run.size > volume.allowance - volume.kept - @load(move.to) { return :no_room }
  none
}

// Where the runs are once `moves` have been made.
pub spec fn homes_after(homes: [VolumeId], moves: [Move]) -> [VolumeId] {
  claim result.size == homes.size

  last = moves.last() else return homes
  earlier = homes_after(homes, moves[..moves.size - 1])
  if last.run >= earlier.size { return earlier }
  earlier[..last.run] + [last.to] + earlier[last.run + 1..]
}

pub spec fn is_safe_plan(layout: Layout, moves: [Move]) -> Bool {
  every step in 0..moves.size {
    is_safe(layout, homes_after(layout.homes, moves[..step]), moves[step])
  }
}

// Returns the layout that `moves` lead to. It fails at the first one that breaks a rule.
pub fn Layout.after(self, moves: [Move]) -> Layout {
  claim succeeds == is_safe_plan(self, moves)
  claim if succeeds { result.homes == homes_after(@homes, moves) }

  var now = copy self
  for step, move in moves {
    invariant now.homes == homes_after(@homes, moves[..step])

    if now.refusal(move) is some(reason) { fail reason }
    now.homes[move.run] = move.to
  }

  now
}
