// The planner's scratch copy of a layout. It makes and undoes moves quickly, and scores the result.
import ./layout { Layout, Move, RunId, VolumeId }
import ./shares { Share }

// How far apart the fullest and the emptiest volume may be, in percentage points. With no lower
// limit, the planner would copy whole runs to gain single bytes.
pub type Tolerance = F64 where 0.1 <= it <= 100.0

pub data Step { run: RunId, from: VolumeId, to: VolumeId }

// What is still wrong with a layout, most important first.
pub data Score {
  clashes: Int,    // runs that have to leave so that no partners share a volume
  lacking: i128,   // bytes that have to be freed on volumes that keep room
  stranded: i128,  // bytes of runs on retiring volumes
  overflow: i128,  // bytes above the other volumes' allowances
  spread: F64,     // percentage points between the fullest open volume and the emptiest
}

pub fn Score.has_misplaced_runs(self) -> Bool { @clashes > 0 or @lacking > 0 or @stranded > 0 }

pub fn Score.is_finished(self, tolerance: Tolerance) -> Bool {
  not @has_misplaced_runs() and @overflow == 0 and @spread <= tolerance
}

// Whether this is enough of an improvement to be worth more copying.
pub fn Score.beats(self, other: Score, tolerance: Tolerance) -> Bool {
  mine = (@clashes, @lacking, @stranded, @overflow)
  theirs = (other.clashes, other.lacking, other.stranded, other.overflow)
  if mine != theirs { return mine < theirs }
  other.spread > tolerance
    and @spread < other.spread
    and @spread <= max(other.spread - tolerance / 2.0, tolerance)
}

pub type Board {
  pub readonly layout: Layout,              // Moves only change its homes.
  pub readonly loads: List<Int>,            // Kept room counts as load.
  pub readonly revived: List<Int>,          // how much of each load is kept for revived entries
  pub readonly movable: List<List<RunId>>,  // each volume's runs that can move, smallest first
  pub readonly steps: List<Step> = [],
  members: Map<(Size, VolumeId), Int> = Map(),  // how many runs of a group are on a volume
  clashes: Int = 0,
}

pub fn Board.new(layout: Layout) -> Board {
  var board = Board {
    layout,
    loads: layout.volumes.map(volume => volume.other_bytes + volume.kept),
    revived: List.filled(layout.volumes.size, 0),
    movable: List.filled(layout.volumes.size, List<RunId>()),
  }

  // A group's fixed folders on one volume count as one, since no move could separate them.
  for id, volume in layout.volumes {
    for group in volume.fixed_groups { board.members[(group, id)] = 1 }
  }

  for run, home in layout.homes { board.put_down(run, home) }
  board
}

pub fn Board.size_of(self, run: RunId) -> Int { @layout.runs[run].size }

pub fn Board.home_of(self, run: RunId) -> VolumeId { @layout.homes[run] }

// This is negative for a volume that's above its allowance, or lacks room that it should keep.
pub fn Board.room(self, volume: VolumeId) -> Int {
  @layout.volumes[volume].allowance - @loads[volume]
}

fn Board.kept(self, volume: VolumeId) -> Int { @layout.volumes[volume].kept + @revived[volume] }

// How much has to be freed before the volume has all the room that it should keep.
pub fn Board.lacking(self, volume: VolumeId) -> Int {
  if @kept(volume) > 0 { max(-@room(volume), 0) } else { 0 }
}

// The volumes that can be given runs.
pub fn Board.open_volumes(self) -> List<VolumeId> {
  var open = List<VolumeId>()
  for id, volume in @layout.volumes {
    if not volume.is_retiring and volume.allowance > 0 { open.push(id) }
  }

  open
}

// How full an open volume is.
pub fn Board.share(self, volume: VolumeId) -> Share {
  Share { load: @loads[volume], allowance: @layout.volumes[volume].allowance }
}

// The same as a percentage. It's rounded, so it mustn't be used to judge whether volumes are level.
pub fn Board.fullness(self, volume: VolumeId) -> F64 {
  100.0 * F64(@loads[volume]) / F64(@layout.volumes[volume].allowance)
}

// Whether `volume` holds a run or a fixed folder that `run` must stay apart from.
pub fn Board.has_partner(self, run: RunId, volume: VolumeId) -> Bool {
  itself = if @home_of(run) == volume { 1 } else { 0 }
  @layout.runs[run].groups.any(group => (@members.get((group, volume)) else 0) > itself)
}

pub fn Board.movable_partners(self, run: RunId, volume: VolumeId) -> List<RunId> {
  if not @has_partner(run, volume) { return [] }
  @movable[volume].filter(
    other => other != run and @layout.runs[run].shares_group(@layout.runs[other])
  )
}

fn Board.is_movable(self, run: RunId) -> Bool {
  not @layout.runs[run].is_immovable and @revived_room(run) is none
}

// The room that's kept for the run's stale entry. It's none unless the run has revived one.
fn Board.revived_room(self, run: RunId) -> Int? {
  entry = try @layout.runs[run].stale_entry
  if entry.volume == @home_of(run) { max(entry.size - @size_of(run), 0) } else { none }
}

// Whether the run could go there, if other runs made way.
pub fn Board.admits(self, run: RunId, to: VolumeId) -> Bool {
  @is_movable(run)
    and @home_of(run) != to
    and not @layout.volumes[to].is_retiring
    and not @layout.runs[run].barred.has(to)
}

pub fn Board.can_move(self, run: RunId, to: VolumeId) -> Bool {
  @size_of(run) <= @room(to) and @admits(run, to) and not @has_partner(run, to)
}

// The volumes that the run can move to now.
pub fn Board.destinations(self, run: RunId) -> List<VolumeId> {
  @open_volumes().filter(volume => @can_move(run, volume))
}

pub fn Board.tightest_fit(self, run: RunId) -> VolumeId? {
  @destinations(run).min_by(volume => @room(volume))
}

// Makes the move if it's allowed, and says whether it was.
pub fn Board.try_move(edit self, run: RunId, to: VolumeId) -> Bool {
  if not @can_move(run, to) { return false }
  @steps.push(Step { run, from: @home_of(run), to })
  @pick_up(run)
  @put_down(run, to)
  true
}

// Whether all the moves can be made, in that order. This leaves the board as it was.
pub fn Board.allows(edit self, moves: [Move]) -> Bool {
  mark = @steps.size
  for move in moves {
    if not @try_move(move.run, move.to) { break }
  }

  is_allowed = @steps.size == mark + moves.size
  @undo_to(mark)
  is_allowed
}

// Undoes all but the first `count` steps.
pub fn Board.undo_to(edit self, count: Int) {
  while @steps.size > count and @steps.pop() is some(step) {
    @pick_up(step.run)
    @put_down(step.run, step.from)
  }
}

pub fn Board.moves(self) -> List<Move> { @steps.map(step => Move { run: step.run, to: step.to }) }

pub fn Board.score(self) -> Score {
  var score = Score { clashes: @clashes, lacking: 0, stranded: 0, overflow: 0, spread: 0.0 }
  var fullest = Share { load: 0, allowance: 1 }
  var emptiest = Share { load: Int.max_value(), allowance: 1 }
  for id, volume in @layout.volumes {
    score.lacking += @lacking(id)
    if volume.is_retiring {
      score.stranded += @loads[id] - volume.other_bytes - @kept(id)
    } else if volume.allowance > 0 {
      if @kept(id) == 0 { score.overflow += max(-@room(id), 0) }
      share = @share(id)
      if share.exceeds(fullest) { fullest = share }
      if emptiest.exceeds(share) { emptiest = share }
    }
  }

  if fullest.exceeds(emptiest) { score.spread = fullest.points_above(emptiest) }
  score
}

// Where `run` is, or belongs, in the volume's list of movable runs.
fn Board.slot(self, run: RunId, volume: VolumeId) -> Int {
  @movable[volume].partition_point(other => (@size_of(other), other) < (@size_of(run), run))
}

fn Board.put_down(edit self, run: RunId, volume: VolumeId) {
  @layout.homes[run] = volume
  @loads[volume] += @size_of(run)
  if @revived_room(run) is some(room) {
    @loads[volume] += room
    @revived[volume] += room
  }

  if @is_movable(run) { @movable[volume].insert(@slot(run, volume), run) }
  for group in @layout.runs[run].groups {
    edit count = @members.get_or_insert((group, volume), 0)
    if count > 0 { @clashes += 1 }
    count += 1
  }
}

fn Board.pick_up(edit self, run: RunId) {
  volume = @home_of(run)
  @loads[volume] -= @size_of(run)
  if @revived_room(run) is some(room) {
    @loads[volume] -= room
    @revived[volume] -= room
  }

  if @is_movable(run) { _ = @movable[volume].remove(@slot(run, volume)) }
  for group in @layout.runs[run].groups {
    edit count = @members.get_or_insert((group, volume), 0)
    count -= 1
    if count > 0 { @clashes -= 1 }
  }
}
