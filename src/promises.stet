// What a plan that has passed its check means for the volumes and the runs. These are about the
// copies that exist during each step, when the moving run is in two places.
import ./layout { Layout, Move, homes_after, is_safe_plan, must_stay_apart, run_bytes }

// Whether `volume` has a copy of `run` at any time during that step.
spec fn has_copy(start: Layout, moves: [Move], step: Int, run: Int, volume: Int) -> Bool {
  homes_after(start.homes, moves[..step]).get(run) == volume
    or (moves.get(step) is some(move) and move.run == run and move.to == volume)
}

// The most that `volume` holds during that step.
spec fn peak(start: Layout, moves: [Move], step: Int, volume: Int) -> Int {
  start.volumes[volume].other_bytes + range_list(0, start.runs.size).sum(run => {
    if has_copy(start, moves, step, run, volume) { start.runs[run].size } else { 0 }
  })
}

// What `volume` holds when that step begins.
spec fn load_before(start: Layout, moves: [Move], step: Int, volume: Int) -> Int {
  start.volumes[volume].other_bytes
    + run_bytes(start.runs, homes_after(start.homes, moves[..step]), volume)
}

proof fn peak_lies_between(start: Layout, moves: [Move], step: Size, volume: Size) {
  require step < moves.size, volume < start.volumes.size, moves[step].run < start.runs.size
  claim load_before(start, moves, step + 1, volume) <= peak(start, moves, step, volume)
  claim peak(start, moves, step, volume)
    <= load_before(start, moves, step, volume)
      + if moves[step].to == volume { start.runs[moves[step].run].size } else { 0 }
}

// A volume stays within its allowance. One that began above it never holds more than it did then.
pub proof fn nothing_overflows(start: Layout, moves: [Move], step: Size, volume: Size) {
  require is_safe_plan(start, moves), step < moves.size, volume < start.volumes.size
  claim peak(start, moves, step, volume) <= max(
    start.volumes[volume].allowance,
    start.volumes[volume].other_bytes + run_bytes(start.runs, start.homes, volume),
  )

  peak_lies_between(start, moves, step, volume)
  if step > 0 {
    peak_lies_between(start, moves, step - 1, volume)
    nothing_overflows(start, moves, step - 1, volume)
  }
}

// A volume that is given a run, even for a temporary stop, has all the room that it should keep
// during that step and every later one.
pub proof fn kept_room_is_never_taken(
  start: Layout,
  moves: [Move],
  since: Size,
  step: Size,
  volume: Size,
) {
  require is_safe_plan(start, moves), since <= step < moves.size, volume < start.volumes.size
  require moves[since].to == volume
  claim peak(start, moves, step, volume) + start.volumes[volume].kept
    <= start.volumes[volume].allowance

  peak_lies_between(start, moves, step, volume)
  if step > since {
    peak_lies_between(start, moves, step - 1, volume)
    kept_room_is_never_taken(start, moves, since, step - 1, volume)
  }
}

// Two runs that must stay apart, and aren't together when step `since` begins, have no copies on
// one volume during it or any later step. So partners that start together, once they're separated,
// never meet again.
pub proof fn partners_never_meet(
  start: Layout,
  moves: [Move],
  since: Size,
  step: Size,
  a: Size,
  b: Size,
  volume: Size,
) {
  require is_safe_plan(start, moves), since <= step <= moves.size
  require must_stay_apart(start.runs, a, b)
  require homes_after(start.homes, moves[..since])[a] != homes_after(start.homes, moves[..since])[b]
  claim not (has_copy(start, moves, step, a, volume) and has_copy(start, moves, step, b, volume))

  if step > since {
    partners_never_meet(start, moves, since, step - 1, a, b, volume)
  }
}

// If partners do have copies on one volume, the plan didn't put either of them there.
pub proof fn partners_only_share_their_first_home(
  start: Layout,
  moves: [Move],
  step: Size,
  a: Size,
  b: Size,
  volume: Size,
) {
  require is_safe_plan(start, moves), step <= moves.size
  require must_stay_apart(start.runs, a, b)
  require has_copy(start, moves, step, a, volume), has_copy(start, moves, step, b, volume)
  claim start.homes[a] == volume and start.homes[b] == volume
  claim every move in moves[..step] { move.run != a and move.run != b }

  if step > 0 {
    partners_only_share_their_first_home(start, moves, step - 1, a, b, volume)
  }
}

// A run that must stay apart from a folder that never moves is only on that folder's volume if it
// hasn't moved yet.
pub proof fn fixed_partners_are_never_joined(
  start: Layout,
  moves: [Move],
  step: Size,
  run: Size,
  volume: Size,
) {
  require is_safe_plan(start, moves), step <= moves.size
  require run < start.runs.size, volume < start.volumes.size
  require any group in start.runs[run].groups { start.volumes[volume].fixed_groups.has(group) }
  require has_copy(start, moves, step, run, volume)
  claim start.homes[run] == volume and every move in moves[..step] { move.run != run }

  if step > 0 {
    fixed_partners_are_never_joined(start, moves, step - 1, run, volume)
  }
}

// An immovable run, such as a pinned one, is never anywhere new, and a retiring volume never has a
// run that it didn't start with.
pub proof fn pins_and_retirements_hold(
  start: Layout,
  moves: [Move],
  step: Size,
  run: Size,
  volume: Size,
) {
  require is_safe_plan(start, moves), step <= moves.size
  require run < start.runs.size, volume < start.volumes.size
  require start.runs[run].is_immovable or start.volumes[volume].is_retiring
  claim if has_copy(start, moves, step, run, volume) { start.homes[run] == volume }

  if step > 0 {
    pins_and_retirements_hold(start, moves, step - 1, run, volume)
  }
}
