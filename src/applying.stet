// Carries out a plan one move at a time, and plans again when the volumes change under it.
import io
import tasks
import ./budget { Budget, is_remainder }
import ./config { Config }
import ./copying
import ./intents { Intent, Setback, is_permitted }
import ./layout { Layout, Move, RunSize, VolumeId, has_kept_room }
import ./lessons { Lessons }
import ./lookout { Lookout }
import ./moving { OutOfSpace }
import ./pacing
import ./path_checks
import ./planner
import ./records
import ./report
import ./site { Site, own_prefix }
import ./survey
import ./switching
import ./tidying
import ./usage { InUse }

pub data AlreadyRunning {}

AlreadyRunning is Shown {
  fn text(self) -> LogLine { "another rebalance is at work on these volumes" }
}

// A signal has ended the work, between two moves.
pub data Stopped {}

// A plan, and how things stood when it was made.
data Attempt { homes: Map<Text, VolumeId>, lessons: Lessons, plan: List<Intent> }

// How many moves of a plan were made. `later` are the rest, if only the copy limit held them back.
data Progress { moves_made: Int, later: List<Intent> = [] }

// Returns whether the goal is met at the end, apart from work that can be left for later.
pub fn apply(site: Site) -> Bool {
  // Tidying would take a copy that's out of sight for one that's gone.
  claim before tidying.tidy(_, _) {
    lock returned _ and survey.check_mounted returned _ and records.check_record returned _
  }

  // It never ends on measurements that it hasn't planned for.
  claim if succeeds {
    after survey.take_survey returned _ { planner.Planner.plan returned _ }
  }

  // The goal is only met if the last measurements show all the room that should be kept.
  claim if succeeds and result { was_kept_room_found() }

  // Each copy is paid for from what the last one left of the limit, so together they never pass it.
  claim before Budget.spend(now, _) { is_remainder(Budget(site.config), now) }

  _locks = lock(site) catch io.Error { reason: :busy, .. } { fail AlreadyRunning {} }
  survey.check_mounted(site)
  records.check_record(site)
  if records.has_unfinished_move(site) { print("Tidying up after an interrupted move.\n") }
  with_report(site, (edit finished) => tidying.tidy(site, edit finished))

  var lookout = Lookout {}, found = lookout.look_to_plan(site)
  var tried = List<Attempt>(), budget = Budget(site.config)
  var moves = pacing.choose_moves(found.layout, site.config)
  var count = budget.moves_that_fit(found.layout, moves)
  print(report.notes(found) + report.plan(found.layout, moves, count))
  while count > 0 {
    invariant if has_kept_room(found.layout) { was_kept_room_found() }
    invariant is_remainder(Budget(site.config), budget)

    // If a removed copy frees no space, as under a snapshot, each plan may undo the one before.
    plan = intents.named(found.layout, moves)
    attempt = Attempt { homes: placement(found.layout), lessons: lookout.lessons, plan }
    if tried.has(attempt) {
      print("Stopping, because the plans are going around in a circle.\n")
      moves.clear()
      break
    }

    progress = carry_out(site, plan, edit lookout, edit budget)
    if progress.moves_made > 0 { tried.push(attempt) }
    noted = Set.of(report.lasting_notes(found))
    found = lookout.look_to_plan(site)
    new_notes = report.lasting_notes(found).filter(note => not noted.has(note))
    if not new_notes.is_empty() { print(report.labeled("Note", new_notes)) }
    moves = plan_again(found.layout, progress.later, site.config)
    count = budget.moves_that_fit(found.layout, moves)
    if count > 0 { print(report.plan(found.layout, moves, count)) }
  }

  path_checks.check_paths(site)  // Planning may have taken a while.
  reasons = report.reasons(found, found.layout, moves, site.config.tolerance_percent)
  print(
    "\n"
      + report.loads([("now", found.layout)])
      + report.left_for_later(found.layout, moves)
      + report.labeled("Not reached", reasons)
  )
  reasons.is_empty()
}

// The moves that were held back come first, if they're still safe. A fresh plan might begin with a
// smaller one, and apply would then go on past the place where its plan said that it would stop.
fn plan_again(now: Layout, later: [Intent], config: Config) -> List<Move> {
  first = intents.check(now, later) catch Setback(_) { List<Move>() }
  first + pacing.choose_moves(planner.outcome(now, first), config)
}

fn print(text: Str) {
  io.write_stdout(text) catch io.Error { reason: :canceled, .. } { fail Stopped {} }
}

fn stop_if_signaled() {
  if tasks.sleep(0s) is not :woke { fail Stopped {} }
}

// Reports any move that `work` finishes, even if the work then fails or a signal has arrived.
fn with_report<E>(site: Site, work: fn(edit Intent?) fails E) {
  var finished: Intent? = none
  work(edit finished) catch e {
    report_move(site, finished) catch lost { io.print_error("rebalance: {lost}") }
    fail e
  }

  report_move(site, finished)
  stop_if_signaled()
}

fn report_move(site: Site, finished: Intent?) {
  intent = finished else return
  route = "{site.config.volumes[intent.from].name} -> {site.config.volumes[intent.to].name}"
  line = report.labeled("Moved", ["{intent.run}, {route}"])

  // The limit lets a signal end the program, though nobody is reading its output.
  print(line) catch Stopped(_) { tasks.uncanceled(5s, () => io.write_stdout(line)) }
}

// A lock on a file holds across machines. Those on the folders keep out a run with another folder
// of links, which would use the same hidden names on the volumes.
fn lock(site: Site) -> (io.File, List<io.Lock>) {
  file = site.links.folder.open_to_write(own_prefix + "lock")
  file.lock(wait: 0s) catch io.Error { reason: :unsupported, .. } {
    // A disk that has no flock may still lock a range of bytes.
    if Disk.lock(file.handle, 0, 1, :exclusive) is :failed(reason) { fail file.error(reason) }
  }

  var folders = List<io.Lock>()
  for volume in site.volumes {
    folders.push(volume.folder.lock(wait: 0s) catch io.Error { reason: :unsupported, .. } {
      continue
    })
  }

  (file, folders)
}

fn placement(layout: Layout) -> Map<Text, VolumeId> {
  var homes = Map<Text, VolumeId>()
  for id, run in layout.runs { homes[run.name] = layout.homes[id] }
  homes
}

spec fn was_kept_room_found() -> Bool {
  last survey.take_survey returned found and has_kept_room(found.layout)
}

// Makes moves until one is no longer possible, or would go past the copy limit.
fn carry_out(site: Site, plan: [Intent], edit lookout: Lookout, edit budget: Budget) -> Progress {
  claim before make_move(_, intent, _, _, _, _) {
    last Lookout.recheck(_, _, checked) returned _ and checked.first() == intent
  }

  // Each move is safe on the latest survey, and that was taken after the move before it.
  claim before moving.copy_run(_, intent, room, _, _) {
    (after moving.copy_run returned _ { survey.take_survey returned _ })
      and (after moving.switch_over returned _ { survey.take_survey returned _ })
      and last survey.take_survey returned found
      and is_permitted(found.layout, intent, room)
  }

  claim before Budget.spend(now, _) { is_remainder(old budget, now) }
  claim is_remainder(old budget, budget)

  for step, intent in plan {
    invariant is_remainder(old budget, budget)

    {
      // A run isn't sent to a temporary stop for the sake of a move that can no longer follow.
      size = lookout.recheck(site, plan[step..])
      stop_if_signaled()
      if not budget.allows(size) { return Progress { moves_made: step, later: plan[step..] } }
      with_report(
        site,
        (edit finished) => try_move(site, intent, size, edit lookout, edit finished, edit budget),
      )
    } catch Setback(setback) {
      blocked = "{setback.intent.run} can't go to {site.config.volumes[setback.intent.to].name}"
      print(report.labeled("Planning again", ["{blocked}: {setback.reason}"]))
      return Progress { moves_made: step }
    }
  }

  Progress { moves_made: plan.size }
}

// If the move fails, this tidies up. It then fails with a Setback, if another plan may do better.
fn try_move(
  site: Site,
  intent: Intent,
  size: RunSize,
  edit lookout: Lookout,
  edit finished: Intent?,
  edit budget: Budget,
) {
  proved require budget.allows(size)
  claim before Budget.spend(now, _) { is_remainder(old budget, now) }
  claim is_remainder(old budget, budget)

  make_move(site, intent, size, edit lookout, edit finished, edit budget) catch e {
    // Even after a signal, half a copy shouldn't be left on a volume that's nearly full.
    tasks.uncanceled(forever, () => tidying.tidy(site, edit finished))
    match e {
      // Tidying finishes the move if the old copy was let go while it waited.
      InUse(in_use) => if finished is none { fail lookout.learn_of_use(intent, in_use) }
      OutOfSpace(full) => fail lookout.learn_of_full_disk(site, intent, full.fitted)
      Setback(setback) => {
        lookout.learn_of_obstacle(site, intent)
        fail setback
      }
      else => fail e
    }
  }
}

fn make_move(
  site: Site,
  intent: Intent,
  size: RunSize,
  edit lookout: Lookout,
  edit finished: Intent?,
  edit budget: Budget,
) {
  proved require budget.allows(size)
  claim before Budget.spend(now, _) { is_remainder(old budget, now) }
  claim is_remainder(old budget, budget)

  // A copy is only put on record, and so published, if the move is still safe on a survey that was
  // taken after the copy had been verified.
  claim before records.save_record(_, _) {
    (after copying.verify returned _ { survey.take_survey returned _ })
      and last survey.take_survey returned found
      and any size_now: Int { is_permitted(found.layout, intent, size_now) }
  }

  // The link isn't touched until a copy has been made durable and verified, and is on record.
  claim before switching.switch_link(_, switched) {
    switched == intent
      and copying.copy_tree returned _
      and copying.verify returned _
      and records.save_record returned _
  }

  var next_check = Clock.monotonic() + 1s
  verified = moving.copy_run(
    site,
    intent,
    size,
    () => lookout.keep_watch(site, intent, edit next_check),
    edit budget,
  )
  lookout.footprint.note_copy(verified.record.duplicate.fingerprint)
  _ = lookout.recheck(site, [intent])
  moving.switch_over(site, verified, edit finished)
  lookout.footprint.note_removal(verified.listing, Clock.now())
}
