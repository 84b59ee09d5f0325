// Carries out a plan, one move at a time.
import io
import ./layout { Layout, Move, VolumeId }
import ./moving
import ./planner
import ./report
import ./site { Site, own_prefix }
import ./survey

pub data AlreadyRunning {}

AlreadyRunning is Shown {
  fn text(self) -> LogLine { "another rebalance is at work on these volumes" }
}

// A move that still makes sense after another survey, in which the runs may have other numbers.
data Intent { run: Text, from: VolumeId, to: VolumeId }

// Returns whether the goal is met at the end.
pub fn apply(site: Site) -> Bool {
  _locks = lock(site) catch io.Error { reason: :busy, .. } { fail AlreadyRunning {} }
  if moving.has_unfinished_move(site) { Console.print("Tidying up after an interrupted move.") }
  moving.tidy(site)

  found = survey.take_survey(site)
  moves = planner.plan(found.layout, site.config.tolerance_percent)
  io.write_stdout(report.notes(found) + report.plan(found.layout, moves))
  for intent in intents(found.layout, moves) { make_move(site, intent) }

  end = survey.take_survey(site)
  shortfalls = report.shortfalls(end, end.layout, site.config.tolerance_percent)
  io.write_stdout(
    "\n" + report.loads([("now", end.layout)]) + report.labeled("Not reached", shortfalls)
  )
  shortfalls.is_empty()
}

// A lock on a file holds across machines. Those on the folders keep out a run with another folder
// of links, which would use the same hidden names on the volumes.
fn lock(site: Site) -> (io.File, List<io.Lock>) {
  file = site.links.folder.open_to_write(own_prefix + "lock")
  file.lock(wait: 0s)
  var folders = List<io.Lock>()
  for volume in site.volumes { folders.push(volume.folder.lock(wait: 0s)) }
  (file, folders)
}

fn intents(start: Layout, moves: [Move]) -> List<Intent> {
  var homes = copy start.homes, named = List<Intent>()
  for move in moves {
    named.push(Intent { run: start.runs[move.run].name, from: homes[move.run], to: move.to })
    homes[move.run] = move.to
  }

  named
}

fn make_move(site: Site, intent: Intent) {
  moving.move_run(site, intent.run, intent.from, intent.to, () => {}, () => {}) catch e {
    moving.tidy(site)
    fail e
  }

  (from, to) = (site.config.volumes[intent.from].name, site.config.volumes[intent.to].name)
  io.write_stdout(report.labeled("Moved", ["{intent.run}, {from} -> {to}"]))
}
