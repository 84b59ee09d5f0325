// rebalance plan CONFIG
// rebalance apply CONFIG
import cli
import file_details
import io
import settings
import sockets
import ./applying
import ./budget { Budget }
import ./config { Config }
import ./copying
import ./moving
import ./pacing
import ./path_checks
import ./planner
import ./records
import ./report
import ./site
import ./survey
import ./tidying
import ./usage

// Evens out storage volumes, or empties a retiring one, by moving whole forecast runs.
type Command =
  | plan(config: cli.File)   // print the moves, and change nothing
  | apply(config: cli.File)  // make the moves

Command is cli.Cli

table Exit     | code: u8 {
  goal_met     | 0
  goal_not_met | 1
  bad_setup    | 2
  failed       | 3
}

// The claims on a move and on tidying cover all that changes the site, apart from its locks.
claim never uses files except [
  files.read,
  site.open_to_edit,
  applying.lock,
  usage.find_holder,
  moving.copy_run,
  moving.switch_over,
  tidying.tidy,
]

claim never uses copying.copy_tree except [moving.copy_run]
claim never uses moving.copy_run except [applying.make_move]
claim never uses moving.switch_over except [applying.make_move]
claim never uses applying.make_move except [applying.carry_out]

// Nothing is ever removed unless it has one of the program's own hidden names.
claim before io.Folder.remove(_, path, _) { path.starts_with(site.own_prefix) }
claim before io.Folder.remove_tree(_, path, _) { path.starts_with(site.own_prefix) }

// A rename may remove what it replaces, so only a new link or record is renamed in that way.
claim before io.Folder.rename(_, from, _, _) { from == site.draft }

// No other call can remove anything.
claim never uses files except [
  files.read,
  site.open_to_edit,
  applying.lock,
  copying.make_link,
  FileControl.set_attribute,
  file_details.make_hard_link_in,
  file_details.set_metadata,
  io.File.add,
  io.File.close,
  io.File.sync,
  io.File.write_at,
  io.Folder.create_new,
  io.Folder.lock,
  io.Folder.make_folders,
  io.Folder.remove,
  io.Folder.remove_tree,
  io.Folder.rename,
  io.Folder.rename_new,
  io.Folder.sync,
  io.Folder.sync_tree,
]

fn load_config() -> Config {
  settings.load(() => {
    file = match cli.given<Command>() {
      :plan(named) | :apply(named) => named
    }

    settings.read_json<Config>(file.path())
  })
}

// Returns whether the plan would meet the goal.
fn show_plan(take config: Config) -> Bool {
  claim never uses files except [files.read]
  claim before survey.take_survey(_, _) { survey.check_mounted returned _ }

  tolerance = config.tolerance_percent
  opened = site.open_to_read(config)
  survey.check_mounted(opened)
  var found = survey.take_survey(opened)
  if records.has_unfinished_move(opened) {
    found.warnings.push("a move is under way or was interrupted, so this plan may be out of date")
  }

  moves = pacing.choose_moves(found.layout, opened.config)
  count = Budget(opened.config).moves_that_fit(found.layout, moves)
  stop = planner.outcome(found.layout, moves[..count])
  reasons = report.reasons(found, stop, moves[count..], tolerance)
  io.write_stdout(
    report.notes(found)
      + report.plan(found.layout, moves, count)
      + "\n"
      + report.loads([("now", found.layout), ("after", stop)])
      + report.left_for_later(stop, moves[count..])
      + report.labeled("Not reached", reasons)
  )
  reasons.is_empty()
}

// Returns whether the goal is met. A signal ends the program, once the move in hand is tidied up.
fn apply(take config: Config) -> Bool {
  opened = site.open_to_edit(config)
  (is_goal_met, received) = sockets.until_signal(
    [:int, :term, :hup],
    forever,
    () => applying.apply(opened) catch e {
      if e is applying.Stopped(_) { return false }

      // A path that has changed can show up as nearly any failure.
      path_checks.check_paths(opened) catch io.Error(_) {}
      fail e
    },
  )
  if received is some(signal) { Signals.exit_with_signal(signal) }
  is_goal_met
}

fn main() -> u8 {
  command = cli.read<Command>("rebalance") catch e { return cli.report(e) }
  config = load_config() catch e { return io.report(Exit.bad_setup.code, "rebalance: {e}") }
  is_goal_met = match command {
    :plan(_) => show_plan(config)
    :apply(_) => apply(config)
  } catch e {
    exit = if e is site.Overlap(_) { Exit.bad_setup } else { Exit.failed }
    return io.report(exit.code, "rebalance: {e}")
  }

  if is_goal_met { Exit.goal_met.code } else { Exit.goal_not_met.code }
}
