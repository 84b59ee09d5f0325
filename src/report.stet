// What the operator reads.
import printf
import unicode
import ./board { Board, Tolerance }
import ./layout { Layout, Move, VolumeId, has_kept_room, has_kept_room_on }
import ./planner
import ./stays { Stay }
import ./survey { Survey }

pub fn size(bytes: Int) -> Text { printf.format_size(bytes, :decimal) }

// A line for each of the first `count` moves, under a heading.
pub fn plan(start: Layout, moves: [Move], count: Size) -> Text {
  if count == 0 { return "No moves to make.\n" }

  var homes = copy start.homes, rows = List<List<Text>>()
  for step, move in moves[..count] {
    run = start.runs[move.run]
    is_stop = moves[step + 1..].any(later => later.run == move.run)
    route = "{start.volumes[homes[move.run]].name} -> {start.volumes[move.to].name}"
    var row: List<Text> = ["{step + 1}.", run.name, size(run.size), route]
    if is_stop { row.push("temporary stop") }
    rows.push(row)
    homes[move.run] = move.to
  }

  "Plan: {count.with_noun("move", "moves")}\n" + unicode.format_table(rows, [:right, :left, :right])
}

pub fn left_for_later(layout: Layout, later: [Move]) -> Text {
  if later.is_empty() { return "" }

  var total: i128 = 0
  for move in later { total += layout.runs[move.run].size }
  amount = if total <= Int.max_value() { size(Int(total)) } else { "at least 8 EiB" }
  "Left for later: {later.size.with_noun("move", "moves")}, {amount}\n"
}

// A line for each volume, with a column of loads for each of the titled layouts.
pub fn loads(columns: [(Str, read Layout)]) -> Text {
  volumes = columns[0].1.volumes
  var rows: List<List<Text>> = [["volume", "allowance"]]
  has_kept = volumes.any(volume => not volume.expected.is_empty())
  if has_kept { rows[0].push("kept") }
  for (title, _) in columns { rows[0].push(title) }
  for id, volume in volumes {
    name = if volume.is_retiring { "{volume.name} (retiring)" } else { volume.name }
    var row: List<Text> = [name, size(volume.allowance)]
    if has_kept { row.push(size(volume.kept)) }
    for (_, layout) in columns { row.push(load(layout, id)) }
    rows.push(row)
  }

  unicode.format_table(rows, [:left, :right, :right, :right, :right])
}

fn load(layout: Layout, volume: VolumeId) -> Text {
  (bytes, allowance) = (layout.load(volume), layout.volumes[volume].allowance)
  share = if allowance == 0 { "-" } else { "{(100.0 * F64(bytes) / F64(allowance)).to_fixed(1)}%" }
  "{size(bytes)} {share.pad_start(6)}"
}

// The "Not reached" lines for work that ends at `stop`, and leaves the moves `later` to other runs.
// It's never a success to leave partners together or kept room lacking, even until the next apply.
pub fn reasons(found: Survey, stop: Layout, later: [Move], tolerance: Tolerance) -> List<Text> {
  claim if result.is_empty() { has_kept_room(stop) }
  claim every id in 0..stop.volumes.size {
    if lack_of_room(stop, id) is some(line) { result.has(line) }
  }

  end = planner.outcome(stop, later)
  var lines = misplaced_runs(found, stop, end) + other_clashes(found, stop)
  for id in 0..stop.volumes.size {
    if excess(found, end, id) is some(line) { lines.push(line) }
    if (lack_of_room(stop, id) else lack_of_room(end, id)) is some(line) { lines.push(line) }
  }

  spread = Board(end).score().spread
  if spread > tolerance {
    points = shown_above(spread, tolerance)
    lines.push("the volumes are {points} points apart, and the tolerance is {tolerance}")
  }

  lines
}

fn misplaced_runs(found: Survey, stop: Layout, end: Layout) -> List<Text> {
  (at_stop, at_end) = (Board(stop), Board(end))
  var lines = List<Text>()
  for id, run in end.runs {
    home = end.volumes[end.homes[id]]
    stay = found.stays.get(run.name)
    why = stay else Stay.no_way_found
    if at_end.has_partner(id, end.homes[id]) {
      lines.push(clash(run.name, home.name, why))
    } else if at_stop.has_partner(id, stop.homes[id]) {
      for_now = stay else Stay.separated_later
      lines.push(clash(run.name, stop.volumes[stop.homes[id]].name, for_now))
    }

    if home.is_retiring {
      lines.push("{run.name} stays on {home.name}, which is retiring: {why.text()}")
    }
  }

  lines
}

fn excess(found: Survey, layout: Layout, id: VolumeId) -> Text? {
  volume = layout.volumes[id]
  if volume.is_retiring and found.unlinked.any(spot => spot.volume == id) {
    "{volume.name} is retiring, and holds {size(volume.other_bytes)} that no run's link leads to"
  } else if not volume.is_retiring and layout.load(id) > volume.allowance {
    "{volume.name} is {size(layout.load(id) - volume.allowance)} above its allowance"
  } else {
    none
  }
}

fn lack_of_room(layout: Layout, id: VolumeId) -> Text? {
  claim (result is none) == has_kept_room_on(layout, id)

  volume = layout.volumes[id]
  lacking = layout.load(id) + volume.kept - volume.allowance
  if volume.kept == 0 or lacking <= 0 { return none }
  runs = volume.expected.filter(entry => entry.kept > 0).map(entry => copy entry.run)
  "{volume.name} lacks room for {runs.sorted().join(", ")}: {size(lacking)} more has to be freed"
}

fn clash(name: Str, volume: Str, why: Stay) -> Text {
  "{name} shares {volume} with a run that it must stay apart from: {why.text()}"
}

// A line for each name in `apart` that isn't a run's, and is beside a partner.
fn other_clashes(found: Survey, layout: Layout) -> List<Text> {
  var lines = Set<Text>()
  for group in found.partners {
    for partner in group {
      holder = partner.run.map(run => copy layout.runs[run].name)
      if holder == partner.name or not group.any(other => partner.is_beside(other, layout)) {
        continue
      }

      home = layout.volumes[partner.home(layout)]
      why = if holder is some(run) {
        Stay.inside_run(run)
      } else if home.expected.any(entry => entry.run == partner.name) {
        Stay.expected
      } else {
        Stay.not_a_run
      }

      lines.add(clash(partner.name, home.name, why))
    }
  }

  lines.keys()
}

// It has one decimal place, or as many as it takes to show that `points` is above the tolerance.
fn shown_above(points: F64, tolerance: Tolerance) -> Text {
  for places in 1..9 {
    text = points.to_fixed(places)
    if text.to_float() is some(shown) and shown > tolerance { return text }
  }

  points.to_fixed(9)
}

// The survey's warnings, and the runs that are held back by something other than the config.
pub fn notes(found: Survey) -> Text {
  labeled(
    "Note",
    found.stale + found.warnings + held(found, stay => stay is not :pinned | :expected),
  )
}

// The notes that apply prints even if they only arise while it's at work.
pub fn lasting_notes(found: Survey) -> List<Text> {
  found.stale + held(found, stay => stay is :too_large)
}

fn held(found: Survey, is_noted: fn(Stay) -> Bool) -> List<Text> {
  found.stays.filter_map((name, stay) => {
    if is_noted(stay) { "{name} can't move: {stay.text()}" } else { none }
  })
}

// Run names come from the disk, so they may hold anything.
pub fn labeled(label: Str, lines: [Text]) -> Text {
  lines.map(line => "{label}: {printf.replace_control_chars(line).replace("\n", " ")}\n").join("")
}
