// The verdict of the real main on drawn sites, against the goal as README.md words it. The model
// counts in whole blocks, and uses none of the program's own measurements or arithmetic.
import io
import random
import server/scenarios { CommandResult, main_host, run_command }
import ./configuring { Rules, configure }
import ./fixtures { add_folder, add_run, at, block, on_disk, volume_names }
import ./scenes { with_runs }

data Folder { name: Text, volume: Text, blocks: Int }

data Model {
  capacities: List<Int>,
  retiring: Text = "",
  runs: List<Folder> = [],
  unlinked: List<Folder> = [],
  pinned: List<Text> = [],
  apart: List<List<Text>> = [],
  expected: List<Folder> = [],
  tolerance: Int,
  copy_limit: Int? = none,
}

fn draw(seed: Int) -> Model {
  var rng = random.new(seed)
  var model = Model {
    capacities: List.filled_by(3, _ => [15, 30, 30, 60][rng.below(4)]),
    retiring: ["", "", "", "a", "b"][rng.below(5)],
    tolerance: [5, 10, 20, 30, 40][rng.below(5)],
  }

  for id in 0..rng.below(7) {
    run = Folder { name: "r{id}", volume: volume_names[rng.below(3)], blocks: 2 + rng.below(11) }
    if rng.below(2) == 0 { model.pinned.push(run.name) }
    if id > 0 and rng.below(4) == 0 { model.apart.push([run.name, "r{rng.below(id)}"]) }
    model.runs.push(run)
  }

  for volume in volume_names {
    if rng.below(3) > 0 { continue }
    model.unlinked.push(Folder { name: "scratch", volume, blocks: 1 + rng.below(9) })
  }

  // A run, which may be on another volume, a folder with no link, or nothing yet.
  for name in ["r0", "r1", "scratch", "n"] {
    volume = volume_names[rng.below(3)]
    if volume == model.retiring or rng.below(4) > 0 { continue }
    model.expected.push(Folder { name, volume, blocks: 1 + rng.below(20) })
    if name == "n" { model.apart.push([name, ["r0", "r2"][rng.below(2)]]) }
  }

  // Where it can be, the gap is exactly the tolerance, though neither share may be a round number.
  spread = model.spread_in_60ths()
  if spread % 3 == 0 and 0 < spread <= 60 { model.tolerance = spread * 100 / 60 }
  model
}

fn Model.set_up(self) {
  on_disk(() => {
    for run in @runs { add_run(run.volume, run.name, run.blocks) }
    for folder in @unlinked { add_folder(folder.volume, folder.name, folder.blocks) }
  })

  expected =
    @expected.map(folder => configuring.entry(folder.name, folder.volume, folder.blocks * block))
  rules = Rules {
    pinned: @pinned,
    apart: @apart,
    expected,
    copy_limit: @copy_limit,
    tolerance: @tolerance,
  }

  configure(@capacities, rules, @retiring)
}

fn blocks_on(folders: [Folder], volume: Str) -> Int {
  folders.sum(folder => if folder.volume == volume { folder.blocks } else { 0 })
}

fn Model.in_force(self) -> List<Folder> {
  @expected.filter(entry => @runs.all(run => run.name != entry.name or run.volume == entry.volume))
}

// What each entry that's in force has yet to write.
fn Model.kept(self) -> List<Folder> {
  @in_force().map(entry => {
    held = blocks_on((@runs + @unlinked).filter(folder => folder.name == entry.name), entry.volume)
    Folder { ..entry, blocks: max(entry.blocks - held, 0) }
  })
}

// Each open volume's load in 60ths of its capacity, which every capacity divides.
fn Model.spread_in_60ths(self) -> Int {
  var shares = List<Int>()
  for id, volume in volume_names {
    if volume == @retiring { continue }
    shares.push(blocks_on(@runs + @unlinked + @kept(), volume) * 60 / @capacities[id])
  }

  (shares.max() else 0) - (shares.min() else 0)
}

fn Model.reasons(self) -> List<Text> {
  var lines = List<Text>()
  runs = @runs + @in_force().filter(entry => @runs.all(run => run.name != entry.name))
  for run in runs {
    why = if @pinned.has(run.name) {
      "it's pinned"
    } else if @in_force().any(entry => entry.name == run.name) {
      "it's expected there"
    } else if @copy_limit is some(limit) and run.blocks > limit {
      "it's larger than the copy limit"
    } else {
      "no safe way to move it was found"
    }

    neighbors = runs.filter(other => other != run and other.volume == run.volume)
    if neighbors.any(other => @apart.any(pair => pair.has(run.name) and pair.has(other.name))) {
      lines.push("{run.name} shares {run.volume} with a run that it must stay apart from: {why}")
    }

    if run.volume == @retiring {
      lines.push("{run.name} stays on {run.volume}, which is retiring: {why}")
    }
  }

  for id, volume in volume_names {
    (stray, load) = (blocks_on(@unlinked, volume), blocks_on(@runs + @unlinked, volume))
    if volume == @retiring and stray > 0 {
      lines.push(
        "{volume} is retiring, and holds {size(stray * block)} that no run's link leads to"
      )
    }

    if volume != @retiring and load > @capacities[id] {
      lines.push("{volume} is {size((load - @capacities[id]) * block)} above its allowance")
    }

    waiting = @kept().filter(entry => entry.volume == volume and entry.blocks > 0)
    lacking = load + blocks_on(waiting, volume) - @capacities[id]
    if not waiting.is_empty() and lacking > 0 {
      names = waiting.map(entry => copy entry.name).sorted().join(", ")
      lines.push("{volume} lacks room for {names}: {size(lacking * block)} more has to be freed")
    }
  }

  if @spread_in_60ths() * 100 > @tolerance * 60 {
    points = (F64(@spread_in_60ths()) / 0.6).to_fixed(1)
    lines.push("the volumes are {points} points apart, and the tolerance is {@tolerance}")
  }

  lines
}

fn Model.expect_verdict(self, outcome: CommandResult) {
  printed = outcome.stdout.lines().filter_map(line => copy line.strip_prefix("Not reached: "))
  expect printed.sorted() == @reasons().sorted()
  expect outcome.exit_code == if @reasons().is_empty() { 0 } else { 1 }
}

// These are due whatever is left for later. Why partners are still together depends on the plan.
fn Model.expect_urgent_lines(self, outcome: CommandResult) {
  printed = outcome.stdout.lines().filter_map(line => copy line.strip_prefix("Not reached: "))
  for due in @reasons() {
    if due.contains(" lacks ") { expect printed.has(due) }
    if due.contains(" shares ") {
      expect printed.any(line => line.cut(':').0 == due.cut(':').0)
    }
  }

  subjects = printed.map(line => line.words().list()[..2].join(" "))
  expect Set.of(subjects).size == printed.size
}

// Makes the moves that a printed plan lists. Returns how many blocks they copy.
fn Model.follow(edit self, plan: Str) -> Int {
  var copied = 0
  for line in plan.lines() {
    [_, name, _, _, from, "->", to, ..] = line.words().list() else continue
    edit run = @runs.first_where(run => run.name == name) else panic("{name} isn't a run")
    expect run.volume == from
    run.volume = to
    copied += run.blocks
  }

  copied
}

fn Model.expect_on_disk(self) {
  for run in @runs {
    expect on_disk(() => io.real_path(at("links/{run.name}"))) == "/site/{run.volume}/{run.name}"
  }
}

fn check_verdicts(take model: Model) {
  with_runs([], () => {
    model.set_up()
    changes = main_host().edit_disk(disk => disk.changes_tried)
    planned = run_command("plan site.json")
    expect main_host().edit_disk(disk => disk.changes_tried) == changes
    _ = model.follow(planned.stdout)
    model.expect_verdict(planned)

    // Nothing else changes the site, so apply has to end where the plan said.
    applied = run_command("apply site.json")
    model.expect_on_disk()
    model.expect_verdict(applied)
  })
}

test "plan and apply give each reason that the goal isn't met, and no other" (seed: Int)
    with scenarios {
  check_verdicts(draw(seed))
}

// Runs plan and apply until nothing is left for later.
fn check_limited_verdicts(take model: Model, limit: Int) {
  model.copy_limit = limit
  with_runs([], () => {
    model.set_up()
    for _ in 0..30 {
      planned = run_command("plan site.json")
      copied = model.follow(planned.stdout)
      applied = run_command("apply site.json")
      model.expect_on_disk()
      later = scenes.labeled(applied, "Left for later")
      expect copied <= limit and later == scenes.labeled(planned, "Left for later")
      if later.is_empty() {
        model.expect_verdict(planned)
        return model.expect_verdict(applied)
      }

      expect copied > 0 and applied.exit_code == planned.exit_code
      expect applied.exit_code == if scenes.not_reached(applied).is_empty() { 0 } else { 1 }
      for outcome in [planned, applied] { model.expect_urgent_lines(outcome) }
    }

    panic("the work is never finished")
  })
}

test "with a copy limit, each apply ends where plan said, and the last has the whole verdict" (
  seed: Int,
  limit: u8,
) with scenarios {
  var model = draw(seed)
  model.pinned.truncate(1)  // This leaves more to do.
  check_limited_verdicts(model, 5 + limit % 12)
}

test "volumes that are exactly the tolerance apart are level" with scenarios {
  (fuller, extra, verdict) = each(
    (161, 0, ""),
    (571, 0, ""),
    (161, 1, "Not reached: the volumes are 2.1 points apart, and the tolerance is 2"),
  )
  with_runs([("a", "x", fuller + extra), ("b", "y", fuller - 20)], () => {
    configure([1000, 1000, 1], retiring: "c")
    outcome = run_command("plan site.json")
    expect outcome.stdout.lines().filter(line => line.starts_with("Not")).join("") == verdict
    expect outcome.exit_code == extra
  })
}

test shown_above {
  2.5, 2.0         => "2.5"
  2.04, 2.0        => "2.04"
  2.000000001, 2.0 => "2.000000001"
}

test "a retiring volume that holds only an empty file isn't empty" with scenarios {
  with_runs([], () => {
    scenarios.write_file("/site/a/marker", "")
    configure([10, 10, 10], retiring: "a")
    outcome = run_command(each("plan site.json", "apply site.json"))
    expect outcome.exit_code == 1
    expect outcome.stdout.ends_with("a is retiring, and holds 0 B that no run's link leads to\n")
  })
}

// Two runs, and three more links that lead into a run or to some other folder. Returns the links.
fn draw_links(edit rng: random.Rng) -> List<Text> {
  for run in ["x", "y"] { add_run(volume_names[rng.below(2)], run, 2) }
  folders: List<Text> = ["old", "x.v2", "2027", "2027/one", "2027/one/out", "2027/one.v2"]
  for name in ["p", "q", "r"] {
    folder = if rng.below(3) == 0 {
      ["links/x", "links/x/one", "links/x/two", "links/y/one"][rng.below(4)]
    } else {
      "{volume_names[rng.below(2)]}/{folders[rng.below(folders.size)]}"
    }

    io.make_folders(at(folder))
    fixtures.link("/site/{folder}", "links/{name}")
  }

  ["x", "y", "p", "q", "r"]
}

fn volume_of(link: Str) -> Text {
  io.real_path(at("links/{link}")).split('/').get(2) else panic("it's on a volume")
}

// The disk itself says which partners lead to separate folders, and where those are.
fn separate_partners(apart: [List<Text>]) -> List<(Text, Text)> {
  var pairs = List<(Text, Text)>()
  for group in apart {
    for one in group {
      for other in group {
        (here, there) = (at("links/{one}"), at("links/{other}"))
        if not io.is_within(here, there) and not io.is_within(there, here) {
          pairs.push((one, other))
        }
      }
    }
  }

  pairs
}

fn partners_together(apart: [List<Text>]) -> List<(Text, Text)> {
  separate_partners(apart).filter(((one, other)) => volume_of(one) == volume_of(other))
}

// Whether `run` has a partner beside it that it could leave, for a volume that has neither a
// partner nor what may be a second copy of one.
fn could_get_away(run: Str, apart: [List<Text>]) -> Bool {
  var taken = Set<Text>(), is_beside_one = false
  for (one, other) in separate_partners(apart) {
    folder = at("links/{run}")
    if not io.is_within(at("links/{one}"), folder) or io.is_within(at("links/{other}"), folder) {
      continue
    }

    if volume_of(other) == volume_of(run) { is_beside_one = true }
    path = io.real_path(at("links/{other}")).trim_prefix("/site/{volume_of(other)}/")
    taken.extend(volume_names.filter(volume => io.exists(at("{volume}/{path}"))))
  }

  is_beside_one and taken.size < volume_names.size
}

test "wherever their links lead, partners are separated or reported" (seed: Int) with scenarios {
  with_runs([], () => {
    var rng = random.new(seed)
    links = on_disk(() => draw_links(edit rng))
    apart = List.filled_by(2, _ => links.filter(_ => rng.below(2) == 0))
    pinned = links[..2].filter(_ => rng.below(3) == 0)  // These are the runs.
    configure([100, 100, 100], Rules { pinned, apart, tolerance: 100 })
    before = on_disk(() => partners_together(apart))

    planned = run_command("plan site.json")
    applied = run_command("apply site.json")
    together = on_disk(() => partners_together(apart))
    expect together.all(pair => before.has(pair))
    expect ["x", "y"].all(run => pinned.has(run) or not on_disk(() => could_get_away(run, apart)))
    for outcome in [planned, applied] {
      expect outcome.exit_code == if together.is_empty() { 0 } else { 1 }
      for (one, other) in together {
        volume = on_disk(() => volume_of(one))
        expect [one, other].any(
          name => outcome.stdout.contains("Not reached: {name} shares {volume} with")
        )
      }
    }
  })
}
