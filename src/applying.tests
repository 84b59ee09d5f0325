// Whole applies on generated sites, with the disk watched after every change.
import random
import sim
import system { FakeDisk, FakeStdout }
import ./config { Capacity, ExpectedRun, VolumeConfig }
import ./fixtures { at, block, config_with, contents_of, link, make_site, volume_names }
import ./pausing { Pause, each_pause, operations_per_move }
import ./site { incoming }

// A file that a model has written. It can be read at `path`, it took `bytes` of the volume, and the
// program had `printed` that much by then.
data Arrival { volume: Text, path: Text, bytes: Int, printed: Int }

const new_output = List.filled(2 * block, u8(1))
const late_path = "links/late/late.data"

fn Arrival.is_late_run(self) -> Bool { @path == late_path }

shared type Arrivals { all: List<Arrival> = [] }

port Output {
  note(take arrival: Arrival)
}

Arrivals is Output {
  fn note(edit self, take arrival: Arrival) { @all.push(arrival) }
}

fn arrivals_on(volume: Str) -> List<Arrival> {
  Output.all.filter(arrival => arrival.volume == volume)
}

with Fs, Disk, FileInfo, FileControl = FakeDisk.new(),
  Stdout = FakeStdout.new(),
  Output = Arrivals {}

// A run's file is named after it, so that even an empty copy under a hidden name can be recognized.
data Sample { config: Config, contents: Map<Text, List<u8>> = Map() }

fn Sample.add_run(edit self, volume: Str, run: Str, blocks: Int) {
  @contents[run] = contents_of(run, blocks)
  io.make_folders(at("{volume}/{run}"))
  io.save(at("{volume}/{run}/{run}.data"), contents_of(run, blocks))
  link("/site/{volume}/{run}", "links/{run}")
  io.sync(at("links"))
}

// Runs r0 and r1 must stay apart, and r2 is pinned.
fn sample(seed: Int) -> Sample {
  make_site()
  var rng = random.new(seed), loads = [0, 0, 0], made = Sample { config: config_with(1) }
  for run in 0..6 {
    (home, blocks) = (if run < 2 { run } else { rng.below(3) }, 2 + rng.below(6))
    made.add_run(volume_names[home], "r{run}", blocks)
    loads[home] += blocks
  }

  for id, load in loads {
    made.config.volumes[id].capacity = Capacity { bytes: (load + 1 + rng.below(9)) * block }
  }

  made.config.volumes[0].retiring = rng.below(3) == 0
  made.config.apart = [["r0", "r1"], ["r3", "late"]]
  made.config.pinned = ["r2"]
  made
}

// The bytes that a volume's files and folders take, whatever their names are.
fn load_of(volume: Str) -> Int {
  below = "/site/{volume}/"
  var load = Fs.folders.count((path, _) => path.starts_with(below)) * block
  for path, bytes in Fs.files {
    if path.starts_with(below) { load += bytes.size.round_up(block) }
  }

  load
}

fn size_of(folder: Str) -> Int {
  if Fs.is_folder("/site/{folder}") { block + load_of(folder) } else { 0 }
}

// The runs that have any file in a volume, or in a folder on one.
fn runs_in(folder: Str) -> Set<Text> {
  var runs = Set<Text>()
  for path, _ in Fs.files {
    if not path.starts_with("/site/{folder}/") { continue }
    if path.cut_last('/').1?.strip_suffix(".data") is some(run) { runs.add(run) }
  }

  runs
}

// What was so when an apply began: each volume's runs, and how much had been printed.
data Start { held: List<Set<Text>>, printed: Int }

// Output may itself overfill a volume or join a partner, even under a copy that has begun. But the
// program has to measure again between printing a line and beginning a copy.
fn Sample.is_copy_allowed(self, volume: VolumeConfig, start: Start) -> Bool {
  new_copy = "{volume.name}/{incoming}"

  // Until there's a plan, any copy is one that an earlier apply left.
  if not Fs.is_folder("/site/{new_copy}") or not Stdout.out[start.printed..].contains("Plan:") {
    return true
  }

  unseen = arrivals_on(volume.name).filter(arrival => arrival.printed == Stdout.out.size)
  (copied, held) = (runs_in(new_copy), runs_in(volume.name))
  joins_partner = (copied.has("r3") and held.has("late")) or (copied.has("late") and held.has("r3"))
  if joins_partner and not unseen.any(arrival => arrival.is_late_run()) { return false }
  var needed = load_of(volume.name) - unseen.sum(arrival => arrival.bytes)
  for entry in @config.expected {
    if entry.volume == volume.name {
      needed += max(entry.size.bytes - size_of("{volume.name}/{entry.run}"), 0)
    }
  }

  needed <= volume.capacity.bytes
}

// The rules of NOTES.md, judged by the files alone.
fn Sample.is_respected(self, start: Start) -> Bool {
  for id, volume in @config.volumes {
    (held, arrivals) = (runs_in(volume.name), arrivals_on(volume.name))
    if load_of(volume.name) - arrivals.sum(arrival => arrival.bytes) > volume.capacity.bytes {
      return false
    }

    if not @is_copy_allowed(volume, start) { return false }
    if held.has("r0") and held.has("r1") { return false }
    if held.has("r2") != start.held[id].has("r2") { return false }

    for entry in @config.expected {
      is_here = entry.volume == volume.name
      partners = @config.apart.filter(group => group.has(entry.run)).flat_map(group => copy group)
      if is_here and partners.any(run => run != entry.run and held.has(run)) { return false }
      if not is_here and held.has(entry.run) { return false }
    }

    var own = copy start.held[id]
    if arrivals.any(arrival => arrival.is_late_run()) { own.add("late") }
    if volume.retiring and not own.has_all(held) { return false }
  }

  @contents.all((run, whole) => {
    volume_names.any(volume => Fs.files.get("/site/{volume}/{run}/{run}.data") == whole)
  })
}

fn Sample.watch<R>(self, work: fn() -> R) -> R {
  start = Start { held: volume_names.map(volume => runs_in(volume)), printed: Stdout.out.size }
  always(() => @is_respected(start), work)
}

// A watch can't follow a link, so this is tried at each interruption, and after each apply.
fn Sample.expect_links_whole(self) {
  for run, whole in @contents { expect contents_at("links/{run}/{run}.data") == whole }
  for arrival in copy Output.all { expect contents_at(arrival.path) == new_output }
}

fn contents_at(path: Str) -> List<u8>? {
  io.read(at(path)) catch _ { none }
}

// Returns whether it ran to its end, with or without meeting the goal.
fn try_apply(config: Config) -> Bool {
  _ = apply(site.open_to_edit(config)) catch _ { return false }
  true
}

fn check_apply(made: Sample) {
  expect made.watch(() => try_apply(made.config))
  new_folders = Output.all.count(arrival => arrival.bytes > new_output.size)
  expect fixtures.listing().split(' ').count() == made.contents.size + new_folders
  made.expect_links_whole()
}

test "the rules hold after every change to the disk" (seed: Int) { check_apply(sample(seed)) }

// Each volume counts the same free space as its own, so plans are too hopeful.
test "an apply ends, though the volumes share a disk that's nearly full" (seed: Int, free: u8) {
  made = sample(seed)
  Fs.free_bytes = (1 + free % 8) * block
  check_apply(made)
}

test "plans that undo each other are noticed" {
  made = sample(256)
  Fs.free_bytes = 4 * block
  check_apply(made)
  expect Stdout.out.contains("Stopping, because the plans are going around in a circle.")
}

// What may happen in the middle of an apply.
type Event =
  | kill
  | power_cut(seed: Int)
  | failed_change
  | failed_call
  | full_disk
  | new_folder(volume: Text)
  | late_run(volume: Text)  // It must stay apart from r3.
  | growth(run: Text)

fn draw_pause(edit rng: random.Rng) -> Pause {
  Pause { operation: 1 + rng.below(2 * operations_per_move) }
}

fn draw_event(edit rng: random.Rng) -> Event {
  volume = volume_names[rng.below(3)]
  match rng.below(10) {
    0 => :kill
    1 => :power_cut(rng.below(9))
    2 => :failed_change
    3 => :failed_call
    4 => :full_disk
    5 | 6 => :new_folder(volume)
    7 => :late_run(volume)
    else => :growth("r{rng.below(6)}")
  }
}

fn Event.happen(self, process: Int) {
  name = "output-{Output.all.size}"
  match self {
    :kill => sim.kill(process)
    :power_cut(seed) => {
      sim.kill(process)
      Disk.restart(seed)
    }
    :failed_change => Fs.failing_changes = [0]
    :failed_call => Fs.failing_calls = [0]
    :full_disk => Fs.free_bytes = 0
    :new_folder(volume) => write_output(volume, name, "out", "{volume}/{name}/out")
    :late_run(volume) => if not Output.all.any(arrival => arrival.is_late_run()) {
      write_output(volume, "late", "late.data", late_path)
      link("/site/{volume}/late", "links/late")
      io.sync(at("links"))
    }
    :growth(run) => {
      volume = io.real_path(at("links/{run}")).split('/').get(2) else panic("it's on a volume")
      write_output(volume, run, name, "links/{run}/{name}")
    }
  }
}

fn write_output(volume: Str, folder: Str, file: Str, path: Str) {
  bytes = new_output.size + if Fs.is_folder("/site/{volume}/{folder}") { 0 } else { block }
  Output.note(Arrival { volume, path, bytes, printed: Stdout.out.size })
  io.make_folders(at("{volume}/{folder}"))
  io.save(at("{volume}/{folder}/{file}"), new_output)
}

// Runs an apply, with `event` in that pause.
fn apply_with_event(made: Sample, pause: Pause, event: Event) {
  free_bytes = Fs.free_bytes
  (exit_code, _) = made.watch(() => {
    pause.interrupt(
      () => sim.process(() => if try_apply(made.config) { 0 } else { 3 }),
      process => {
        made.expect_links_whole()
        event.happen(process) catch e { panic("the test couldn't use the disk: {e}") }
      },
    )
  })

  if event is :new_folder(_) | :late_run(_) | :growth(_) { expect exit_code == 0 }
  Fs.failing_changes = []
  Fs.failing_calls = []
  Fs.free_bytes = free_bytes
  made.expect_links_whole()
}

// Each apply is told to empty a volume, or none, so that it has work beside the last one's remains.
test "the rules hold through faults, restarts and new output" (seed: Int) {
  set_time_limit(120s)
  var made = sample(seed), rng = random.new(seed)
  for _ in 0..5 {
    retiring = rng.below(4)
    for id in 0..3 { made.config.volumes[id].retiring = id == retiring }
    apply_with_event(made, draw_pause(edit rng), draw_event(edit rng))
  }

  check_apply(made)
}

// Run r1 is still growing on b, and n, which must stay apart from r0, is yet to begin on c.
test "kept room and expected runs are respected through faults and new output" (seed: Int) {
  set_time_limit(120s)
  var made = sample(seed), rng = random.new(seed)
  made.config.apart.push(["r0", "n"])
  made.config.volumes[0].retiring = rng.below(2) == 0
  for (run, id) in [("r1", 1), ("n", 2)] {
    edit volume = made.config.volumes[id]
    volume.capacity = Capacity { bytes: volume.capacity.bytes + rng.below(10) * block }
    size = Capacity { bytes: (1 + rng.below(12)) * block }
    made.config.expected.push(ExpectedRun { run, volume: volume.name, size })
  }

  for _ in 0..2 {
    apply_with_event(made, draw_pause(edit rng), draw_event(edit rng))
  }

  check_apply(made)
}

// Run r3 has to leave a, and only just fits on b.
test "the rules hold whenever new output arrives during a move" {
  make_site()
  var made = Sample { config: Config { ..config_with(5), apart: [["r3", "late"]] } }
  made.add_run("a", "r3", 4)
  made.config.volumes[0].retiring = true
  event = each(Event.growth("r3"), Event.new_folder("b"), Event.late_run("b"))
  if event is :late_run(_) {
    made.config.volumes[1].capacity = Capacity { bytes: 20 * block }
  }

  apply_with_event(made, each_pause(), event)
}

// Run r3 has to leave a.
fn retirement() -> Sample {
  make_site()
  var made = Sample { config: Config { ..config_with(10), tolerance_percent: 100.0 } }
  made.add_run("a", "r3", 2)
  made.config.volumes[0].retiring = true
  made
}

// Runs an apply while the volume's path is an empty folder, as it is before a disk is mounted.
fn apply_without(made: Sample, volume: Str) -> Bool {
  io.rename(at(volume), at("away"))
  io.make_folders(at(volume))
  has_ended = try_apply(made.config)
  io.remove(at(volume))
  io.rename(at("away"), at(volume))
  has_ended
}

test "a move isn't tidied up while its old volume is unmounted" {
  var made = retirement()
  made.add_run("a", "r2", 2)
  made.config.pinned = ["r2"]
  for operation in 1..operations_per_move {
    apply_with_event(made, Pause { operation }, :kill)
    if io.real_path(at("links/r3")) == "/site/b/r3" { break }
  }

  expect not apply_without(made, "a")
  expect try_apply(made.config) and fixtures.listing() == "a/r2 b/r3"
}

test "a volume that apply has emptied isn't taken to be unmounted" {
  made = retirement()
  link("/site/a/expired", "links/expired")
  expect apply(site.open_to_edit(made.config))
}

// No other link leads to either volume, so there may be only the record to go by.
test "wherever a move on record is cut off, nothing is done until both its volumes are back" {
  made = retirement()
  apply_with_event(made, each_pause(), :kill)
  if not records.has_unfinished_move(site.open_to_read(made.config)) { return }

  before = fixtures.listing()
  for volume in ["a", "b"] {
    expect not apply_without(made, volume) and fixtures.listing() == before
  }

  check_apply(made)
}

// A disk on which a copy in b takes `overhead` bytes more than its files' lengths. Blocks may be
// large, or a file system may set space aside for a file that's growing.
type Wasteful { free: Int, overhead: Int, questions: Int = 0 }

Wasteful is Disk {
  fn free_space(edit self, f: system.OpenFile) -> Disk.free_space {
    @questions += 1
    if @questions > 1000 { panic("the apply goes on for ever") }
    if FileInfo.real_path_of(f) != :ok("/site/b") { return Disk.free_space(f) }
    is_copying = Fs.is_folder("/site/b/{incoming}")
    :ok(max(@free - load_of("b") - if is_copying { @overhead } else { 0 }, 0))
  }

  forward open,
    write_at,
    open_like,
    open_to_change,
    open_above,
    save_target,
    draft,
    draft_in_turn,
    draft_like,
    create_to_replace,
    publish,
    copy_range,
    read_at,
    read_at_yielding,
    sync,
    sync_yielding,
    resize,
    reserve,
    truncate_and_reopen,
    size,
    stat_file,
    lock,
    is_locked,
    sync_parent,
    unlink,
    keep_open,
    close,
    real_path
}

// Two seconds pass between readings, so that every copy is a long one.
type Hurried { readings: Int = 0 }

Hurried is Clock {
  fn monotonic(edit self) -> MonotonicTime {
    @readings += 1
    Clock.monotonic() + 2s * @readings
  }

  forward now, monotonic_micros
}

test "a copy that takes its own room isn't begun again and again" {
  var made = retirement()
  made.config.volumes[2].capacity = Capacity { bytes: 5 * block }
  io.save(at("a/r3/second"), new_output)
  with Disk = Wasteful { free: 6 * block, overhead: 3 * block }, Clock = Hurried {} {
    expect try_apply(made.config)
  }

  expect fixtures.listing() == "c/r3"
}

test "an apply ends and empties the volume, whatever room and overhead one disk has" {
  var made = retirement()
  made.add_run("a", "r4", 3)
  made.config.volumes[2].capacity = Capacity { bytes: 5 * block }
  disk = Wasteful { free: each(0..9) * block, overhead: each(0..6) * block }
  with Disk = take disk, Clock = Hurried {} { expect apply(site.open_to_edit(made.config)) }
  made.expect_links_whole()
}
