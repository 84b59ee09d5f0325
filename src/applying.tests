// Whole applies on generated sites, with the disk watched after every change.
import random
import sim
import system { FakeDisk, FakeStdout }
import ./config { Capacity, Config }
import ./fixtures { at, block, config_with, contents_of, link, make_site, volume_names }

with Fs, Disk, FileInfo, FileControl = FakeDisk.new(), Stdout = FakeStdout.new()

// A run's file is named after it, so that even an empty copy under a hidden name can be recognized.
data Sample { config: Config, contents: Map<Text, List<u8>> = Map() }

fn Sample.add_run(edit self, volume: Str, run: Str, blocks: Int) {
  @contents[run] = contents_of(run, blocks)
  io.make_folders(at("{volume}/{run}"))
  io.save(at("{volume}/{run}/{run}.data"), contents_of(run, blocks))
  link("/site/{volume}/{run}", "links/{run}")
  io.sync(at("links"))
}

// Runs r0 and r1 must stay apart, and r2 is pinned.
fn sample(seed: Int) -> Sample {
  make_site()
  var rng = random.new(seed), loads = [0, 0, 0], made = Sample { config: config_with(1) }
  for run in 0..6 {
    (home, blocks) = (if run < 2 { run } else { rng.below(3) }, 2 + rng.below(6))
    made.add_run(volume_names[home], "r{run}", blocks)
    loads[home] += blocks
  }

  for id, load in loads {
    made.config.volumes[id].capacity = Capacity { bytes: (load + 1 + rng.below(9)) * block }
  }

  made.config.volumes[0].retiring = rng.below(3) == 0
  made.config.apart = [["r0", "r1"]]
  made.config.pinned = ["r2"]
  made
}

// The bytes that a volume's files and folders take, whatever their names are.
fn load_of(volume: Str) -> Int {
  below = "/site/{volume}/"
  var load = Fs.folders.count((path, _) => path.starts_with(below)) * block
  for path, bytes in Fs.files {
    if path.starts_with(below) { load += bytes.size.round_up(block) }
  }

  load
}

// The runs that have any file in a volume, or in a folder on one.
fn runs_in(folder: Str) -> Set<Text> {
  var runs = Set<Text>()
  for path, _ in Fs.files {
    if not path.starts_with("/site/{folder}/") { continue }
    if path.cut_last('/').1?.strip_suffix(".data") is some(run) { runs.add(run) }
  }

  runs
}

// The rules of NOTES.md, judged by the files alone. `at_start` has what each volume held when this
// apply began.
fn Sample.is_respected(self, at_start: [Set<Text>]) -> Bool {
  for id, volume in @config.volumes {
    held = runs_in(volume.name)
    if load_of(volume.name) > volume.capacity.bytes { return false }
    if held.has("r0") and held.has("r1") { return false }
    if held.has("r2") != at_start[id].has("r2") { return false }
    if volume.retiring and not at_start[id].has_all(held) { return false }
  }

  @contents.all((run, whole) => {
    volume_names.any(volume => Fs.files.get("/site/{volume}/{run}/{run}.data") == whole)
  })
}

fn Sample.watch<R>(self, work: fn() -> R) -> R {
  at_start = volume_names.map(volume => runs_in(volume))
  always(() => @is_respected(at_start), work)
}

// A watch can't follow a link, so this is tried at each interruption, and after each apply.
fn Sample.expect_links_whole(self) {
  for run, whole in @contents {
    expect (io.read(at("links/{run}/{run}.data")) catch _ { [] }) == whole
  }
}

// Returns whether it ran to its end, with or without meeting the goal.
fn try_apply(config: Config) -> Bool {
  _ = apply(site.open_to_edit(config)) catch _ { return false }
  true
}

fn check_apply(made: Sample) {
  expect made.watch(() => try_apply(made.config))
  expect fixtures.listing().split(' ').count() == made.contents.size
  made.expect_links_whole()
}

test "the rules hold after every change to the disk" (seed: Int) { check_apply(sample(seed)) }

// Each volume counts the same free space as its own, so plans are too hopeful.
test "an apply ends, though the volumes share a disk that's nearly full" (seed: Int, free: u8) {
  made = sample(seed)
  Fs.free_bytes = (1 + free % 8) * block
  check_apply(made)
}

test "plans that undo each other are noticed" {
  made = sample(256)
  Fs.free_bytes = 4 * block
  check_apply(made)
  expect Stdout.out.contains("Stopping, because the plans are going around in a circle.")
}

type Fault = kill | power_cut | failed_change | failed_call | full_disk

// Runs an apply, in which `fault` strikes just before that file operation, if it gets so far.
fn apply_with_fault(made: Sample, operation: Int, fault: Fault, seed: Int) {
  free_bytes = Fs.free_bytes
  _ = made.watch(() => {
    sim.pause_at_file_operation(
      operation,
      1m,
      () => sim.process(() => if try_apply(made.config) { 0 } else { 3 }),
      caller => {
        made.expect_links_whole()
        match fault {
          :kill => sim.kill(caller)
          :power_cut => {
            sim.kill(caller)
            Disk.restart(seed)
          }
          :failed_change => Fs.failing_changes = [0]
          :failed_call => Fs.failing_calls = [0]
          :full_disk => Fs.free_bytes = 0
        }
      },
    )
  })

  Fs.failing_changes = []
  Fs.failing_calls = []
  Fs.free_bytes = free_bytes
  made.expect_links_whole()
}

// Each apply is told to empty a volume, or none, so that it has work beside the last one's remains.
test "the rules hold through faults and restarts" (seed: Int) {
  var made = sample(seed), rng = random.new(seed)
  for _ in 0..4 {
    retiring = rng.below(4)
    for id in 0..3 { made.config.volumes[id].retiring = id == retiring }
    apply_with_fault(made, 1 + rng.below(900), Fault.all[rng.below(Fault.all.size)], rng.below(9))
  }

  check_apply(made)
}
