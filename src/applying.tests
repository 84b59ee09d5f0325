// Whole applies on generated sites, with the disk watched after every change.
import random
import system { FakeDisk, FakeStdout }
import ./config { Capacity, Config }
import ./fixtures { add_run, block, config_with, contents_of, make_site, volume_names }

with Fs, Disk, FileInfo, FileControl = FakeDisk.new(), Stdout = FakeStdout.new()

// Run number n is named "r{n}".
data Sample { config: Config, contents: List<List<u8>>, homes: List<Text> }

// Runs 0 and 1 must stay apart, and run 2 is pinned.
fn sample(seed: Int) -> Sample {
  make_site()
  var rng = random.new(seed), loads = [0, 0, 0]
  var made = Sample { config: config_with(1), contents: [], homes: [] }
  for run in 0..6 {
    (home, blocks) = (if run < 2 { run } else { rng.below(3) }, 2 + rng.below(6))
    add_run(volume_names[home], "r{run}", blocks)
    loads[home] += blocks
    made.contents.push(contents_of("r{run}", blocks))
    made.homes.push(volume_names[home])
  }

  for id, load in loads {
    made.config.volumes[id].capacity = Capacity { bytes: (load + 1 + rng.below(9)) * block }
  }

  made.config.volumes[0].retiring = rng.below(3) == 0
  made.config.apart = [["r0", "r1"]]
  made.config.pinned = ["r2"]
  made
}

// The rules of NOTES.md, judged by the files alone, whatever their names are.
fn Sample.is_respected(self) -> Bool {
  for volume in @config.volumes {
    var load = 0, held = Set<Int>()
    for path, bytes in Fs.files {
      if not path.starts_with("/site/{volume.name}/") { continue }
      load += bytes.size + block
      if @contents.find(bytes) is some(run) { held.add(run) }
    }

    if load > volume.capacity.bytes { return false }
    if held.has(0) and held.has(1) { return false }
    if held.has(2) != (@homes[2] == volume.name) { return false }
    if volume.retiring and held.any(run => @homes[run] != volume.name) { return false }
  }

  for run, whole in @contents {
    if not volume_names.any(name => Fs.files.get("/site/{name}/r{run}/data") == whole) {
      return false
    }
  }

  true
}

fn check_apply(made: Sample) {
  always(() => made.is_respected(), () => { _ = apply(site.open_to_edit(made.config)) })
  expect fixtures.listing().split(' ').count() == 6
  for run, whole in made.contents { expect io.read(fixtures.at("links/r{run}/data")) == whole }
}

test "the rules hold after every change to the disk" (seed: Int) { check_apply(sample(seed)) }

// Each volume counts the same free space as its own, so plans are too hopeful.
test "an apply ends, though the volumes share a disk that's nearly full" (seed: Int, free: u8) {
  made = sample(seed)
  Fs.free_bytes = (1 + free % 8) * block
  check_apply(made)
}

test "plans that undo each other are noticed" {
  made = sample(256)
  Fs.free_bytes = 4 * block
  check_apply(made)
  expect Stdout.out.contains("Stopping, because the plans are going around in a circle.")
}
