// Layouts for the planner's tests.
import random
import ./layout { Layout, Run, RunSize, StaleEntry, Volume }

// Volumes with an allowance of 100 each, and the sizes of the runs on them.
pub fn holding(volumes: [List<RunSize>]) -> Layout {
  var runs = List<Run>(), homes = List<Size>()
  for home, sizes in volumes {
    for size in sizes {
      runs.push(Run { name: "r{runs.size}", size })
      homes.push(home)
    }
  }

  Layout {
    volumes: List.filled_by(volumes.size, id => Volume { name: "v{id}", allowance: 100 }),
    runs,
    homes,
  }
}

// A tight layout, with some of every kind of restriction. It may start with a volume above its
// allowance, or with partners together.
pub fn tight(seed: Int, volume_count: Size, run_count: Size) -> Layout {
  var rng = random.new(seed), runs = List<Run>(), homes = List<Size>()
  var loads = List.filled(volume_count, 0), volumes = List<Volume>()
  for id in 0..run_count {
    var run = Run { name: "r{id}", size: 1 + rng.below(40), is_immovable: rng.below(10) == 0 }
    if rng.below(3) == 0 { run.groups.push(rng.below(1 + run_count / 5)) }
    if rng.below(10) == 0 { run.barred.push(rng.below(volume_count)) }
    home = rng.below(volume_count)
    loads[home] += run.size
    runs.push(run)
    homes.push(home)
  }

  for id, load in loads {
    other_bytes = rng.below(10)
    volumes.push(Volume {
      name: "v{id}",
      allowance: max(load + other_bytes + rng.below(50) - 5, 0),
      other_bytes,
      is_retiring: rng.below(6) == 0,
    })
  }

  if rng.below(3) == 0 { volumes[rng.below(volume_count)].fixed_groups.push(0) }
  for edit volume in volumes {
    if not volume.is_retiring and rng.below(5) == 0 { volume.kept = 1 + rng.below(40) }
  }

  Layout { volumes, runs, homes }
}

pub fn with_stale_entries(seed: Int, volume_count: Size, run_count: Size) -> Layout {
  var layout = tight(seed, volume_count, run_count), rng = random.new(~seed)
  for id in 0..run_count {
    volume = rng.below(volume_count)
    if volume == layout.homes[id] or layout.volumes[volume].is_retiring { continue }
    layout.runs[id].stale_entry = StaleEntry { volume, size: 1 + rng.below(60) }
  }

  layout
}
