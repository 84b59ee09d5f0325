// Writes a scenario's site.json. It has types of its own, so that the tests notice if a field of
// the real config is renamed.
import json { Json }
import server/scenarios { write_file }
import ./fixtures { block, volume_names }

// What's left out here is left out of the file, apart from `quiet_seconds`.
pub data Rules {
  pinned: List<Text>? = none,
  apart: List<List<Text>>? = none,
  expected: List<EntryJson>? = none,
  copy_limit: Int? = none,  // in blocks
  tolerance: Int? = none,
  quiet_seconds: Int = 0,
  grace_seconds: Int? = none,
}

data SiteJson {
  links: Text,
  volumes: List<VolumeJson>,
  pinned: List<Text>?,
  apart: List<List<Text>>?,
  expected: List<EntryJson>?,
  copy_limit: Text?,
  tolerance_percent: Int?,
  quiet_seconds: Int,
  grace_seconds: Int?,
}

data VolumeJson { name: Text, path: Text, capacity: Text, retiring: Bool }
pub data EntryJson { run: Text, volume: Text, size: Text, until: Text? }

SiteJson is Json

// An entry of `expected`.
pub fn entry(
  run: Str = "n",
  volume: Str = "a",
  bytes: Int = 8 * block,
  until: Str? = none,
) -> EntryJson {
  EntryJson { run, volume, size: "{bytes}", until }
}

// The volumes hold that many blocks each.
pub fn configure(blocks: [Int], rules: Rules = Rules {}, retiring: Str = "") {
  volumes = List.filled_by(blocks.size, id => {
    name = volume_names[id]
    VolumeJson {
      name,
      path: "/site/{name}",
      capacity: "{blocks[id] * block}",
      retiring: name == retiring,
    }
  })

  file = SiteJson {
    links: "/site/links",
    volumes,
    pinned: rules.pinned,
    apart: rules.apart,
    expected: rules.expected,
    copy_limit: rules.copy_limit.map(limit => "{limit * block}"),
    tolerance_percent: rules.tolerance,
    quiet_seconds: rules.quiet_seconds,
    grace_seconds: rules.grace_seconds,
  }

  write_file("site.json", json.encode(file))
}

// Puts a mistake in the file.
pub fn spoil_config(good: Str, bad: Str) {
  text = scenarios.read_file("site.json") else panic("it was written")
  expect text.contains(good)
  write_file("site.json", text.replace(good, bad))
}
