// The operator's description of the volumes and the runs.
import json { Json }
import settings
import ./board { Tolerance }
import ./layout { max_bytes }
import ./site { own_prefix }

pub data Config {
  links: Path,
  volumes: List<VolumeConfig>,
  pinned: List<Text> = [],
  apart: List<List<Text>> = [],  // No two runs of one list may share a volume.
  expected: List<ExpectedRun> = [],
  copy_limit: Capacity? = none,  // the most that one apply may copy
  tolerance_percent: Tolerance = 2.0,
  quiet_seconds: Seconds = 600,  // A run that was written to this recently isn't moved.
  grace_seconds: Seconds = 1,  // how long the old copy outlives its link, for readers on their way
}
  where is_absolute(links), "needs an absolute path for the links",
    not volumes.is_empty(), "needs at least one volume",
    Set.of(volumes.map(volume => copy volume.name)).size == volumes.size,
    "has two volumes with one name",
    Set.of(expected.map(entry => copy entry.run)).size == expected.size,
    "has a run that's expected twice",
    expected.all(entry => volumes.any(volume => volume.name == entry.volume)),
    "has a run that's expected on an unknown volume",
    volumes.all(volume => not volume.retiring or bytes_expected(expected, volume.name) == 0),
    "has a run that's expected on a retiring volume",
    volumes.all(volume => bytes_expected(expected, volume.name) <= max_bytes),
    "has more than 1 EiB expected on one volume"

pub data VolumeConfig { name: Name, path: Path, capacity: Capacity, retiring: Bool = false }
  where is_absolute(path), "needs an absolute path"

// A run that's going to write `size` in all to its folder on that volume.
pub data ExpectedRun { run: RunName, volume: Text, size: Capacity, until: Moment? = none }

pub Config is Json

fn bytes_expected(expected: [ExpectedRun], volume: Str) -> i128 {
  var total: i128 = 0
  for entry in expected {
    if entry.volume == volume { total += entry.size.bytes }
  }

  total
}

// Links hold these paths, so they can't depend on the working folder.
fn is_absolute(path: Path) -> Bool { path.display().starts_with("/") }

pub type Name = Text where not it.is_empty(), "can't be blank"
pub type Seconds = Int where it >= 0

pub type RunName = Text where is_run_name(it), "isn't a name that a run could have"

fn is_run_name(name: Str) -> Bool {
  not (name.is_blank()
    or name is "." | ".."
    or name.has('/')
    or name.has(0)
    or name.starts_with(own_prefix))
}

// A size such as "40TB" or "1.5 TiB".
pub data Capacity { bytes: Int } where 1 <= bytes <= max_bytes

pub Capacity is Shown, FromText {
  misfit = "must be a size from 1 byte to 1 EiB, such as \"40TB\" or \"1.5TiB\""

  fn text(self) -> Text { "{@bytes}" }

  fn read(text: Str) -> Capacity? {
    bytes = try (settings.SizeBase.decimal.parse_size(text) else parse_exabytes(text))
    if 1 <= bytes <= max_bytes { Capacity { bytes } } else { none }
  }
}

// The library's units end at petabytes, so this has it read the number as those.
fn parse_exabytes(text: Str) -> Int? {
  lower = text.lower_ascii()
  (number, suffix) = lower.cut_last('e')
  unit = match try suffix {
    "b" => 1000.pow(6)
    "i" | "ib" => 1024.pow(6)
    else => return none
  }

  (try settings.SizeBase.decimal.parse_size("{number}PB")).mul_div(unit, 1000.pow(5), :down)
}
