import file_details
import io
import random
import system { FakeDisk, FileTime }
import tasks
import ./budget { Budget }
import ./config { Capacity, Config, ExpectedRun }
import ./fixtures { add_folder, add_run, at, block, config_with, link, make_site }
import ./intents { Intent }
import ./layout { Move }
import ./moving
import ./pausing { each_pause }
import ./site { incoming, outgoing, own_prefix }
import ./trees

with Fs, Disk, FileInfo, FileControl = FakeDisk.new()

// Run x is on volume a, and run y is on b.
fn sample() -> Config {
  make_site()
  add_run("a", "x", 3)
  add_run("b", "y", 2)
  config_with(10)
}

fn surveyed(config: Config) -> Survey { take_survey(site.open_to_read(config)) }

test "runs are found by their links, and everything else only takes up room" {
  config = sample()
  add_folder("a", "scratch", 4)
  add_folder("c", "{own_prefix}incoming", 4)
  link("x", "links/latest")
  found = surveyed(config)
  expect found.layout.runs
    == [Run { name: "x", size: 3 * block }, Run { name: "y", size: 2 * block }]
  expect found.layout.homes == [0, 1] and found.warnings.is_empty()
  expect found.layout.volumes.map(volume => volume.other_bytes) == [4 * block, 0, 0]
}

test "an allowance is no more than the disk can give" {
  config = sample()
  Fs.free_bytes = 7 * block + 1
  expect surveyed(config).layout.volumes.map(volume => volume.allowance)
    == [10 * block, 9 * block + 1, 7 * block + 1]
}

test "expected output counts once on a nearly full disk, whenever in a survey it arrives" {
  entry = ExpectedRun { run: "n", volume: "a", size: Capacity { bytes: 5 * block } }
  config = Config { ..sample(), expected: [entry] }
  Fs.free_bytes = 5 * block
  io.make_folders(at("a/n"))
  (found, written) = each_pause(limit: 200)
    .interrupt(() => surveyed(config), _ => io.save(at("a/n/data"), fixtures.contents_of("n", 4)))

  a = found.layout.volumes[0]
  expect a.allowance - found.layout.load(0) - a.kept == block
}

test "pins and groups come from the config, and unknown names are reported" {
  found = surveyed(Config { ..sample(), pinned: ["y", "typo"], apart: [["x", "y", "x"]] })
  expect found.layout.runs.map(run => (run.is_immovable, copy run.groups))
    == [(false, [0]), (true, [0])]
  expect found.warnings == ["the config names typo, but there's no such run"]
}

test "a note on another name gives the run that it stands for, or else its whole path" {
  config = Config { ..sample(), apart: [["y", "other"]] }
  (folder, meaning) = each(("2027/other", "2027/other"), ("other.v2", "other.v2"), ("x/out", "x"))
  add_folder("a", folder, 1)
  link("/site/a/{folder}", "links/other")
  expect surveyed(config).warnings
    == ["the config names other, which is taken to mean {meaning} on a"]
}

test "a folder with no link keeps out its namesake and that run's partners" {
  config = Config { ..sample(), apart: [["x", "y"]] }
  add_folder("c", "x", 2)
  found = surveyed(config)
  expect found.layout.runs.all(run => run.barred == [2])
  expect found.warnings == ["c has another x, which isn't the linked one"]
}

test "a second copy of a nested partner keeps a run out, but the folder above it doesn't" {
  config = Config { ..sample(), apart: [["x", "nested"]] }
  add_folder("a", "2027/run", 1)
  link("/site/a/2027/run", "links/nested")
  add_folder("b", "2027/run", 1)
  if each(false, true) { add_folder("c", "2027/other", 1) } else { io.save(at("c/2027"), "") }
  layout = surveyed(config).layout
  expect layout.refusal(Move { run: 0, to: 1 }) == :closed
  expect layout.refusal(Move { run: 0, to: 2 }) is none
}

test "a run stays if moving it would break something" {
  config = sample()
  io.make_folders(at("links/by-day"))
  io.make_folders(at("a/x/sub"))
  stay = each(Stay.special_file, Stay.mount, Stay.link_out, Stay.linked_directly)
  match stay {
    :special_file => file_details.make_pipe(at("a/x/pipe"), 0o600)
    :mount => Fs.mount(each("/site/a/x", "/site/a/x/sub"))
    :link_out => link("../../../tables", "a/x/tables")
    else => link(
      "/site/a/x/data",
      each("links/newest", "links/by-day/mon", "b/y/start", "a/x/own", "c/l"),
    )
  }

  expect surveyed(config).stays == Map.of_pairs([("x", stay)])
}

test "links that would survive a move don't hold a run back" {
  config = sample()
  link(each("data", "./data", "/site/links/y/data", "/usr/share/tables"), "a/x/other")
  expect surveyed(config).stays.is_empty()
}

test "a run that was just written to stays, but not one that's dated far ahead" {
  config = Config { ..sample(), quiet_seconds: 600 }
  (offset, is_recent) = each((-601s, false), (-599s, true), (5s, true), (24h, false))
  long_ago = FileTime.from_seconds(0)
  file_details.set_times(at("a/x"), long_ago, long_ago)
  file_details.set_times(at("a/x/data"), FileTime.of(Clock.now() + 1h + offset), long_ago)
  _ = tasks.sleep(1h)  // Setting the times is itself a change.
  expect surveyed(config).stays.has("x") == is_recent
}

// Ways to put something in a run, or to change it.
type Delivery = new_file | overwrite | renamed_file | hard_link | symbolic_link | folder | whole_run

fn Delivery.make(self, folder: Str) {
  match self {
    :new_file => io.save(at("{folder}/new"), "")
    :overwrite => io.open_to_write(at("{folder}/data")).write_at(0, "?")
    :renamed_file => io.rename(at("staged/x/data"), at("{folder}/new"))
    :hard_link => file_details.make_hard_link(at("staged/x/data"), at("{folder}/new"))
    :symbolic_link => link("data", "{folder}/new")
    :folder => io.rename(at("staged/x"), at("{folder}/new"))
    :whole_run => {
      io.remove_tree(at("a/x"))
      io.rename(at("staged/x"), at("a/x"))
    }
  }
}

// Gives that time to whatever in the folder x lacks it.
fn date_x(parent: Str, time: FileTime) {
  folder = io.Folder.open_to_edit(at(parent))
  tree = trees.scan(folder, "x") else panic("it's there")
  for entry in tree.entries {
    if entry.details.modified == time { continue }
    file_details.set_metadata(folder.subfolder("x"), entry.path, modified: time, accessed: time)
  }
}

test "any delivery holds a run for quiet_seconds, whatever times it's given, and reading doesn't" {
  config = Config { ..sample(), quiet_seconds: 600 }
  add_folder("a/x", "out", 2)
  add_folder("staged", "x", 2)
  time = FileTime.of(Clock.now() + each(-24h, 24h))
  for parent in ["a", "staged"] { date_x(parent, time) }
  _ = tasks.sleep(1h)
  expect surveyed(config).stays.is_empty()

  each(Delivery.all).make(each("a/x", "a/x/out"))
  date_x("a", time)
  _ = tasks.sleep(599s)
  expect surveyed(config).stays == Map.of_pairs([("x", Stay.recent)])

  _ = tasks.sleep(2s)
  _ = io.read(at("a/x/data"))
  expect surveyed(config).stays.is_empty()
}

test "a link to nothing is reported, and stops everything if its volume looks unmounted" {
  config = sample()
  link("/site/b/expired", "links/expired")
  expect surveyed(config).warnings == ["the link expired doesn't lead to a folder"]
  check_mounted(site.open_to_read(config))
  link("/site/c/z", "links/z")
  expect check_mounted(site.open_to_read(config)) fails LooksUnmounted { volume: "c", link: "z" }
}

test "only what tidying removes counts as available" {
  config = sample()
  add_folder("c", incoming, 2)
  add_folder("c", outgoing, 3)
  add_folder("c", "{incoming}.saved", 4)
  expect surveyed(config).layout.volumes[2].other_bytes == 4 * block
}

test "a run stays if another's public link leads through it" {
  config = sample()
  add_folder("a", "z", 2)
  link("/site/a/x/../z", "links/z")
  expect surveyed(config).stays == Map.of_pairs([("x", Stay.linked_directly)])
}

test "a run stays if another's public link climbs out of it, after its own public link" {
  config = sample()
  add_folder("a", "z", 2)
  link("x/../z", "links/z")
  expect surveyed(config).stays == Map.of_pairs([("x", Stay.linked_directly)])
}

test "a run stays if a link reaches it by way of a link beside that one" {
  config = sample()
  link("/site/a", "b/y/store")
  link("store/x/data", "b/y/start")
  expect surveyed(config).stays == Map.of_pairs([("x", Stay.linked_directly)])
}

// Makes a link to wherever a few steps lead, through folders and earlier links. Returns a path to
// the link that doesn't depend on where any run is.
fn draw_link(edit rng: random.Rng, name: Str) -> Text {
  folder = ["links", "links/x", "links/y", "a"][rng.below(4)]
  is_absolute = rng.below(2) == 0
  start = if is_absolute { "." } else { folder }
  var steps: Text = "."
  for _ in 0..=rng.below(4) {
    here = "{start}/{steps}"
    var choices = io.list_names(at(here)).filter(choice => choice != "data")
    if io.real_path(at(here)) != "/site" { choices.push("..") }
    steps.add("/{choices[rng.below(choices.size)]}")
  }

  link(if is_absolute { "/site/{steps}" } else { steps }, "{folder}/{name}")
  "{folder}/{name}"
}

// The disk itself follows the links. Each folder is known by its file `data`.
test "once every run that may move has moved, each link leads where it did" {
  opened = site.open_to_edit(sample())
  for folder in [".", "a", "b", "c", "links"] { io.save(at("{folder}/data"), folder) }
  var rng = random.new(each(0..1000)), ends = Map<Text, List<u8>>()
  for id in 0..=rng.below(3) {
    path = draw_link(edit rng, "link{id}")
    ends[path] = io.read(at("{path}/data"))
  }

  layout = take_survey(opened).layout
  for id, run in layout.runs {
    if run.is_immovable { continue }
    var finished: Intent? = none, budget = Budget(opened.config)
    intent = Intent { run: run.name, from: layout.homes[id], to: 2 }
    verified = moving.copy_run(opened, intent, run.size, () => {}, edit budget)
    moving.switch_over(opened, verified, edit finished)
  }

  for path, end in ends { expect io.read(at("{path}/data")) == end }
}

// Some of the ways in which a name among the links can lead to run x on a.
const ways_to_x: List<Text> = ["x", "x/data", "/site/links/x", "/site/a/x"]

test "whatever name among the links is pinned, what it leads to can't move" {
  config = sample()
  link(each(ways_to_x), "links/first")
  layout = surveyed(Config { ..config, pinned: [each("first", "x", "x/")] }).layout
  expect layout.refusal(Move { run: 0, to: 2 }) == :immovable
  expect layout.refusal(Move { run: 1, to: 2 }) is none
}

test "whatever names among the links are apart, what they lead to can't be brought together" {
  config = sample()
  add_folder("b", "renamed", 1)
  add_folder("b", "2027/second", 1)
  link(each(ways_to_x), "links/first")
  link(each("y", "y/data", "/site/b/y", "../b/renamed", "/site/b/2027/second"), "links/second")
  layout = surveyed(Config { ..config, apart: [[each("first", "x", "x/"), "second"]] }).layout
  expect layout.refusal(Move { run: 0, to: 1 }) is not none

  elsewhere = Move { run: 0, to: 2 }
  expect layout.refusal(elsewhere) == surveyed(config).layout.refusal(elsewhere)
}
