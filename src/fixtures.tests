// A small site for tests: the links are in /site/links, and the volumes are /site/a, b and c.
import file_details
import io
import system
import server/scenarios { main_host }
import ./config { Capacity, Config, VolumeConfig }

pub const block = 4096
pub const volume_names: List<Text> = ["a", "b", "c"]

pub fn at(below: Str) -> Path { system.any_path("/site/{below}") }

pub fn make_site() {
  for name in volume_names + ["links"] { io.make_folders(at(name)) }
}

// Each volume has room for that many blocks.
pub fn config_with(blocks: Int) -> Config {
  Config {
    links: at("links"),
    volumes: volume_names.map(name => VolumeConfig {
      name,
      path: at(name),
      capacity: Capacity { bytes: blocks * block },
    }),
    quiet_seconds: 0,
  }
}

pub fn link(target: Str, name: Str) { file_details.make_symlink(system.any_path(target), at(name)) }

// A run's contents can be told from any other's.
pub fn contents_of(name: Str, blocks: Int) -> List<u8> {
  List.filled_by((blocks - 1) * block, index => u8.wrap(index / 3 + name[index % name.size]))
}

// Makes a folder that takes up that many blocks in all, with no link.
pub fn add_folder(volume: Str, name: Str, blocks: Int) {
  io.make_folders(at("{volume}/{name}"))
  io.save(at("{volume}/{name}/data"), contents_of(name, blocks))
}

pub fn add_run(volume: Str, name: Str, blocks: Int) {
  add_folder(volume, name, blocks)
  link("/site/{volume}/{name}", "links/{name}")
  io.sync(at("links"))
}

pub fn has(path: Str) -> Bool { io.exists(at(path)) }

// Whether the run's public link leads to all of it.
pub fn is_whole(name: Str, blocks: Int) -> Bool {
  io.read(at("links/{name}/data")) == contents_of(name, blocks)
}

// What the volumes hold, as in "a/x b/y", followed by any hidden names among the links.
pub fn listing() -> Text {
  var names = List<Text>()
  for volume in volume_names {
    for name in io.list_names(at(volume)) { names.push("{volume}/{name}") }
  }

  for name in io.list_names(at("links")) {
    if name.starts_with(".") and not name.ends_with("lock") { names.push("links/{name}") }
  }

  names.join(" ")
}

// Does the work on a scenario's machine.
pub fn on_disk<R>(work: fn() -> R fails io.Error) -> R {
  main_host().run_function(() => work() catch e { panic("the test couldn't use the disk: {e}") })
}
