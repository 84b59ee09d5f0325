import sim
import system { FakeDisk }
import ./fixtures { at, block, link }
import ./pausing { each_pause }

with Fs, Disk, FileInfo, FileControl = FakeDisk.new()

fn sample() -> io.Folder {
  io.make_folders(at("run/out"))
  io.save(at("run/out/wind"), List.filled(block + 1, u8(7)))
  io.save(at("run/empty"), "")
  file_details.make_hard_link(at("run/out/wind"), at("run/same"))
  link("out/wind", "run/short")
  io.Folder.open_to_edit(at(""))
}

fn scanned(site: io.Folder, name: Str) -> Tree { scan(site, name) else panic("it's there") }

test "a scan lists folders before their contents, and counts a hard link once" {
  site = sample()
  tree = scanned(site, "run")
  expect tree.entries.map(entry => copy entry.path)
    == ["", "empty", "out", "out/wind", "same", "short"]
  expect tree.entries[4].same_as == "out/wind" and tree.entries[5].target == "out/wind"
  expect tree.size() == 5 * block
  expect scan(site, "nothing") is none
}

test "another disk inside a tree isn't entered" {
  site = sample()
  Fs.mount("/site/run/out")
  tree = scanned(site, "run")
  expect tree.entries[2].is_mounted and tree.entries[3].path == "same"
}

test "a fingerprint outlasts a rename, but no change" {
  site = sample()
  before = scanned(site, "run").fingerprint()
  site.rename("run", "moved")
  expect scanned(site, "moved").fingerprint() == before

  match each(0..4) {
    0 => site.save("moved/out/new", "")
    1 => site.remove("moved/empty")
    2 => site.open_to_write("moved/out/wind").add("more")
    else => file_details.chmod(at("moved"), 0o700)
  }

  expect scanned(site, "moved").fingerprint() != before
}

test "sizes that can't be added up are refused" {
  var tree = scanned(sample(), "run")
  tree.entries[1].details.size = each(1 << 60, Int.max_value())
  expect tree.size() fails TooLarge {}
}

type Detail = mode | user | group | time | new_attribute | attribute_value

test "a fingerprint covers each detail that a copy keeps, on each kind of entry" {
  site = sample()
  (top, path) = (site.subfolder("run"), each("", "out", "out/wind"))
  attributes.set(top, path, "user.model", "gfs")
  before = scanned(site, "run").fingerprint()
  detail = each(Detail.all)

  // On the fake disk, unlike on Linux, setting an attribute leaves the change time as it was. So
  // test/real_disk.py has these cases.
  if detail is :new_attribute | :attribute_value and not path.is_empty() { return }

  match detail {
    :mode => file_details.set_metadata(top, path, mode: 0o711)
    :user => file_details.set_metadata(top, path, user: 7)
    :group => file_details.set_metadata(top, path, group: 7)
    :time => file_details.set_metadata(top, path, modified: system.FileTime.from_seconds(7))
    :new_attribute => attributes.set(top, path, "user.keep", "")
    :attribute_value => attributes.set(top, path, "user.model", "ifs")
  }

  expect scanned(site, "run").fingerprint() != before
}

type Kind = file | folder | link | nothing

fn Kind.make(self, path: Str) {
  io.remove_tree(at(path))
  match self {
    :file => io.save(at(path), "")
    :folder => io.make_folders(at("{path}/inner"))
    :link => link("elsewhere", path)
    :nothing => {}
  }
}

test "whatever a name turns into, at whatever moment, a scan goes on and lists the rest" {
  _ = sample()
  path = each("work", "run/middle")
  (was, becomes) = (each(Kind.all), each(Kind.all))
  was.make(path)
  (exit_code, changed) = each_pause(limit: 50).interrupt(
    () => sim.process(
      () => {
        site = io.Folder.open_to_read(at(""))
        _ = scan(site, "work")
        expect scanned(site, "run").entries.count(entry => not entry.path.starts_with("middle"))
          == 6
        0
      } catch e {
        panic("the scan failed: {e}")
      }
    ),
    _ => becomes.make(path) catch e { panic("the test couldn't use the disk: {e}") },
  )
  expect exit_code == 0
}

test "a folder that can't be read stops a scan, and is named in full" {
  site = sample()
  path = each("run", "run/out")
  file_details.chmod(at(path), 0o000)
  expect scan(site, "run") fails io.error(at(path), :denied)
}
