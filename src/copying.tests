import system { FakeDisk, FileTime }
import ./fixtures { at, link, make_site }

with Fs, Disk, FileInfo, FileControl = FakeDisk.new()

const long_ago = FileTime.from_seconds(1_000_000_000, 5)

// Makes /site/a/run, and copies it to /site/b/copy.
fn copy_sample() -> (io.Folder, Tree, io.Folder) {
  make_site()
  Fs.mount("/site/b")
  io.make_folders(at("a/run/out/empty"))
  io.save(at("a/run/out/wind"), List.filled_by(chunk_size + 3, index => u8.wrap(index / 7)))
  io.save(at("a/run/log"), "done")
  file_details.make_hard_link(at("a/run/log"), at("a/run/same"))
  link("out/wind", "a/run/short")
  source = io.Folder.open_to_edit(at("a/run"))
  source.save(system.decode_file_name([0xff, '\n']), "")
  attributes.set(source, "log", "user.model", "gfs")
  file_details.set_metadata(source, "log", mode: 0o440, modified: long_ago, user: 7, group: 8)
  file_details.set_metadata(source, "out", mode: 0o2550, modified: long_ago)

  tree = trees.scan(io.Folder.open_to_read(at("a")), "run") else panic("it was just made")
  volume = io.Folder.open_to_edit(at("b"))
  copy_tree(source, tree, volume, "copy", () => {})
  (source, tree, volume)
}

test "a copy has the original's bytes, links and details, even after a power cut" {
  (source, tree, volume) = copy_sample()
  expect verify(source, tree, volume, "copy", () => {}).entries.size == 8

  wind = io.read(at("a/run/out/wind"))
  Disk.restart(0)
  top = io.Folder.open_to_read(at("b/copy"))
  expect top.read("out/wind") == wind and top.read(system.decode_file_name([0xff, '\n'])).is_empty()
  expect file_details.link_target_in(top, "short") == "out/wind".bytes
  expect attributes.list(top, "log")
    == [attributes.Attribute { name: "user.model", value: copy "gfs".bytes }]
  expect file_details.metadata_in(top, "same") is some(log)
    and (log.mode, log.user, log.group, log.links, log.modified) == (0o440, 7, 8, 2, long_ago)
  expect file_details.metadata_in(top, "out") is some(out)
    and (out.mode, out.modified) == (0o2550, long_ago)
}

type Damage = first_byte | last_byte | shorter | extra_file | lost_link | mode | owner | attribute

test "any damage to the copy is noticed, even if its times look right" {
  (source, tree, volume) = copy_sample()
  top = volume.subfolder("copy")
  wind = top.open_to_write("out/wind")
  (wind_time, top_time) = (wind.stat().modified, top.stat()?.modified)
  match each(Damage.all) {
    :first_byte => wind.write_at(0, "x")
    :last_byte => wind.write_at(chunk_size + 2, "x")
    :shorter => wind.resize(chunk_size)
    :extra_file => top.save("zzz", "")
    :lost_link => top.rename("short", "shorn")
    :mode => file_details.set_metadata(top, "log", mode: 0o444)
    :owner => file_details.set_metadata(top, "log", user: 9)
    :attribute => attributes.set(top, "out/wind", "user.model", "ifs")
  }

  file_details.set_metadata(wind, modified: wind_time)
  file_details.set_metadata(top, modified: top_time)
  expect verify(source, tree, volume, "copy", () => {}) fails Mismatch { .. }
}
