// Copies a run, and compares the copy with the original.
import file_details
import io
import system
import ./attributes
import ./trees { Entry, TooLarge, Tree }

const chunk_size = 1 << 20

// The copy differs from the original at `path`.
pub data Mismatch { path: Text }

Mismatch is Shown {
  fn text(self) -> LogLine { "{@path} differs from the original" }
}

// Makes a durable copy of `source`, which `tree` lists, as the new folder `name` in `volume`. It
// calls `pause` often, which may fail to stop it.
pub fn copy_tree<E>(
  source: io.Folder,
  tree: Tree,
  volume: io.Folder,
  name: Str,
  pause: fn() fails E | io.Error | TooLarge,
) {
  volume.make_folders(name, mode: 0o700, durable: false)
  top = volume.subfolder(name)

  // Otherwise the copy would inherit the volume's default ACL, and more people might read it.
  attributes.remove_acls(top)

  var buffer = List.filled(chunk_size, u8(0))
  for entry in tree.entries[1..] {
    pause()
    if entry.same_as is some(first) {
      file_details.make_hard_link_in(top, first, entry.path)
    } else if entry.target is some(target) {
      make_link(top, entry.path, target)
    } else if entry.details.kind is :folder {
      top.make_folders(entry.path, mode: 0o700, durable: false)
    } else {
      from = source.open(entry.path)
      to = top.create_new(entry.path, replacing: none, mode: 0o600)
      copy_contents(from, to, entry.details.size, edit buffer, pause)
      to.close()
    }
  }

  // Folders come last, since filling one changes its time, and its mode may forbid that.
  for entry in reverse tree.entries {
    if entry.same_as is none { copy_details(source, entry, top) }
  }

  top.sync_tree()
  volume.sync()
}

// It stops at `size`, so a file that keeps growing can't take more room than was planned.
fn copy_contents<E>(
  from: io.File,
  to: io.File,
  size: Int,
  edit buffer: [u8],
  pause: fn() fails E | io.Error | TooLarge,
) {
  for at in 0..size by chunk_size {
    wanted = min(chunk_size, size - at)
    if read_at(from, at, edit buffer[..wanted]) < wanted { fail from.error(:changed) }
    to.write_at(at, buffer[..wanted])
    pause()
  }
}

// `File.read_at` gives up after 30 s, and a busy file server can stall for longer than that.
fn read_at(file: io.File, at: Int, edit buffer: [u8]) -> Int {
  match Disk.read_at(file.handle, at, edit buffer) {
    :ok(count) => count
    :failed(reason) => fail file.error(reason)
  }
}

// Makes a symbolic link that holds exactly `target`.
pub fn make_link(top: io.Folder, path: Str, target: Str) {
  top.with_parent(path, (folder, name) => {
    made = FileControl.any_link_in(
      system.raw_name_bytes(target),
      folder.handle,
      system.raw_name_bytes(name),
    )
    if made is :failed(reason) { fail reason }
  })
}

fn copy_details(source: io.Folder, entry: Entry, top: io.Folder) {
  original = entry.details
  if original.kind is not :link { attributes.copy_all(source, entry.path, top) }
  file_details.set_metadata(
    top,
    entry.path,
    mode: if original.kind is :link { none } else { original.mode },
    modified: original.modified,
    accessed: original.accessed,
    user: original.user,
    group: original.group,
  )
}

// Reads back the copy `name` in `volume`, and fails unless it has the same names, bytes and details
// as `source`, which `tree` lists. Returns the copy's own listing.
pub fn verify<E>(
  source: io.Folder,
  tree: Tree,
  volume: io.Folder,
  name: Str,
  pause: fn() fails E | io.Error | TooLarge,
) -> Tree {
  copied = trees.scan(volume, name) else fail volume.error(name, :missing)
  if copied.entries.size != tree.entries.size { fail Mismatch { path: volume.name_of(name) } }

  top = volume.subfolder(name)
  var ours = List.filled(chunk_size, u8(0)), theirs = List.filled(chunk_size, u8(0))
  for index, entry in tree.entries {
    pause()
    mismatch = Mismatch { path: top.name_of(entry.path) }
    if not looks_alike(entry, copied.entries[index]) { fail mismatch }
    if entry.details.kind is :link or entry.same_as is not none { continue }
    if attributes.list(source, entry.path) != attributes.list(top, entry.path) { fail mismatch }
    if entry.details.kind is not :file { continue }

    (original, duplicate) = (source.open(entry.path), top.open(entry.path))
    for at in 0..entry.details.size by chunk_size {
      count = read_at(original, at, edit theirs)
      if read_at(duplicate, at, edit ours) != count or ours[..count] != theirs[..count] {
        fail mismatch
      }

      pause()
    }
  }

  copied
}

// Some disks keep times only to the second, and a folder's size depends on the disk.
fn looks_alike(original: Entry, duplicate: Entry) -> Bool {
  (a, b) = (original.details, duplicate.details)
  original.path == duplicate.path
    and original.target == duplicate.target
    and original.same_as == duplicate.same_as
    and (a.kind, a.user, a.group, a.modified.seconds)
      == (b.kind, b.user, b.group, b.modified.seconds)
    and (a.kind is :link or a.mode == b.mode)
    and (a.kind is not :file or a.size == b.size)
}
