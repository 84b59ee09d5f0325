// A listing of everything in a run, or in anything else that a volume holds.
import codec
import file_details
import file_trees
import io
import sha256
import system
import unix
import ./attributes { Attribute }
import ./layout { ByteCount }

// Sizes are counted in whole blocks, since that's how disks give out space.
pub const block_size = 4096

pub data Entry {
  path: Text,  // relative to the top of the tree, whose own path is ""
  details: unix.Metadata,
  target: Text? = none,      // where a symbolic link leads
  same_as: Text? = none,     // an earlier entry that this is a hard link to
  is_mounted: Bool = false,  // It's a folder on another disk, and wasn't entered.
}

// The top comes first, and each folder comes before what's in it.
pub data Tree { entries: List<Entry>, top_attributes: List<Attribute> = [] }
  where not entries.is_empty()

// Sparse files can claim any size.
pub data TooLarge {}

TooLarge is Shown {
  fn text(self) -> LogLine { "the files on a volume add up to more than 1 EiB" }
}

// Lists `name` and all that's below it, without following links. Returns none if it's missing,
// or has just been replaced by another kind of thing.
pub fn scan(parent: io.Folder, name: Str) -> Tree? {
  top = try file_details.metadata_in(parent, name)
  match top.kind {
    :folder => {
      folder = parent.subfolder(name) catch io.Error { reason: :not_folder | :link, .. } {
        return none
      }

      scan_folder(folder, top)
    }
    :link => {
      raw = file_details.link_target_in(parent, name) catch io.Error { reason: :invalid, .. } {
        return none
      }

      target = system.decode_file_name(raw)
      Tree { entries: [Entry { path: "", details: top, target }] }
    }
    else => Tree { entries: [Entry { path: "", details: top }] }
  } catch io.Error { reason: :missing, .. } {
    none
  }
}

fn scan_folder(folder: io.Folder, top: unix.Metadata) -> Tree {
  var entries: List<Entry> = [Entry { path: "", details: top }], first_names = Map<Int, Text>()
  file_trees.walk_in(folder, found => {
    path = system.decode_file_name(found.relative_path)
    if found.event is :failed(reason) and not is_folder_gone(folder, path, reason) {
      fail folder.error(path, reason)
    }

    // Models make and remove files all the time, so one may be gone or replaced before it's looked
    // at.
    if found.event is not :found(_) { return :skip }
    details = file_trees.metadata_of(found) else return :skip
    var entry = Entry { path, details }
    if details.kind is :link {
      target = file_trees.link_target_of(found) catch io.Error { reason: :missing | :invalid, .. } {
        return :skip
      }

      entry.target = system.decode_file_name(target)
    } else if details.kind is :file and details.links > 1 {
      entry.same_as = copy first_names.get(details.inode)
      if entry.same_as is none { first_names[details.inode] = entry.path }
    }

    is_mounted = details.kind is :folder and details.device != top.device
    entries.push(Entry { ..entry, is_mounted })
    if is_mounted { :skip } else { :enter }
  })

  Tree { entries, top_attributes: attributes.list(folder, "") }
}

// Whether a walk couldn't enter `path` because it had been removed or replaced.
fn is_folder_gone(top: io.Folder, path: Str, reason: system.FsError) -> Bool {
  reason is :missing | :not_folder
    or (reason is :denied and file_details.metadata_in(top, path)?.kind != :folder)
}

pub fn Tree.top(self) -> read unix.Metadata { @entries[0].details }

// The space that a copy takes. Holes count, because a copy fills them in.
pub fn Tree.size(self) -> ByteCount {
  var total: ByteCount = 0
  for entry in @entries {
    if entry.same_as is not none { continue }
    length = if entry.details.kind is :file { entry.details.size } else { block_size }
    bytes = ByteCount.of(length) else fail TooLarge {}
    total = add(total, bytes.round_up(block_size))
  }

  total
}

pub fn Tree.fits_in(self, room: Int) -> Bool {
  (@size() catch _ { return false }) <= room
}

pub fn add(total: ByteCount, more: ByteCount) -> ByteCount {
  ByteCount.of(total + more) else fail TooLarge {}
}

// Any change to the tree changes this, but renaming it or restarting the machine doesn't.
pub fn Tree.fingerprint(self) -> Text {
  var hash = sha256.Sha256.new()
  for entry in @entries {
    found = entry.details
    changed = if entry.path.is_empty() { found.modified } else { found.changed }
    hash.add("{entry.path}\0{found.kind} {found.inode} {found.size} {found.modified} {changed} ")
    hash.add("{found.mode} {found.user} {found.group}\0")
  }

  // A rename alters the top's change time, so that can't stand for its attributes.
  for attribute in @top_attributes {
    hash.add("{attribute.name}\0{codec.hex(attribute.value else [])}\0")
  }

  codec.hex(hash.digest())
}
