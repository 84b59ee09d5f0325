// The extended attributes that a copy keeps.
import file_details
import io
import system
import ./trees { block_size }

const acl_names: List<Text> = ["system.posix_acl_access", "system.posix_acl_default"]
const empty_acl: [u8; 4] = [2, 0, 0, 0]  // Setting this removes an ACL.

// `value` is none if it has just been removed, or can't be asked for because its name isn't UTF-8.
pub data Attribute { name: Text, value: List<u8>? }

pub fn remove_acls(top: io.Folder) {
  for attribute in list(top, "") {
    if acl_names.has(attribute.name) { set(top, "", attribute.name, empty_acl) }
  }
}

// The new disk wouldn't take an attribute of the original at `path`.
pub data Refused { path: Text, attribute: Text, reason: system.FsError }

Refused is Shown {
  fn text(self) -> LogLine {
    "{@path}: the new disk refused its attribute {@attribute} ({@reason})"
  }
}

// Gives `path` below `top` the attributes that it has below `source`. The run's contents have to be
// there already, so that any free space is room to spare.
pub fn copy_all(source: io.Folder, path: Str, top: io.Folder) {
  // An ACL may take away the owner's right to write, which setting a user's attribute needs.
  var kept = list(source, path)
  kept.sort_by(attribute => not attribute.name.starts_with("user."))
  for attribute in kept {
    value = attribute.value else fail source.error(path, :unsupported)
    set(top, path, attribute.name, value) catch e {
      if e.reason is :full and not has_room(top, value.size) { fail e }

      // ext4 also says that it's full if the attribute is larger than it can store.
      reason: system.FsError = if e.reason is :full { :too_large } else { e.reason }
      fail Refused { path: source.name_of(path), attribute: attribute.name, reason }
    }
  }
}

// Beside its value, an attribute may take a block for its name.
fn has_room(folder: io.Folder, bytes: Int) -> Bool {
  Disk.free_space(folder.handle) is not :ok(free) or free >= bytes + block_size
}

// Calls `use` with the file or folder at `path`, opened.
fn with_handle<R: Owned>(
  top: io.Folder,
  path: Str,
  use: fn(system.OpenFile) -> R fails io.Error,
) -> R {
  if path.is_empty() { return use(top.handle) }
  if top.stat(path)?.kind == :folder { return use(top.subfolder(path).handle) }
  use(top.open(path).handle)
}

pub fn set(top: io.Folder, path: Str, name: Str, value: [u8]) {
  outcome = with_handle(top, path, file => FileControl.set_attribute(file, name, value))
  if outcome is :failed(reason) { fail top.error(path, reason) }
}

// Users' own extended attributes, and ACLs. The others, such as Lustre's striping, describe how one
// disk stores the file.
fn is_kept(attribute: Str) -> Bool {
  attribute.starts_with("user.") or acl_names.has(attribute) or attribute == "system.nfs4_acl"
}

pub fn list(top: io.Folder, path: Str) -> List<Attribute> {
  with_handle(top, path, file => {
    names = file_details.attributes(file) catch io.Error { reason: :unsupported, .. } { [] }
    var kept = List<Attribute>()
    for name in names.map(raw => system.decode_file_name(raw)).sorted() {
      if not is_kept(name) { continue }
      match FileInfo.get_attribute(file, name) {
        :ok(value) => kept.push(Attribute { name, value })
        :failed(:missing) => kept.push(Attribute { name, value: none })
        :failed(reason) => fail top.error(path, reason)
      }
    }

    kept
  })
}
