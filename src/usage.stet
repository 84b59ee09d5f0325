// Finds out whether anyone else is using a copy of a run, or has changed it.
import io
import ./layout { VolumeId }
import ./records { Replica }
import ./site { Site }
import ./trees { Tree }

pub type InUse =
  | changed  // Somebody is writing to the run, or has changed it or its link.
  | locked   // A job has a lock on its top folder.

pub fn has_lost_nothing(volume: io.Folder, name: Str, earlier: Tree) -> Bool {
  now = trees.scan(volume, name) else return false
  paths = Set.of(now.entries.map(entry => copy entry.path))
  earlier.entries.all(entry => paths.has(entry.path))
}

pub fn is_unchanged(site: Site, volume: VolumeId, name: Str, expected: Replica) -> Bool {
  trees.scan(site.volumes[volume].folder, name)?.fingerprint() == expected.fingerprint
}

pub fn has_writer(volume: io.Folder, name: Str, tree: Tree) -> Bool {
  for entry in tree.entries {
    if entry.details.kind is :file and volume.is_open_for_writing("{name}/{entry.path}") == true {
      return true
    }
  }

  false
}

// Whether a job has a lock on the folder. The only way to tell is to take one, and drop it at once.
fn is_locked(site: Site, volume: VolumeId, name: Str) -> Bool {
  _probe = site.volumes[volume].folder.subfolder(name).lock(wait: 0s) catch e {
    if e.reason is :busy { return true }
    if e.reason is :unsupported | :missing | :not_folder | :link { return false }
    fail e
  }

  false
}

// A job that writes is still reported by its lock, so `is_changed` is only asked if there's none.
pub fn lock_or_change(
  site: Site,
  volume: VolumeId,
  name: Str,
  is_changed: fn() -> Bool fails io.Error,
) -> InUse? {
  if is_locked(site, volume, name) { return InUse.locked }
  if is_changed() { InUse.changed } else { none }
}

// The check before a plan. It returns none unless a job has locked the run, or is writing to it.
pub fn find_holder(site: Site, volume: VolumeId, run: Str) -> InUse? {
  claim never uses files except [files.read, io.Folder.lock]

  folder = site.volumes[volume].folder
  lock_or_change(site, volume, run, () => {
    tree = trees.scan(folder, run) else return false
    has_writer(folder, run, tree) catch io.Error { reason: :not_folder | :link, .. } {
      true  // One of its folders has just been replaced.
    }
  })
}

// The check once there are two copies. It returns none if this one is as expected, and nobody is
// writing to it or has locked it.
pub fn find_use(site: Site, volume: VolumeId, name: Str, expected: Replica) -> InUse? {
  claim if succeeds and result is none { last is_locked(_, volume, name) returned false }

  // The scan comes before the look for a lock, since a job may arrive during a long one.
  folder = site.volumes[volume].folder
  tree = trees.scan(folder, name) else return InUse.changed
  is_changed = tree.fingerprint() != expected.fingerprint or has_writer(folder, name, tree)
  lock_or_change(site, volume, name, () => is_changed)
}
