// What an apply has itself done to change times, so that it isn't taken for a delivery.
import ./trees { Entry, Tree }

// A device and an inode.
pub type FileId = (Int, Int)

pub data Footprint {
  copies: Set<Text> = Set(),              // their fingerprints
  unshared: Map<FileId, Moment> = Map(),  // when each file lost its name in an original
}

fn id_of(entry: Entry) -> FileId { (entry.details.device, entry.details.inode) }

pub fn Footprint.note_copy(edit self, fingerprint: Str) { @copies.add(fingerprint) }

// Removing an original sets the change time of each file that another run has a hard link to.
pub fn Footprint.note_removal(edit self, original: Tree, now: Moment) {
  for entry in original.entries {
    if entry.details.kind is not :folder and entry.details.links > 1 {
      @unshared[id_of(entry)] = now
    }
  }
}

// Whether anyone else has changed the tree since that time.
pub fn Footprint.is_changed_by_others(self, tree: Tree, since: Moment) -> Bool {
  is_changed = tree.entries.any(entry => {
    changed = entry.details.changed.moment()
    changed > since and (@unshared.get(id_of(entry)) is not some(removal) or changed > removal)
  })

  is_changed and not @copies.has(tree.fingerprint())
}
