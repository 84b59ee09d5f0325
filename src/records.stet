// The record of a move, which is kept among the links for as long as its run has two copies that
// may be needed.
import io
import json { Json }
import ./intents { Intent }
import ./layout { VolumeId }
import ./site { Site, draft, record_name }

// `new_inode` is that of the duplicate's top folder. Records from earlier versions lack it.
pub data Record { run: Text, original: Replica, duplicate: Replica, new_inode: Int? = none }

// `volume` is a name, since the config may be reordered before the record is read.
pub data Replica { volume: Text, fingerprint: Text }

Record is Json { is_saved = true }

// These need a person.
pub type Trouble = two_copies(Record) | unknown_volume(Text) | empty_volume(Text) | bad_record(Text)

Trouble is Shown {
  fn text(self) -> LogLine {
    match self {
      :two_copies(record) => "{record.run} was locked or changed during its move, so its copies on {record.original.volume} and {record.duplicate.volume} were both kept. Compare them, and remove the one that its link doesn't lead to once no job is using it"
      :unknown_volume(name) =>
        "a move is unfinished on the volume {name}, so put that back in the config"
      :empty_volume(name) => "a move is unfinished on the volume {name}, which is empty. Mount it, or if it really is empty, make a folder lost+found in it"
      :bad_record(path) => "{path} is damaged. Check for a run with two copies, and then remove it"
    }
  }
}

pub fn has_unfinished_move(site: Site) -> Bool { site.links.folder.exists(record_name) }

// A move on record has left a copy on each of its volumes, so an empty one is taken to be
// unmounted.
pub fn check_record(site: Site) {
  record = read_record(site) else return
  for replica in [record.original, record.duplicate] {
    if site.volumes[volume_of(site, replica)].folder.list_names().is_empty() {
      fail Trouble.empty_volume(replica.volume)
    }
  }
}

// `save` would do, but a crash could leave its temporary file among the links.
pub fn save_record(links: io.Folder, record: Record) {
  file = links.create_new(draft, replacing: none)
  file.add(json.encode(record))
  file.sync()
  links.rename(draft, record_name)
}

pub fn remove_record(site: Site) { site.links.folder.remove(record_name) }

pub fn read_record(site: Site) -> Record? {
  saved = site.links.folder.read(record_name) catch io.Error { reason: :missing, .. } {
    return none
  }

  json.decode_saved<Record>(saved) catch _ {
    fail Trouble.bad_record(site.links.folder.name_of(record_name))
  }
}

pub spec fn is_record_of(site: Site, record: Record, intent: Intent) -> Bool {
  record.run == intent.run
    and site.config.volumes.get(intent.from)?.name == record.original.volume
    and site.config.volumes.get(intent.to)?.name == record.duplicate.volume
}

// The move that a saved record is about, going by today's config.
pub fn intent_of(site: Site, record: Record) -> Intent {
  claim if succeeds {
    is_record_of(site, record, result) and result.from != result.to
  }

  (from, to) = (volume_of(site, record.original), volume_of(site, record.duplicate))
  if from == to {
    fail Trouble.bad_record(site.links.folder.name_of(record_name))
  }

  Intent { run: record.run, from, to }
}

fn volume_of(site: Site, copied: Replica) -> VolumeId {
  site.config.volumes.find_where(volume => volume.name == copied.volume)
    else fail Trouble.unknown_volume(copied.volume)
}
