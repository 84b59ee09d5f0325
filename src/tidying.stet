// Clears up after a move that failed or was cut off.
import io
import ./intents { Intent }
import ./records { Trouble, intent_of, read_record, remove_record }
import ./site { Site, draft, incoming, outgoing }
import ./spares { discard, set_spare_aside }
import ./switching
import ./usage { is_unchanged }

// Finishes a move whose link was switched, undoes any other, and removes the program's leftovers.
// It sets `finished` as `moving.switch_over` does.
pub fn tidy(site: Site, edit finished: Intent?) {
  claim never uses files except [
    files.read,
    io.Folder.sync,
    io.Folder.remove,
    set_spare_aside,
    discard,
  ]

  // It only touches a link that leads nowhere, and only if the original is as it was.
  claim before switching.switch_back(_, undone) {
    last switching.is_link_broken(_, undone) returned true
      and last is_unchanged(_, undone.from, undone.run, _) returned true
  }

  // The record is all that protects a hidden copy, so it stays until that copy has been judged.
  claim before io.Folder.remove(_, name, _) {
    if name != draft {
      last read_record returned some(saved)
        and last set_spare_aside(_, judged, _, _) returned _
        and judged == saved
    }
  }

  // Nothing is removed from a volume while there's a record, or one that can't be read.
  claim before discard(_, _) { last read_record returned none or remove_record returned _ }

  // What a killed run left may not be durable yet, and a power cut mustn't take it back later.
  site.links.folder.sync()
  for volume in site.volumes { volume.folder.sync() }

  if site.links.folder.exists(draft) { site.links.folder.remove(draft) }
  var trouble: Trouble? = none
  if read_record(site) is some(record) {
    // The record only has the original's fingerprint, which can't tell a new file from a lost one.
    // So here it's only known to be whole if it hasn't changed at all.
    intent = intent_of(site, record)
    fate = set_spare_aside(
      site,
      record,
      intent,
      is_original_whole: () => is_unchanged(site, intent.from, intent.run, record.original),
    )
    match fate {
      :set_aside(spare) => if spare == intent.from { finished = intent }
      :still_needed(_) => trouble = :two_copies(record)
    }

    remove_record(site)
  }

  for volume in site.volumes {
    discard(volume.folder, incoming)
    discard(volume.folder, outgoing)
  }

  if trouble is some(problem) { fail problem }
}
