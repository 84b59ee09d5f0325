// Clears up after a move that failed or was cut off.
import io
import ./intents { Intent }
import ./records { Trouble, read_record, remove_record, volume_of }
import ./routes { PathChanged }
import ./site { Site, draft, incoming, outgoing }
import ./spares { discard, set_spare_aside }
import ./switching { is_link_broken, switch_back }
import ./usage { is_unchanged }

// Finishes a move whose link was switched, undoes any other, and removes the program's leftovers.
// It sets `finished` as `move_run` does.
pub fn tidy(site: Site, edit finished: Intent?) {
  claim never uses files except [
    files.read,
    io.Folder.sync,
    io.Folder.remove,
    set_spare_aside,
    switch_back,
    discard,
  ]

  // It only touches a link that leads nowhere, and only if the original is as it was.
  claim before switch_back(_, run, from, _) {
    last is_link_broken(_, run, _) returned true
      and last is_unchanged(_, from, run, _) returned true
  }

  // The record is all that protects a hidden copy, so it stays until that copy has been judged.
  claim before io.Folder.remove(_, name, _) {
    if name != draft {
      last read_record returned some(saved)
        and last set_spare_aside(_, judged) returned _
        and judged == saved
    }
  }

  // Nothing is removed from a volume while there's a record, or one that can't be read.
  claim before discard(_, _) { last read_record returned none or remove_record returned _ }

  // What a killed run left may not be durable yet, and a power cut mustn't take it back later.
  site.links.folder.sync()
  for volume in site.volumes { volume.folder.sync() }

  if site.links.folder.exists(draft) { site.links.folder.remove(draft) }
  var trouble: Trouble? = none
  if read_record(site) is some(record) {
    (from, to) = (volume_of(site, record.original), volume_of(site, record.duplicate))
    fate = set_spare_aside(site, record) catch PathChanged(changed) {
      if is_link_broken(site, record.run, to)
          and is_unchanged(site, from, record.run, record.original) {
        switch_back(site, record.run, from, to)
      }

      fail changed
    }

    match fate {
      :set_aside(spare) => if spare == from { finished = Intent { run: record.run, from, to } }
      :kept(_) => trouble = :two_copies(record)
    }

    remove_record(site)
  }

  for volume in site.volumes {
    discard(volume.folder, incoming)
    discard(volume.folder, outgoing)
  }

  if trouble is some(problem) { fail problem }
}
