// Moves one run, so that its link leads to a complete copy whenever the work is cut off:
//
// 1. The run is copied to a hidden name on its new volume, and the copy is verified.
// 2. A record of both copies is saved, and the new one gets the run's name.
// 3. A new link is renamed over the public one.
// 4. The copy that the link doesn't lead to gets a hidden name, and the record is removed.
// 5. That copy is removed.
//
// `copy_run` does step 1, and `switch_over` the rest. After a failure of either, or a crash,
// `tidying.tidy` does steps 4 and 5, which finishes the move or undoes it. If a path in the config
// has changed, it leaves that to the next apply.
import io
import ./budget { Budget, is_remainder }
import ./copying
import ./intents { Intent }
import ./layout { ByteCount }
import ./path_checks { PathChanged }
import ./records { Record, Replica, is_record_of, remove_record, save_record }
import ./site { Site, incoming, outgoing }
import ./spares { discard, set_spare_aside }
import ./switching { is_link_broken, switch_back, switch_link }
import ./trees { TooLarge, Tree }
import ./usage { InUse, find_use, has_lost_nothing, has_writer, lock_or_change }

// The disk was full once it had taken this many bytes, which is less than the run.
pub data OutOfSpace { fitted: Int }

// A copy that's been verified, and still has its hidden name. `listing` is the original's.
pub type VerifiedCopy {
  pub readonly intent: Intent,
  pub readonly listing: Tree,
  pub readonly record: Record,
}

// `room` is how many bytes are known to fit on the new volume, and a copy that begins spends that
// much of the budget. It calls `pause` often, which may fail to call the move off.
pub fn copy_run<E>(
  site: Site,
  intent: Intent,
  room: ByteCount,
  pause: fn() fails E | io.Error | TooLarge | PathChanged,
  edit budget: Budget,
) -> VerifiedCopy {
  proved require budget.allows(room)
  claim if succeeds {
    result.intent == intent and is_record_of(site, result.record, intent)
  }

  // It changes files only by these steps.
  claim never uses files except [
    files.read,
    pause,
    io.Folder.lock,
    io.Folder.sync_tree,
    copying.copy_tree,
  ]

  // No more is copied than there's room for, and nothing that was found locked.
  claim before copying.copy_tree(_, listed, _, _, _) {
    listed.fits_in(room) and last usage.is_locked(_, intent.from, intent.run) returned false
  }

  // There's one copy at most, and it's paid for in full before it begins.
  claim copying.copy_tree.calls.size <= 1
  claim before copying.copy_tree(_, listed, _, _, _) {
    last Budget.spend(_, size) returned _ and listed.fits_in(size)
  }

  claim before Budget.spend(now, _) { is_remainder(old budget, now) }
  claim is_remainder(old budget, budget)

  // What's verified is the finished copy, against the listing that it was made from.
  claim before copying.verify(_, expected, _, name, _) {
    name == incoming
      and last copying.copy_tree(_, listed, _, incoming, _) returned _
      and listed == expected
  }

  Intent { run, from, to } = intent
  (old_home, new_home) = (site.volumes[from].folder, site.volumes[to].folder)
  tree = trees.scan(old_home, run) else fail InUse.changed
  original = Replica { volume: site.config.volumes[from].name, fingerprint: tree.fingerprint() }
  holder =
    lock_or_change(site, from, run, () => not tree.fits_in(room) or has_writer(old_home, run, tree))
  if holder is some(in_use) { fail in_use }

  copied = {
    source = old_home.subfolder(run)
    source.sync_tree()  // Otherwise a power cut could undo a change that the fingerprint covers.
    budget.spend(room)
    copying.copy_tree(source, tree, new_home, incoming, pause)
    copying.verify(source, tree, new_home, incoming, pause)
  } catch e {
    // A change to the run can show up as nearly any failure.
    if find_use(site, from, run, original) is some(in_use) { fail in_use }
    if e is io.Error(io.Error { reason: :full, .. }) {
      fail OutOfSpace {
        fitted: min(trees.scan(new_home, incoming)?.size() else 0, tree.size() - 1),
      }
    }

    fail e
  }

  duplicate = Replica { volume: site.config.volumes[to].name, fingerprint: copied.fingerprint() }
  record = Record { run, original, duplicate, new_inode: copied.top().inode }
  VerifiedCopy { intent, listing: tree, record }
}

// Makes the new copy the run's only one. It sets `finished` once the move is sure to stand, though
// it may fail later.
pub fn switch_over(site: Site, verified: VerifiedCopy, edit finished: Intent?) {
  proved require is_record_of(site, verified.record, verified.intent)

  // It changes files only by these steps.
  claim never uses files except [
    files.read,
    io.Folder.lock,
    save_record,
    publish,
    switch_link,
    switch_back,
    set_spare_aside,
    remove_record,
    discard,
  ]

  // The record lasts for as long as the run has two copies that may be needed.
  claim before publish(_, _) { save_record returned _ }
  claim before remove_record(_) { last set_spare_aside returned :set_aside(_) }

  // The link is only switched once both copies have been found unchanged and unlocked under the
  // run's name.
  claim before switch_link(_, switched) {
    switched == verified.intent
      and find_use(_, verified.intent.to, verified.intent.run, _) returned none
      and find_use(_, verified.intent.from, verified.intent.run, _) returned none
  }

  // It's only switched back to an original that has lost no file, and only if the new copy is
  // still unchanged and unlocked, or the link leads nowhere.
  claim before switch_back(_, undone) {
    undone == verified.intent
      and last has_lost_nothing returned true
      and (last find_use(_, verified.intent.to, verified.intent.run, _) returned none
        or last is_link_broken returned true)
  }

  // The original isn't removed until the link has been switched, and it has passed its last check.
  claim before discard(_, _) {
    last switch_link(_, switched) returned _
      and switched == verified.intent
      and last set_spare_aside returned :set_aside(spare)
      and spare == verified.intent.from
      and remove_record returned _
  }

  // The caller learns of the move just if the original was set aside, whatever fails afterward.
  claim finished
    == if last set_spare_aside returned :set_aside(spare) and spare == verified.intent.from {
      verified.intent
    } else {
      old finished
    }

  VerifiedCopy { intent, listing, record } = verified
  Intent { run, from, to } = intent
  old_home = site.volumes[from].folder
  save_record(site.links.folder, record)
  publish(site.volumes[to].folder, run)
  if find_use(site, to, run, record.duplicate) is some(in_use) { fail in_use }
  if find_use(site, from, run, record.original) is some(in_use) { fail in_use }

  switch_link(site, intent)

  // With the original's listing in hand, one that has only gained output is known to be whole.
  fate = set_spare_aside(
    site,
    record,
    intent,
    is_original_whole: () => has_lost_nothing(old_home, run, listing),
  )
  if fate == :set_aside(from) {
    finished = intent
    remove_record(site)
    return discard(old_home, outgoing)
  }

  // A writer or a job had already found the old copy, which makes that the one to keep.
  if has_lost_nothing(old_home, run, listing)
      and find_use(site, to, run, record.duplicate) is none {
    switch_back(site, intent)
  }

  fail if fate is :still_needed(in_use) { in_use } else { InUse.changed }
}

fn publish(volume: io.Folder, run: Str) { volume.rename_new(incoming, run) }
