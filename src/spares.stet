// A run's spare copy is the one that its link doesn't lead to. This judges whether it may go, and
// removes it.
import file_details
import io
import system
import tasks
import ./intents { Intent }
import ./layout { VolumeId }
import ./path_checks { PathChanged }
import ./records { Record, is_record_of }
import ./routes
import ./site { Site, outgoing }
import ./switching { is_link_broken, switch_back }
import ./trees
import ./usage { InUse, find_use, is_unchanged }

// What became of the spare. If it's still needed, the run has both its copies.
pub type Fate = set_aside(VolumeId) | still_needed(InUse)

// Hides the spare, if it's there and isn't needed.
//
// If a path in the config has changed, this fails, and both copies keep the run's name. A link that
// then leads nowhere is switched back, if `is_original_whole`.
pub fn set_spare_aside(
  site: Site,
  record: Record,
  intent: Intent,
  is_original_whole: fn() -> Bool fails io.Error,
) -> Fate {
  require intent.from != intent.to
  proved require is_record_of(site, record, intent)
  claim never uses files except [
    files.read,
    is_original_whole,
    io.Folder.lock,
    hide,
    unhide,
    switch_back,
  ]
  claim if succeeds { switch_back never called }

  // A copy is only hidden if it's as the record describes it, and the link leads to another.
  claim before hide(_, volume, run) { run == record.run and is_spare(site, record, volume, run) }

  // It's only left hidden if that was still so afterward.
  claim if succeeds {
    after hide(_, volume, _) returned _ {
      if result is :still_needed(_) {
        unhide(_, volume, record.run) returned _
      } else {
        result == :set_aside(volume) and is_spare(site, record, volume, outgoing)
      }
    }
  }

  // A copy that was hidden before a crash gets its name back, and is judged again.
  claim if succeeds {
    unhide(_, intent.from, record.run) returned _ and unhide(_, intent.to, record.run) returned _
  }

  // While there's a record, a hidden copy hasn't passed its last check.
  run = record.run
  unhide(site, intent.from, run)
  unhide(site, intent.to, run)

  linked = routes.public_copy(site, run)
  (public, spare, expected) = if linked == intent.to {
    (intent.to, intent.from, record.original)
  } else {
    (intent.from, intent.to, record.duplicate)
  }

  in_use = {
    path_checks.check_paths(site)
    if not site.volumes[spare].folder.exists(run) { return :set_aside(spare) }
    if linked != public { return :still_needed(:changed) }

    // The wait may be long, and someone may point the link back meanwhile.
    tasks.uncanceled(forever, () => wait_out_grace(site))
    if find_use(site, spare, run, expected) is some(found) { return :still_needed(found) }
    if not is_published(site, public, record) { return :still_needed(:changed) }

    // Once it's renamed, nobody new can find it, so the check after that misses nothing.
    hide(site, spare, run)
    late_use = find_use(site, spare, outgoing, expected)
    if late_use is none and is_published(site, public, record) { return :set_aside(spare) }
    late_use else InUse.changed
  } catch PathChanged(changed) {
    unhide(site, spare, run)
    if is_link_broken(site, intent) and is_original_whole() { switch_back(site, intent) }
    fail changed
  }

  unhide(site, spare, run)
  :still_needed(in_use)
}

// It keeps checking the paths, so that a link doesn't lead nowhere for the rest of a long wait.
fn wait_out_grace(site: Site) {
  for _ in 0..site.config.grace_seconds {
    _ = tasks.sleep(1s)
    path_checks.check_paths(site)
  }
}

// Whether the latest checks found `name` on that volume to be the copy that the record has there,
// unchanged and unlocked, and found the run's link leading to a folder on another volume.
spec fn is_spare(site: Site, record: Record, volume: VolumeId, name: Str) -> Bool {
  last find_use(_, checked_volume, checked_name, expected) returned none
    and (checked_volume, checked_name) == (volume, name)
    and (expected == record.original or expected == record.duplicate)
    and site.config.volumes.get(volume)?.name == expected.volume
    and last is_published(_, public, judged) returned true
    and judged == record
    and public != volume
}

fn hide(site: Site, volume: VolumeId, run: Str) {
  site.volumes[volume].folder.rename_new(run, outgoing)
}

fn unhide(site: Site, volume: VolumeId, run: Str) {
  folder = site.volumes[volume].folder
  if folder.exists(outgoing) { folder.rename_new(outgoing, run) }
}

// Whether the run's link, followed from the path in the config, leads to its copy on that volume.
fn is_published(site: Site, volume: VolumeId, record: Record) -> Bool {
  claim if succeeds and result {
    path_checks.check_paths returned _
      and last find_copy(_, volume, record) returned some(top)
      and last routes.is_linked(_, record.run, top) returned true
  }

  is_reached = find_copy(site, volume, record) is some(top)
    and routes.public_copy(site, record.run) == volume
    and routes.is_linked(site, record.run, top)
  path_checks.check_paths(site)
  is_reached
}

// The top of the run's copy on that volume, unless another folder has taken the new copy's place.
fn find_copy(site: Site, volume: VolumeId, record: Record) -> system.Stat? {
  folder = site.volumes[volume].folder
  top = try folder.stat(record.run)
  if top.kind is not :folder { return none }
  if site.config.volumes[volume].name != record.duplicate.volume { return top }
  if record.new_inode is some(inode) and inode != top.inode { return none }

  // A folder that's made in place of a removed one often gets the same inode.
  is_empty = tasks.uncanceled(forever, () => folder.list_names(record.run)).is_empty()
  if is_empty and not is_unchanged(site, volume, record.run, record.duplicate) { none } else { top }
}

pub fn discard(volume: io.Folder, name: Str) {
  tree = trees.scan(volume, name) else return
  for entry in tree.entries {
    if entry.is_mounted { fail volume.error("{name}/{entry.path}", :busy) }

    // A finished run is often made read-only.
    if entry.details.kind is :folder and (entry.details.mode & 0o700) != 0o700 {
      path = if entry.path.is_empty() { copy name } else { "{name}/{entry.path}" }
      file_details.set_metadata(volume, path, mode: 0o700)
    }
  }

  volume.remove_tree(name)
}
