// Moves one run, so that its link leads to a complete copy whenever the work is cut off:
//
// 1. The run is copied to a hidden name on its new volume, and the copy is verified.
// 2. A record of both copies is saved, and the new one gets the run's name.
// 3. A new link is renamed over the public one.
// 4. The copy that the link doesn't lead to gets a hidden name, and the record is removed.
// 5. That copy is removed.
//
// After a failure or a crash, `tidy` does steps 4 and 5, which either finishes the move or undoes
// it. If a path in the config has changed, it leaves that to the next apply.
import file_details
import io
import json { Json }
import system
import tasks
import ./budget { Budget, is_remainder }
import ./copying
import ./intents { Intent }
import ./layout { ByteCount, VolumeId }
import ./routes { PathChanged, Spot }
import ./site { Site, own_prefix }
import ./trees { TooLarge, Tree }

// At the top of a volume.
pub const incoming = own_prefix + "incoming"
pub const outgoing = own_prefix + "outgoing"

// In the folder of links.
const record_name = own_prefix + "move"
pub const draft = own_prefix + "draft"  // the next record or link

// `new_inode` is that of the duplicate's top folder. Records from earlier versions lack it.
data Record { run: Text, original: Replica, duplicate: Replica, new_inode: Int? = none }

// `volume` is a name, since the config may be reordered before the record is read.
data Replica { volume: Text, fingerprint: Text }

Record is Json { is_saved = true }

pub type InUse =
  | changed  // Somebody is writing to the run, or has changed it or its link.
  | locked   // A job has a lock on its top folder.

// What became of the copy that the link doesn't lead to.
type Spare = set_aside(VolumeId) | kept(InUse)

// The disk was full once it had taken this many bytes, which is less than the run.
pub data OutOfSpace { fitted: Int }

// These need a person.
pub type Trouble = two_copies(Record) | unknown_volume(Text) | empty_volume(Text) | bad_record(Text)

Trouble is Shown {
  fn text(self) -> LogLine {
    match self {
      :two_copies(record) => "{record.run} was locked or changed during its move, so its copies on {record.original.volume} and {record.duplicate.volume} were both kept. Compare them, and remove the one that its link doesn't lead to once no job is using it"
      :unknown_volume(name) =>
        "a move is unfinished on the volume {name}, so put that back in the config"
      :empty_volume(name) => "a move is unfinished on the volume {name}, which is empty. Mount it, or if it really is empty, make a folder lost+found in it"
      :bad_record(path) => "{path} is damaged. Check for a run with two copies, and then remove it"
    }
  }
}

// If this fails, call `tidy`. `room` is how many bytes are known to fit on the new volume. It calls
// `pause` often while it copies, and `confirm` with the original's listing and the verified copy's
// fingerprint. Either may fail, to call the move off. It sets `finished` once the move is sure to
// stand, though it may fail later. If it begins a copy, it spends `room` of the budget.
pub fn move_run<E>(
  site: Site,
  run: Str,
  from: VolumeId,
  to: VolumeId,
  room: ByteCount,
  pause: fn() fails E | io.Error | TooLarge | PathChanged,
  confirm: fn(Tree, Str) fails E | io.Error | TooLarge | PathChanged,
  edit finished: Intent?,
  edit budget: Budget,
) {
  proved require budget.allows(room)

  // It changes files only by these steps.
  claim never uses files except [
    files.read,
    pause,
    confirm,
    io.Folder.lock,
    io.Folder.sync_tree,
    copying.copy_tree,
    save_record,
    publish,
    switch_link,
    switch_back,
    set_spare_aside,
    remove_record,
    discard,
  ]

  // No more is copied than there's room for, and nothing that was found locked.
  claim before copying.copy_tree(_, listed, _, _, _) {
    listed.fits_in(room) and last is_locked(_, from, run) returned false
  }

  // There's one copy at most, and it's paid for in full before it begins.
  claim copying.copy_tree.calls.size <= 1
  claim before copying.copy_tree(_, listed, _, _, _) {
    last Budget.spend(_, size) returned _ and listed.fits_in(size)
  }

  claim before Budget.spend(now, _) { is_remainder(old budget, now) }
  claim is_remainder(old budget, budget)

  // The record lasts for as long as the run has two copies that may be needed.
  claim before publish(_, _) { save_record returned _ }
  claim before remove_record(_) { last set_spare_aside returned :set_aside(_) }

  // The link isn't touched until a copy has been made durable and verified, and is on record.
  claim before switch_link(_, _, _, _) {
    copying.copy_tree returned _ and copying.verify returned _ and save_record returned _
  }

  // What's verified is the finished copy, against the listing that it was made from.
  claim before copying.verify(_, expected, _, name, _) {
    name == incoming
      and last copying.copy_tree(_, listed, _, incoming, _) returned _
      and listed == expected
  }

  // The link is only switched once both copies have been found unchanged and unlocked under the
  // run's name.
  claim before switch_link(_, name, _, target) {
    (name, target) == (run, to)
      and find_use(_, to, run, _) returned none
      and find_use(_, from, run, _) returned none
  }

  // It's only switched back to an original that has lost no file, and only if the new copy is
  // still unchanged and unlocked, or the link leads nowhere.
  claim before switch_back(_, name, target, _) {
    (name, target) == (run, from)
      and last has_lost_nothing returned true
      and (last find_use(_, to, run, _) returned none or last is_link_broken returned true)
  }

  // The original isn't removed until the link has been switched, and it has passed its last check.
  claim before discard(_, _) {
    last switch_link(_, _, _, target) returned _
      and target == to
      and last set_spare_aside returned :set_aside(spare)
      and spare == from
      and remove_record returned _
  }

  // The caller learns of the move just if the original was set aside, whatever fails afterward.
  claim finished
    == if last set_spare_aside returned :set_aside(spare) and spare == from {
      Intent { run, from, to }
    } else {
      old finished
    }

  (old_home, new_home) = (site.volumes[from].folder, site.volumes[to].folder)
  tree = trees.scan(old_home, run) else fail InUse.changed
  original = Replica { volume: site.config.volumes[from].name, fingerprint: tree.fingerprint() }
  if is_locked(site, from, run) { fail InUse.locked }
  if not tree.fits_in(room) or has_writer(old_home, run, tree) { fail InUse.changed }

  copied = {
    source = old_home.subfolder(run)
    source.sync_tree()  // Otherwise a power cut could undo a change that the fingerprint covers.
    budget.spend(room)
    copying.copy_tree(source, tree, new_home, incoming, pause)
    copying.verify(source, tree, new_home, incoming, pause)
  } catch e {
    // A change to the run can show up as nearly any failure.
    if find_use(site, from, run, original) is some(in_use) { fail in_use }
    if e is io.Error(io.Error { reason: :full, .. }) {
      fail OutOfSpace {
        fitted: min(trees.scan(new_home, incoming)?.size() else 0, tree.size() - 1),
      }
    }

    fail e
  }

  duplicate = Replica { volume: site.config.volumes[to].name, fingerprint: copied.fingerprint() }
  confirm(tree, duplicate.fingerprint)
  record = Record { run, original, duplicate, new_inode: copied.top().inode }
  save_record(site.links.folder, record)
  publish(new_home, run)
  if find_use(site, to, run, duplicate) is some(in_use) { fail in_use }
  if find_use(site, from, run, original) is some(in_use) { fail in_use }

  switch_link(site, run, from, to)
  fate = set_spare_aside(site, record) catch PathChanged(changed) {
    if is_link_broken(site, run, to) and has_lost_nothing(old_home, run, tree) {
      switch_back(site, run, from, to)
    }

    fail changed
  }

  if fate == :set_aside(from) {
    finished = Intent { run, from, to }
    remove_record(site)
    return discard(old_home, outgoing)
  }

  // A writer or a job had already found the old copy, which makes that the one to keep.
  if has_lost_nothing(old_home, run, tree) and find_use(site, to, run, duplicate) is none {
    switch_back(site, run, from, to)
  }

  fail if fate is :kept(in_use) { in_use } else { InUse.changed }
}

fn publish(volume: io.Folder, run: Str) { volume.rename_new(incoming, run) }

fn has_lost_nothing(volume: io.Folder, name: Str, earlier: Tree) -> Bool {
  now = trees.scan(volume, name) else return false
  paths = Set.of(now.entries.map(entry => copy entry.path))
  earlier.entries.all(entry => paths.has(entry.path))
}

fn is_unchanged(site: Site, volume: VolumeId, name: Str, expected: Replica) -> Bool {
  trees.scan(site.volumes[volume].folder, name)?.fingerprint() == expected.fingerprint
}

fn has_writer(volume: io.Folder, name: Str, tree: Tree) -> Bool {
  for entry in tree.entries {
    if entry.details.kind is :file and volume.is_open_for_writing("{name}/{entry.path}") == true {
      return true
    }
  }

  false
}

// Whether a job has a lock on the folder. The only way to tell is to take one, and drop it at once.
fn is_locked(site: Site, volume: VolumeId, name: Str) -> Bool {
  _probe = site.volumes[volume].folder.subfolder(name).lock(wait: 0s) catch e {
    if e.reason is :busy { return true }
    if e.reason is :unsupported | :missing | :not_folder | :link { return false }
    fail e
  }

  false
}

// Returns none unless a job has locked the run, or is writing to it.
pub fn find_holder(site: Site, volume: VolumeId, run: Str) -> InUse? {
  claim never uses files except [files.read, io.Folder.lock]

  if is_locked(site, volume, run) { return InUse.locked }
  folder = site.volumes[volume].folder
  tree = try trees.scan(folder, run)
  is_written = has_writer(folder, run, tree) catch io.Error { reason: :not_folder | :link, .. } {
    true  // One of its folders has just been replaced.
  }

  if is_written { InUse.changed } else { none }
}

// Returns none if the copy is as expected, and nobody is writing to it or has locked it.
fn find_use(site: Site, volume: VolumeId, name: Str, expected: Replica) -> InUse? {
  claim if succeeds and result is none { last is_locked(_, volume, name) returned false }

  folder = site.volumes[volume].folder
  tree = trees.scan(folder, name) else return InUse.changed
  is_untouched = tree.fingerprint() == expected.fingerprint and not has_writer(folder, name, tree)

  // This comes last, since a job may arrive during a long scan.
  if is_locked(site, volume, name) { return InUse.locked }
  if is_untouched { none } else { InUse.changed }
}

fn switch_link(site: Site, run: Str, from: VolumeId, to: VolumeId) {
  // The paths are checked after the last step that may be slow.
  claim before io.Folder.rename(_, _, _, _) {
    after draft_link returned _ { routes.check_paths returned _ }
  }

  draft_link(site, run, to)
  if routes.public_copy(site, run) != from { fail InUse.changed }
  routes.check_paths(site)
  site.links.folder.rename(draft, run)
}

// Undoes a `switch_link` that had the same arguments, even after a signal. Only the original's
// volume has to be in place.
fn switch_back(site: Site, run: Str, from: VolumeId, to: VolumeId) {
  tasks.uncanceled(forever, () => {
    draft_link(site, run, from)
    if routes.public_copy(site, run) != to and not is_link_broken(site, run, to) {
      fail InUse.changed
    }

    routes.check_path(site.volumes[from])
    site.links.folder.rename(draft, run)
  })
}

// Whether the link has been switched to that volume, and now leads nowhere.
fn is_link_broken(site: Site, run: Str, volume: VolumeId) -> Bool {
  routes.leads_nowhere(site, run, link_text(site, run, volume))
}

// The config's spelling of the volume is the one that other machines are likely to share.
fn link_text(site: Site, run: Str, volume: VolumeId) -> Text {
  "{site.config.volumes[volume].path.display().trim_suffix("/")}/{run}"
}

fn draft_link(site: Site, run: Str, to: VolumeId) {
  links = site.links.folder
  target = link_text(site, run, to)
  if routes.follow(site, site.links.real_path, target).end != (Spot { volume: to, name: run }) {
    fail io.error(site.config.volumes[to].path, :changed)
  }

  copying.make_link(links, draft, target)
  if file_details.metadata_in(links, run) is some(old_link) {
    // Only root may give a link away. It works all the same.
    file_details.set_metadata(
      links,
      draft,
      user: old_link.user,
      group: old_link.group,
    ) catch io.Error { reason: :denied, .. } {}
  }

  links.sync()
}

pub fn has_unfinished_move(site: Site) -> Bool { site.links.folder.exists(record_name) }

// A move on record has left a copy on each of its volumes, so an empty one is taken to be
// unmounted.
pub fn check_record(site: Site) {
  record = read_record(site) else return
  for replica in [record.original, record.duplicate] {
    if site.volumes[volume_of(site, replica)].folder.list_names().is_empty() {
      fail Trouble.empty_volume(replica.volume)
    }
  }
}

// Finishes a move whose link was switched, undoes any other, and removes the program's leftovers.
// It sets `finished` as `move_run` does.
pub fn tidy(site: Site, edit finished: Intent?) {
  claim never uses files except [
    files.read,
    io.Folder.sync,
    io.Folder.remove,
    set_spare_aside,
    switch_back,
    discard,
  ]

  // It only touches a link that leads nowhere, and only if the original is as it was.
  claim before switch_back(_, run, from, _) {
    last is_link_broken(_, run, _) returned true
      and last is_unchanged(_, from, run, _) returned true
  }

  // The record is all that protects a hidden copy, so it stays until that copy has been judged.
  claim before io.Folder.remove(_, name, _) {
    if name != draft {
      last read_record returned some(saved)
        and last set_spare_aside(_, judged) returned _
        and judged == saved
    }
  }

  // Nothing is removed from a volume while there's a record, or one that can't be read.
  claim before discard(_, _) { last read_record returned none or remove_record returned _ }

  // What a killed run left may not be durable yet, and a power cut mustn't take it back later.
  site.links.folder.sync()
  for volume in site.volumes { volume.folder.sync() }

  if site.links.folder.exists(draft) { site.links.folder.remove(draft) }
  var trouble: Trouble? = none
  if read_record(site) is some(record) {
    (from, to) = (volume_of(site, record.original), volume_of(site, record.duplicate))
    fate = set_spare_aside(site, record) catch PathChanged(changed) {
      if is_link_broken(site, record.run, to)
          and is_unchanged(site, from, record.run, record.original) {
        switch_back(site, record.run, from, to)
      }

      fail changed
    }

    match fate {
      :set_aside(spare) => if spare == from { finished = Intent { run: record.run, from, to } }
      :kept(_) => trouble = :two_copies(record)
    }

    remove_record(site)
  }

  for volume in site.volumes {
    discard(volume.folder, incoming)
    discard(volume.folder, outgoing)
  }

  if trouble is some(problem) { fail problem }
}

// `save` would do, but a crash could leave its temporary file among the links.
fn save_record(links: io.Folder, record: Record) {
  file = links.create_new(draft, replacing: none)
  file.add(json.encode(record))
  file.sync()
  links.rename(draft, record_name)
}

fn remove_record(site: Site) { site.links.folder.remove(record_name) }

fn read_record(site: Site) -> Record? {
  saved = site.links.folder.read(record_name) catch io.Error { reason: :missing, .. } {
    return none
  }

  json.decode_saved<Record>(saved) catch _ {
    fail Trouble.bad_record(site.links.folder.name_of(record_name))
  }
}

fn volume_of(site: Site, copied: Replica) -> VolumeId {
  site.config.volumes.find_where(volume => volume.name == copied.volume)
    else fail Trouble.unknown_volume(copied.volume)
}

// Hides the copy that the link doesn't lead to, if it's there and needn't be kept.
fn set_spare_aside(site: Site, record: Record) -> Spare {
  claim never uses files except [files.read, io.Folder.lock, hide, unhide]

  // A copy is only hidden if it's as the record describes it, and the link leads to another.
  claim before hide(_, volume, run) { run == record.run and is_spare(site, record, volume, run) }

  // It's only left hidden if that was still so afterward.
  claim if succeeds {
    after hide(_, volume, _) returned _ {
      if result is :kept(_) {
        unhide(_, volume, record.run) returned _
      } else {
        result == :set_aside(volume) and is_spare(site, record, volume, outgoing)
      }
    }
  }

  // A copy that was hidden before a crash gets its name back, and is judged again.
  claim if succeeds {
    after volume_of returned volume { unhide(_, volume, record.run) returned _ }
  }

  run = record.run
  (from, to) = (volume_of(site, record.original), volume_of(site, record.duplicate))
  if from == to {
    fail Trouble.bad_record(site.links.folder.name_of(record_name))
  }

  // While there's a record, a hidden copy hasn't passed its last check.
  unhide(site, from, run)
  unhide(site, to, run)

  linked = routes.public_copy(site, run)
  routes.check_paths(site)
  (kept, spare, expected) = if linked == to {
    (to, from, record.original)
  } else {
    (from, to, record.duplicate)
  }

  if not site.volumes[spare].folder.exists(run) { return :set_aside(spare) }
  if linked != kept { return :kept(:changed) }

  // The wait may be long, and someone may point the link back meanwhile.
  tasks.uncanceled(forever, () => wait_out_grace(site))
  if find_use(site, spare, run, expected) is some(in_use) { return :kept(in_use) }
  if not is_published(site, kept, record) { return :kept(:changed) }

  // Once it's renamed, nobody new can find it, so the check after that misses nothing.
  hide(site, spare, run)
  in_use = find_use(site, spare, outgoing, expected)
  may_go = (in_use is none and is_published(site, kept, record)) catch PathChanged(changed) {
    unhide(site, spare, run)
    fail changed
  }

  if may_go { return :set_aside(spare) }
  unhide(site, spare, run)
  :kept(in_use else :changed)
}

// It keeps checking the paths, so that a link doesn't lead nowhere for the rest of a long wait.
fn wait_out_grace(site: Site) {
  for _ in 0..site.config.grace_seconds {
    _ = tasks.sleep(1s)
    routes.check_paths(site)
  }
}

// Whether the latest checks found `name` on that volume to be the copy that the record has there,
// unchanged and unlocked, and found the run's link leading to a folder on another volume.
spec fn is_spare(site: Site, record: Record, volume: VolumeId, name: Str) -> Bool {
  last find_use(_, checked_volume, checked_name, expected) returned none
    and (checked_volume, checked_name) == (volume, name)
    and (expected == record.original or expected == record.duplicate)
    and site.config.volumes.get(volume)?.name == expected.volume
    and last is_published(_, kept, judged) returned true
    and judged == record
    and kept != volume
}

fn hide(site: Site, volume: VolumeId, run: Str) {
  site.volumes[volume].folder.rename_new(run, outgoing)
}

fn unhide(site: Site, volume: VolumeId, run: Str) {
  folder = site.volumes[volume].folder
  if folder.exists(outgoing) { folder.rename_new(outgoing, run) }
}

// Whether the run's link, followed from the path in the config, leads to its copy on that volume.
fn is_published(site: Site, volume: VolumeId, record: Record) -> Bool {
  claim if succeeds and result {
    routes.check_paths returned _
      and last find_copy(_, volume, record) returned some(top)
      and last routes.is_linked(_, record.run, top) returned true
  }

  is_reached = find_copy(site, volume, record) is some(top)
    and routes.public_copy(site, record.run) == volume
    and routes.is_linked(site, record.run, top)
  routes.check_paths(site)
  is_reached
}

// The top of the run's copy on that volume, unless another folder has taken the new copy's place.
fn find_copy(site: Site, volume: VolumeId, record: Record) -> system.Stat? {
  folder = site.volumes[volume].folder
  top = try folder.stat(record.run)
  if top.kind is not :folder { return none }
  if site.config.volumes[volume].name != record.duplicate.volume { return top }
  if record.new_inode is some(inode) and inode != top.inode { return none }

  // A folder that's made in place of a removed one often gets the same inode.
  is_empty = tasks.uncanceled(forever, () => folder.list_names(record.run)).is_empty()
  if is_empty and not is_unchanged(site, volume, record.run, record.duplicate) { none } else { top }
}

fn discard(volume: io.Folder, name: Str) {
  tree = trees.scan(volume, name) else return
  for entry in tree.entries {
    if entry.is_mounted { fail volume.error("{name}/{entry.path}", :busy) }

    // A finished run is often made read-only.
    if entry.details.kind is :folder and (entry.details.mode & 0o700) != 0o700 {
      path = if entry.path.is_empty() { copy name } else { "{name}/{entry.path}" }
      file_details.set_metadata(volume, path, mode: 0o700)
    }
  }

  volume.remove_tree(name)
}
