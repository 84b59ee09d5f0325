// Measures what each volume holds and may hold, and looks in each folder for a reason not to move
// it.
import ./footprint { Footprint }
import ./layout { ByteCount, Volume, VolumeId }
import ./linkage { Linkage, stays_inside }
import ./routes { Spot }
import ./site { Root, Site, incoming, outgoing }
import ./stays { Stay }
import ./trees { Tree }

// Something at the top of a volume, which may or may not be a run.
pub data Item { spot: Spot, size: ByteCount, is_folder: Bool, stay: Stay? }

pub data Measurements {
  expected: Map<Spot, ByteCount>,         // the size that's expected at each spot
  written: Map<Spot, ByteCount> = Map(),  // what those spots hold already
  items: List<Item> = [],
}

pub fn Measurements.folders(self) -> Set<Spot> {
  Set.of(@items.filter(item => item.is_folder).map(item => copy item.spot))
}

// Adds the volume's items, and tells `links` of the links inside them.
// The result's `other_bytes` and kept room are still to be filled in.
pub fn Measurements.measure(
  edit self,
  site: Site,
  id: VolumeId,
  footprint: Footprint,
  edit links: Linkage,
) -> Volume {
  (root, configured) = (site.volumes[id], site.config.volumes[id])
  var held: ByteCount = 0
  for name in root.folder.list_names() {
    if name == "lost+found" { continue }  // Only root may look in it.
    tree = trees.scan(root.folder, name) else continue
    held = trees.add(held, tree.size())

    // These are the copy that's being made, or are about to be removed. So their space counts as
    // available.
    if name == incoming or name == outgoing { continue }
    links.note_links(site, "{root.real_path}/{name}", tree)
    spot = Spot { volume: id, name }
    if @expected.has(spot) { @written[spot] = tree.size() }
    @items.push(Item {
      spot,
      size: tree.size(),
      is_folder: tree.top().kind is :folder,
      stay: obstacle(site, root, tree, footprint),
    })
  }

  capacity = configured.capacity.bytes
  var allowance = allowance_of(root, capacity, held)

  // What an expected run has written since its scan mustn't count both as space that's gone and as
  // room to keep. Such output can only make either reading too low.
  if allowance < capacity {
    late = @late_output(root, id)
    if late > 0 {
      allowance = max(allowance, allowance_of(root, capacity, trees.add(held, late)))
    }
  }

  Volume { name: configured.name, allowance, is_retiring: configured.retiring }
}

// How much of their kept room the volume's expected runs have used since they were scanned.
fn Measurements.late_output(self, root: Root, volume: VolumeId) -> ByteCount {
  if not @expected.any((spot, _) => spot.volume == volume) { return 0 }

  var total: ByteCount = 0
  for name in root.folder.list_names() {
    spot = Spot { volume, name }
    size = @expected.get(spot) else continue
    tree = trees.scan(root.folder, name) else continue
    total += max(min(tree.size(), size) - (@written.get(spot) else 0), 0)
  }

  total
}

fn allowance_of(root: Root, capacity: ByteCount, held: ByteCount) -> ByteCount {
  if free_space(root) is some(free) { min(capacity, held + free) } else { capacity }
}

// Returns none if the disk doesn't say.
fn free_space(root: Root) -> Int? {
  match Disk.free_space(root.folder.handle) {
    :ok(bytes) => bytes
    :failed(:unsupported) => none
    :failed(reason) => fail root.folder.error("", reason)
  }
}

fn obstacle(site: Site, root: Root, tree: Tree, footprint: Footprint) -> Stay? {
  if root.folder.stat()?.device != tree.top().device { return :mount }

  now = Clock.now()
  quiet = Duration.from_seconds(site.config.quiet_seconds)
  for entry in tree.entries {
    if entry.is_mounted { return :mount }
    if entry.details.kind is not :file | :folder | :link { return :special_file }
    if entry.target is some(target) and not target.starts_with("/") and not stays_inside(entry) {
      return :link_out
    }

    // The disk's clock may be a little ahead. A time that's far ahead is the forecast's own.
    if now - quiet < entry.details.modified.moment() < now + quiet { return :recent }
  }

  // A delivery may keep old times, but only the disk's clock sets a change time.
  if quiet > 0s and footprint.is_changed_by_others(tree, since: now - quiet) {
    :recent
  } else {
    none
  }
}
