// Measures the volumes, and works out which runs there are and which of them may move.
import io
import system
import ./expecting { Expectations }
import ./footprint { Footprint }
import ./layout { ByteCount, Layout, Run, RunId, RunSize, Volume, VolumeId }
import ./routes { Place, Spot }
import ./site { Root, Site, incoming, outgoing, own_prefix }
import ./stays { Stay }
import ./trees { Entry, Tree }

// What a name in `apart` leads to. `run` is the run that holds it. Without one, it never moves.
pub data Partner { name: Text, place: Place, run: RunId? }

pub data Survey {
  layout: Layout,
  stays: Map<Text, Stay>,         // by the name of the run
  unlinked: List<Spot>,           // what the volumes hold apart from runs
  partners: List<List<Partner>>,  // by group
  warnings: List<Text>,
  stale: List<Text>,  // a note on each expected run's entry that's ignored
}

// An empty mount point looks like a volume with plenty of room, but it's on the system's own disk.
pub data LooksUnmounted { volume: Text, link: Text }

LooksUnmounted is Shown {
  fn text(self) -> LogLine {
    "{@volume} is empty, though the link {@link} leads there. Mount it, or remove that link"
  }
}

// Once is enough, since the volumes are held open. Later on, one may be empty because its runs have
// been moved.
pub fn check_mounted(site: Site) {
  // The links are read first, since a new run's folder is made before its link.
  var linked = Map<VolumeId, Text>()
  for link in site.links.folder.list_names() {
    if routes.public_copy(site, link) is some(volume) { linked[volume] = link }
  }

  for volume, link in linked {
    if site.volumes[volume].folder.list_names().is_empty() {
      fail LooksUnmounted { volume: site.config.volumes[volume].name, link }
    }
  }
}

// Something at the top of a volume, which may or may not be a run.
data Item { spot: Spot, size: ByteCount, is_folder: Bool, stay: Stay? }

data Findings {
  expected: Expectations,
  written: Map<Spot, ByteCount> = Map(),  // what expected runs hold already
  items: List<Item> = [],
  linked_directly: Set<Spot> = Set(),
  published: Set<Spot> = Set(),  // what the public links lead to
  warnings: List<Text> = [],
}

pub fn take_survey(site: Site, footprint: Footprint = Footprint {}) -> Survey {
  var findings = Findings { expected: expecting.find(site) }, volumes = List<Volume>()
  for id in 0..site.volumes.size { volumes.push(findings.measure(site, id, footprint)) }
  findings.read_links(site)
  findings.into_survey(site, volumes)
}

// The result's `other_bytes` and kept room are still to be filled in.
fn Findings.measure(edit self, site: Site, id: VolumeId, footprint: Footprint) -> Volume {
  (root, configured) = (site.volumes[id], site.config.volumes[id])
  var held: ByteCount = 0
  for name in root.folder.list_names() {
    if name == "lost+found" { continue }  // Only root may look in it.
    tree = trees.scan(root.folder, name) else continue
    held = trees.add(held, tree.size())

    // These are the copy that's being made, or are about to be removed. So their space counts as
    // available.
    if name == incoming or name == outgoing { continue }
    @note_links(site, "{root.real_path}/{name}", tree)
    spot = Spot { volume: id, name }
    if @expected.in_force.has(spot) { @written[spot] = tree.size() }
    @items.push(Item {
      spot,
      size: tree.size(),
      is_folder: tree.top().kind is :folder,
      stay: obstacle(site, root, tree, footprint),
    })
  }

  capacity = configured.capacity.bytes
  var allowance = allowance_of(root, capacity, held)

  // What an expected run has written since its scan mustn't count both as space that's gone and as
  // room to keep. Such output can only make either reading too low.
  if allowance < capacity {
    late = @late_output(root, id)
    if late > 0 {
      allowance = max(allowance, allowance_of(root, capacity, trees.add(held, late)))
    }
  }

  Volume { name: configured.name, allowance, is_retiring: configured.retiring }
}

// How much of their kept room the volume's expected runs have used since they were scanned.
fn Findings.late_output(self, root: Root, volume: VolumeId) -> ByteCount {
  if not @expected.in_force.any((spot, _) => spot.volume == volume) { return 0 }

  var total: ByteCount = 0
  for name in root.folder.list_names() {
    spot = Spot { volume, name }
    size = @expected.in_force.get(spot) else continue
    tree = trees.scan(root.folder, name) else continue
    total += max(min(tree.size(), size) - (@written.get(spot) else 0), 0)
  }

  total
}

fn allowance_of(root: Root, capacity: ByteCount, held: ByteCount) -> ByteCount {
  if free_space(root) is some(free) { min(capacity, held + free) } else { capacity }
}

// Returns none if the disk doesn't say.
fn free_space(root: Root) -> Int? {
  match Disk.free_space(root.folder.handle) {
    :ok(bytes) => bytes
    :failed(:unsupported) => none
    :failed(reason) => fail root.folder.error("", reason)
  }
}

fn obstacle(site: Site, root: Root, tree: Tree, footprint: Footprint) -> Stay? {
  if root.folder.stat()?.device != tree.top().device { return :mount }

  now = Clock.now()
  quiet = Duration.from_seconds(site.config.quiet_seconds)
  for entry in tree.entries {
    if entry.is_mounted { return :mount }
    if entry.details.kind is not :file | :folder | :link { return :special_file }
    if entry.target is some(target) and not target.starts_with("/") and not stays_inside(entry) {
      return :link_out
    }

    // The disk's clock may be a little ahead. A time that's far ahead is the forecast's own.
    if now - quiet < entry.details.modified.moment() < now + quiet { return :recent }
  }

  // A delivery may keep old times, but only the disk's clock sets a change time.
  if quiet > 0s and footprint.is_changed_by_others(tree, since: now - quiet) {
    :recent
  } else {
    none
  }
}

fn stays_inside(entry: Entry) -> Bool {
  entry.target is some(target) and system.link_stays_inside(entry.path, target)
}

// Notes what the links in a tree depend on.
fn Findings.note_links(edit self, site: Site, top: Str, tree: Tree) {
  // If one link leads out of the tree, any other may leave by way of it.
  if tree.entries.all(entry => entry.target is none or stays_inside(entry)) { return }

  for entry in tree.entries {
    target = entry.target else continue
    path = if entry.path.is_empty() { top } else { "{top}/{entry.path}" }
    @linked_directly.extend(routes.follow(site, routes.parent_of(path), target).passes)
  }
}

fn Findings.read_links(edit self, site: Site) {
  folders = Set.of(@items.filter(item => item.is_folder).map(item => copy item.spot))
  for name in site.links.folder.list_names() {
    if name.starts_with(own_prefix) or name == "lost+found" { continue }
    if routes.public_route(site, name) is some(route) and route.end is some(spot) {
      if folders.has(spot) {
        @published.add(spot)
        @linked_directly.extend(route.passes.filter(passed => passed != spot))
        continue
      }

      @warnings.push("the link {name} doesn't lead to a folder")
    }

    tree = trees.scan(site.links.folder, name) else continue
    @note_links(site, "{site.links.real_path}/{name}", tree)
  }
}

fn Findings.into_survey(take self, site: Site, take volumes: List<Volume>) -> Survey {
  aliases = @find_aliases(site)
  var unlinked = List<Spot>()
  for item in @items {
    if @published.has(item.spot) { continue }
    volumes[item.spot.volume].other_bytes += item.size
    unlinked.push(item.spot)
  }

  for spot, size in @expected.in_force {
    volumes[spot.volume].keep_room_for(spot.name, size, held: @written.get(spot) else 0)
  }

  pinned = Set.of(with_holders(site.config.pinned, aliases))
  var runs = List<Run>(), homes = List<VolumeId>(), stays = Map<Text, Stay>()
  for item in @items {
    if not @published.has(item.spot) { continue }
    name = item.spot.name
    if item.stay is some(stay) { stays[name] = stay }
    if @linked_directly.has(item.spot) { stays[name] = :linked_directly }
    if site.config.copy_limit is some(limit) and item.size > limit.bytes {
      stays[name] = :too_large
    }

    if @expected.in_force.has(item.spot) { stays[name] = :expected }
    if pinned.has(name) { stays[name] = :pinned }
    homes.push(item.spot.volume)
    runs.push(Run {
      name,
      size: RunSize(item.size),  // A folder takes at least a block.
      is_immovable: stays.has(name),
      stale_entry: @expected.linked_elsewhere.get(name),
    })
  }

  var layout = Layout { volumes, runs, homes }
  awaited = @expected.in_force.keys().filter(spot => not @published.has(spot))
  partners = keep_apart(edit layout, site, aliases, unlinked, awaited)
  warnings = @warnings + second_copies(layout, unlinked)
  Survey { layout, stays, unlinked, partners, warnings, stale: @expected.stale }
}

// Puts the runs and the fixed folders in their groups, and returns each group's partners.
//
// A folder with no link may be a run that isn't published yet, or a second copy of one. So it keeps
// out the run of that name, and that run's partners. `awaited` are the expected runs that aren't
// published yet. Each counts as a fixed folder, even before it has one.
fn keep_apart(
  edit layout: Layout,
  site: Site,
  aliases: Map<Text, Place>,
  unlinked: [Spot],
  awaited: [Spot],
) -> List<List<Partner>> {
  var ids = Map<Text, RunId>(), strays = Map<Text, List<VolumeId>>()
  for id, run in layout.runs { ids[run.name] = id }
  for spot in unlinked {
    strays.get_or_insert(spot.name, []).push(spot.volume)
    if ids.get(spot.name) is some(run) { layout.runs[run].barred.push(spot.volume) }
  }

  awaited_on = Map.of(awaited, spot => (copy spot.name, spot.volume))
  var groups = List<List<Partner>>()
  for group, names in site.config.apart {
    var partners = names.filter_map(name => find_partner(name, layout, ids, aliases))
    for name in names {
      volume = awaited_on.get(name) else continue
      partners.push(Partner { name, place: Place { volume, path: name }, run: none })
    }

    var barred = Set.of(names.flat_map(name => copy (strays.get(name) else [])))
    for partner in partners {
      for volume in strays.get(partner.place.top().name) else [] {
        // Many volumes may have a folder such as 2027, so a nested partner's whole path counts.
        if partner.run is not none or has_path(site.volumes[volume], partner.place.path) {
          barred.add(volume)
        }
      }
    }

    for partner in partners {
      if partner.run is some(run) {
        layout.runs[run].groups.push_unique(group)
        for volume in barred { layout.runs[run].barred.push_unique(volume) }
      } else {
        layout.volumes[partner.place.volume].fixed_groups.push_unique(group)
      }
    }

    groups.push(partners)
  }

  groups
}

fn find_partner(
  name: Str,
  layout: Layout,
  ids: Map<Text, RunId>,
  aliases: Map<Text, Place>,
) -> Partner? {
  if ids.get(name) is some(run) {
    return Partner { name, place: Place { volume: layout.homes[run], path: name }, run }
  }

  place = try aliases.get(name)
  namesake = ids.get(place.top().name)
  is_in_run = namesake is some(run) and layout.homes[run] == place.volume
  Partner { name, place, run: if is_in_run { namesake } else { none } }
}

fn has_path(root: Root, path: Str) -> Bool {
  root.folder.exists(path) catch io.Error { reason: :not_folder | :link, .. } { false }
}

// A name in the config may not be a run's, and still be a link to something on a volume. Returns
// where each of those leads.
fn Findings.find_aliases(edit self, site: Site) -> Map<Text, Place> {
  configured = Set.of(site.config.pinned + site.config.apart.flat_map(group => copy group))
  expected = Set.of(@expected.in_force.map((spot, _) => copy spot.name))
  var aliases = Map<Text, Place>()
  for name in configured.difference(Set.of(@published.map(spot => copy spot.name))) {
    if routes.place_of(site, name) is some(place) {
      aliases[name] = place
      meaning = if @published.has(place.top()) { place.top().name } else { place.path }
      volume = site.config.volumes[place.volume].name
      @warnings.push("the config names {name}, which is taken to mean {meaning} on {volume}")
    } else if not expected.has(name) {
      // It may be a typing mistake, but runs also expire.
      @warnings.push("the config names {name}, but there's no such run")
    }
  }

  aliases
}

fn with_holders(names: [Text], aliases: Map<Text, Place>) -> List<Text> {
  names + names.filter_map(name => aliases.get(name)?.top().name)
}

fn second_copies(layout: Layout, unlinked: [Spot]) -> List<Text> {
  names = Set.of(layout.runs.map(run => copy run.name))
  unlinked
    .filter(spot => names.has(spot.name))
    .map(
      spot => "{layout.volumes[spot.volume].name} has another {spot.name}, which isn't the linked one"
    )
}
