// Puts the measurements, the links and the config together, to say which runs there are and which
// of them may move.
import ./expecting
import ./footprint { Footprint }
import ./layout { Layout, Run, RunSize, Volume, VolumeId }
import ./linkage { Linkage }
import ./measuring { Measurements }
import ./partners { Partner, keep_apart }
import ./routes { Place, Spot }
import ./site { Site }
import ./stays { Stay }

pub data Survey {
  layout: Layout,
  stays: Map<Text, Stay>,         // by the name of the run
  unlinked: List<Spot>,           // what the volumes hold apart from runs
  partners: List<List<Partner>>,  // by group
  warnings: List<Text>,
  stale: List<Text>,  // a note on each expected run's entry that's ignored
}

// An empty mount point looks like a volume with plenty of room, but it's on the system's own disk.
pub data LooksUnmounted { volume: Text, link: Text }

LooksUnmounted is Shown {
  fn text(self) -> LogLine {
    "{@volume} is empty, though the link {@link} leads there. Mount it, or remove that link"
  }
}

// Once is enough, since the volumes are held open. Later on, one may be empty because its runs have
// been moved.
pub fn check_mounted(site: Site) {
  // The links are read first, since a new run's folder is made before its link.
  var linked = Map<VolumeId, Text>()
  for link in site.links.folder.list_names() {
    if routes.public_copy(site, link) is some(volume) { linked[volume] = link }
  }

  for volume, link in linked {
    if site.volumes[volume].folder.list_names().is_empty() {
      fail LooksUnmounted { volume: site.config.volumes[volume].name, link }
    }
  }
}

pub fn take_survey(site: Site, footprint: Footprint = Footprint {}) -> Survey {
  expected = expecting.find(site)
  var measured = Measurements { expected: expected.in_force }, links = Linkage {}
  var volumes = List<Volume>()
  for id in 0..site.volumes.size {
    volumes.push(measured.measure(site, id, footprint, edit links))
  }

  links.read_links(site, measured.folders())
  aliases = links.find_aliases(site, expected)

  var unlinked = List<Spot>()
  for item in measured.items {
    if links.published.has(item.spot) { continue }
    volumes[item.spot.volume].other_bytes += item.size
    unlinked.push(item.spot)
  }

  for spot, size in expected.in_force {
    volumes[spot.volume].keep_room_for(spot.name, size, held: measured.written.get(spot) else 0)
  }

  pinned = Set.of(with_holders(site.config.pinned, aliases))
  var runs = List<Run>(), homes = List<VolumeId>(), stays = Map<Text, Stay>()
  for item in measured.items {
    if not links.published.has(item.spot) { continue }
    name = item.spot.name
    if item.stay is some(stay) { stays[name] = stay }
    if links.linked_directly.has(item.spot) { stays[name] = :linked_directly }
    if site.config.copy_limit is some(limit) and item.size > limit.bytes {
      stays[name] = :too_large
    }

    if expected.in_force.has(item.spot) { stays[name] = :expected }
    if pinned.has(name) { stays[name] = :pinned }
    homes.push(item.spot.volume)
    runs.push(Run {
      name,
      size: RunSize(item.size),  // A folder takes at least a block.
      is_immovable: stays.has(name),
      stale_entry: expected.linked_elsewhere.get(name),
    })
  }

  var layout = Layout { volumes, runs, homes }
  awaited = expected.in_force.keys().filter(spot => not links.published.has(spot))
  partners = keep_apart(edit layout, site, aliases, unlinked, awaited)
  warnings = links.warnings + second_copies(layout, unlinked)
  Survey { layout, stays, unlinked, partners, warnings, stale: expected.stale }
}

// Those names, and the top folders that they lead into.
fn with_holders(names: [Text], aliases: Map<Text, Place>) -> List<Text> {
  names + names.filter_map(name => aliases.get(name)?.top().name)
}

fn second_copies(layout: Layout, unlinked: [Spot]) -> List<Text> {
  names = Set.of(layout.runs.map(run => copy run.name))
  unlinked
    .filter(spot => names.has(spot.name))
    .map(
      spot => "{layout.volumes[spot.volume].name} has another {spot.name}, which isn't the linked one"
    )
}
