// Reads the links, among the public ones and on the volumes, to see which folders they depend on.
import system
import ./expecting { Expectations }
import ./routes { Place, Spot }
import ./site { Site, own_prefix }
import ./trees { Entry, Tree }

pub data Linkage {
  published: Set<Spot> = Set(),        // what the public links lead to
  linked_directly: Set<Spot> = Set(),  // A link would break if one of these moved.
  warnings: List<Text> = [],
}

pub fn stays_inside(entry: Entry) -> Bool {
  entry.target is some(target) and system.link_stays_inside(entry.path, target)
}

// Notes what the links in a tree depend on.
pub fn Linkage.note_links(edit self, site: Site, top: Str, tree: Tree) {
  // If one link leads out of the tree, any other may leave by way of it.
  if tree.entries.all(entry => entry.target is none or stays_inside(entry)) { return }

  for entry in tree.entries {
    target = entry.target else continue
    path = if entry.path.is_empty() { top } else { "{top}/{entry.path}" }
    @linked_directly.extend(routes.follow(site, routes.parent_of(path), target).passes)
  }
}

// Reads the folder of links. `folders` are those at the top of the volumes.
pub fn Linkage.read_links(edit self, site: Site, folders: Set<Spot>) {
  for name in site.links.folder.list_names() {
    if name.starts_with(own_prefix) or name == "lost+found" { continue }
    if routes.public_route(site, name) is some(route) and route.end is some(spot) {
      if folders.has(spot) {
        @published.add(spot)
        @linked_directly.extend(route.passes.filter(passed => passed != spot))
        continue
      }

      @warnings.push("the link {name} doesn't lead to a folder")
    }

    tree = trees.scan(site.links.folder, name) else continue
    @note_links(site, "{site.links.real_path}/{name}", tree)
  }
}

// A name in the config may not be a run's, and still be a link to something on a volume. Returns
// where each of those leads.
pub fn Linkage.find_aliases(edit self, site: Site, expectations: Expectations) -> Map<Text, Place> {
  configured = Set.of(site.config.pinned + site.config.apart.flat_map(group => copy group))
  expected = Set.of(expectations.in_force.map((spot, _) => copy spot.name))
  var aliases = Map<Text, Place>()
  for name in configured.difference(Set.of(@published.map(spot => copy spot.name))) {
    if routes.place_of(site, name) is some(place) {
      aliases[name] = place
      meaning = if @published.has(place.top()) { place.top().name } else { place.path }
      volume = site.config.volumes[place.volume].name
      @warnings.push("the config names {name}, which is taken to mean {meaning} on {volume}")
    } else if not expected.has(name) {
      // It may be a typing mistake, but runs also expire.
      @warnings.push("the config names {name}, but there's no such run")
    }
  }

  aliases
}
