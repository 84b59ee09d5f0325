// Follows symbolic links, to see where they lead and what they depend on.
import file_details
import io
import system
import ./layout { VolumeId }
import ./site { Site }

// Linux gives up after following this many.
const max_links = 40

// A name at the top of a volume.
pub data Spot { volume: VolumeId, name: Text }

// Something on a volume, at any depth.
pub data Place { volume: VolumeId, path: Text }

pub fn Place.top(self) -> Spot { Spot { volume: @volume, name: @path.cut('/').0 } }

// Whether `other` is this place, or is inside it.
pub fn Place.holds(self, other: Place) -> Bool {
  other.volume == @volume
    and other.path.strip_prefix(@path) is some(rest)
    and (rest.is_empty() or rest.starts_with("/"))
}

pub data Route {
  passes: List<Spot> = [],  // The link would break if one of these moved.
  end: Spot? = none,        // It's none unless the link leads to just such a name.
}

// Follows a link one name at a time, as the kernel does. `folder` is the real path of the folder
// that has the link.
pub fn follow(site: Site, folder: Str, target: Str) -> Route {
  var route = Route {}, links_followed = 0
  var public_names = Set<Text>(), reached_publicly = Map<Text, Spot>()
  var here: Text = if target.starts_with("/") { "" } else { folder }
  var pending = names_in(target).reversed()
  while pending.pop() is some(name) {
    if name == ".." {
      // What's above a run depends on where the run is, however it was reached.
      if reached_publicly.get(here) is some(spot) { route.passes.push(spot) }
      here = parent_of(here)
      continue
    }

    // A run that's reached through its public link can still be reached after it moves. That
    // doesn't excuse a second visit by another way.
    next = "{here}/{name}"
    if here == site.links.real_path { public_names.add(name) }
    if spot_at(site, here, name) is some(spot) {
      if public_names.has(name) { reached_publicly[next] = spot } else { route.passes.push(spot) }
      _ = public_names.swap_remove(name)
    }

    if link_target(next) is some(onward) {
      links_followed += 1
      if links_followed > max_links { return route }
      if onward.starts_with("/") { here = "" }
      pending.append(names_in(onward).reversed())
    } else {
      here = next
    }
  }

  if here.cut_last('/') is (parent, some(name)) { route.end = spot_at(site, parent, name) }
  route
}

// The top folder is "".
pub fn parent_of(path: Str) -> Text { path.cut_last('/').0 }

fn names_in(path: Str) -> List<Text> {
  path.split('/').filter(name => name is not "" | ".").map(name => copy name)
}

fn spot_at(site: Site, folder: Str, name: Str) -> Spot? {
  Spot { volume: try site.volumes.find_where(root => root.real_path == folder), name }
}

// Returns none unless there's a link at `path` that this user can see. Links may lead anywhere, and
// this only looks.
fn link_target(path: Str) -> Text? {
  anywhere = system.any_path(path)
  {
    if file_details.metadata(anywhere, false)?.kind != :link { return none }
    system.decode_file_name(file_details.link_target(anywhere))
  } catch io.Error { reason: :missing | :denied | :invalid, .. } {
    none
  }
}

// The way that the run's public link takes, if it's there and leads to that name on a volume.
pub fn public_route(site: Site, run: Str) -> Route? {
  route = follow(site, site.links.real_path, try link_target("{site.links.real_path}/{run}"))
  if route.end?.name == run { route } else { none }
}

// The volume that the run's public link leads to.
pub fn public_copy(site: Site, run: Str) -> VolumeId? { public_route(site, run)?.end?.volume }

fn real_path(path: Str) -> Text? { resolved(system.any_path(path)) }

// The path with no links in it. It's none if the path leads to nothing that this user can see.
pub fn resolved(path: Path) -> Text? {
  io.real_path(path) catch e {
    if e.reason is :missing | :not_folder | :denied | :invalid { return none }
    fail e
  }
}

// The real path of the folder that the run's link leads to, even if that's on no volume.
pub fn linked_folder(site: Site, run: Str) -> Text? {
  link = "{site.links.real_path}/{run}"
  if link_target(link) is none { return none }
  path = try real_path(link)
  if io.stat(system.any_path(path))?.kind == :folder { path } else { none }
}

// What this name among the links leads to, if that's on a volume.
pub fn place_of(site: Site, name: Str) -> Place? {
  path = try real_path("{site.links.real_path}/{name}")
  for volume, root in site.volumes {
    below = path.strip_prefix("{root.real_path}/") else continue
    return Place { volume, path: below }
  }

  none
}

// Whether the run's link holds `target`, and leads to no folder.
pub fn leads_nowhere(site: Site, run: Str, target: Str) -> Bool {
  link_target("{site.links.real_path}/{run}") == target and linked_folder(site, run) is none
}

// Whether the run's link, followed now from the path in the config, leads to that folder.
pub fn is_linked(site: Site, run: Str, folder: system.Stat) -> Bool {
  resolved(site.config.links) is some(links) and leads_to(system.any_path("{links}/{run}"), folder)
}

// Whether the kernel itself, following `path` now, arrives at that very folder.
pub fn leads_to(path: Path, folder: system.Stat) -> Bool {
  claim if succeeds and result {
    last io.stat returned some(found) and found.is_same_file(folder)
  }

  io.stat(path) is some(found) and found.is_same_file(folder)
}
