// Works out which runs and folders the names in `apart` stand for.
import io
import ./layout { Layout, RunId, VolumeId }
import ./routes { Place, Spot }
import ./site { Root, Site }

// What a name in `apart` leads to. `run` is the run that holds it. Without one, it never moves.
pub data Partner { name: Text, place: Place, run: RunId? }

pub fn Partner.home(self, layout: Layout) -> VolumeId {
  if @run is some(run) { layout.homes[run] } else { @place.volume }
}

// Two names that lead to the same folder, or one into the other, are no conflict.
pub fn Partner.is_beside(self, other: Partner, layout: Layout) -> Bool {
  @home(layout) == other.home(layout)
    and not @place.holds(other.place)
    and not other.place.holds(@place)
}

// Puts the runs and the fixed folders in their groups, and returns each group's partners.
//
// A folder with no link may be a run that isn't published yet, or a second copy of one. So it keeps
// out the run of that name, and that run's partners. `awaited` are the expected runs that aren't
// published yet. Each counts as a fixed folder, even before it has one.
pub fn keep_apart(
  edit layout: Layout,
  site: Site,
  aliases: Map<Text, Place>,
  unlinked: [Spot],
  awaited: [Spot],
) -> List<List<Partner>> {
  var ids = Map<Text, RunId>(), strays = Map<Text, List<VolumeId>>()
  for id, run in layout.runs { ids[run.name] = id }
  for spot in unlinked {
    strays.get_or_insert(spot.name, []).push(spot.volume)
    if ids.get(spot.name) is some(run) { layout.runs[run].barred.push(spot.volume) }
  }

  awaited_on = Map.of(awaited, spot => (copy spot.name, spot.volume))
  var groups = List<List<Partner>>()
  for group, names in site.config.apart {
    var partners = names.filter_map(name => find_partner(name, layout, ids, aliases))
    for name in names {
      volume = awaited_on.get(name) else continue
      partners.push(Partner { name, place: Place { volume, path: name }, run: none })
    }

    var barred = Set.of(names.flat_map(name => copy (strays.get(name) else [])))
    for partner in partners {
      for volume in strays.get(partner.place.top().name) else [] {
        // Many volumes may have a folder such as 2027, so a nested partner's whole path counts.
        if partner.run is not none or has_path(site.volumes[volume], partner.place.path) {
          barred.add(volume)
        }
      }
    }

    for partner in partners {
      if partner.run is some(run) {
        layout.runs[run].groups.push_unique(group)
        for volume in barred { layout.runs[run].barred.push_unique(volume) }
      } else {
        layout.volumes[partner.place.volume].fixed_groups.push_unique(group)
      }
    }

    groups.push(partners)
  }

  groups
}

fn find_partner(
  name: Str,
  layout: Layout,
  ids: Map<Text, RunId>,
  aliases: Map<Text, Place>,
) -> Partner? {
  if ids.get(name) is some(run) {
    return Partner { name, place: Place { volume: layout.homes[run], path: name }, run }
  }

  place = try aliases.get(name)
  namesake = ids.get(place.top().name)
  is_in_run = namesake is some(run) and layout.homes[run] == place.volume
  Partner { name, place, run: if is_in_run { namesake } else { none } }
}

fn has_path(root: Root, path: Str) -> Bool {
  root.folder.exists(path) catch io.Error { reason: :not_folder | :link, .. } { false }
}
