// Works out which of the config's expected runs are still expected, and where.
import ./layout { ByteCount, StaleEntry }
import ./routes { Spot }
import ./site { Site }

pub data Expectations {
  in_force: Map<Spot, ByteCount> = Map(),           // the size that's expected at each spot
  stale: List<Text> = [],                           // a note on each entry that's ignored
  linked_elsewhere: Map<Text, StaleEntry> = Map(),  // by the name of the run
}

pub fn find(site: Site) -> Expectations {
  var found = Expectations {}
  for entry in site.config.expected {
    volume = site.config.volumes.find_where(volume => volume.name == entry.volume)
      else panic("the config only expects runs on its own volumes")
    own = "{site.volumes[volume].real_path}/{entry.run}"
    if entry.until is some(until) and until < site.began {
      found.ignore(entry.run, "its until, {until}, has passed")
    } else if routes.linked_folder(site, entry.run) is some(folder) and folder != own {
      found.ignore(entry.run, "its link leads to {folder}, and not to {own}")
      found.linked_elsewhere[entry.run] = StaleEntry { volume, size: entry.size.bytes }
    } else {
      found.in_force[Spot { volume, name: entry.run }] = entry.size.bytes
    }
  }

  found
}

fn Expectations.ignore(edit self, run: Str, why: Str) {
  @stale.push("{run} is no longer expected: {why}")
}
