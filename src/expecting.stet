// Works out which of the config's expected runs are still expected, and where.
import ./config { ExpectedRun }
import ./layout { ByteCount, VolumeId }
import ./routes { Spot }
import ./site { Site }

pub data Expectations {
  in_force: Map<Spot, ByteCount> = Map(),  // the size that's expected at each spot
  stale: List<Text> = [],                  // a note on each entry that's ignored
}

pub fn find(site: Site) -> Expectations {
  var found = Expectations {}
  for entry in site.config.expected {
    volume = site.config.volumes.find_where(volume => volume.name == entry.volume)
      else panic("the config only expects runs on its own volumes")
    if why_stale(site, entry, volume) is some(why) {
      found.stale.push("{entry.run} is no longer expected: {why}")
    } else {
      found.in_force[Spot { volume, name: entry.run }] = entry.size.bytes
    }
  }

  found
}

fn why_stale(site: Site, entry: ExpectedRun, volume: VolumeId) -> Text? {
  if entry.until is some(until) and until < site.began { return "its until, {until}, has passed" }

  folder = try routes.linked_folder(site, entry.run)
  own = "{site.volumes[volume].real_path}/{entry.run}"
  if folder == own { none } else { "its link leads to {folder}, and not to {own}" }
}
