// Works out where runs are expected.
import ./layout { ByteCount }
import ./routes { Spot }
import ./site { Site }

// The size that's expected at each spot.
pub data Expectations { in_force: Map<Spot, ByteCount> = Map() }

pub fn find(site: Site) -> Expectations {
  var found = Expectations {}
  for entry in site.config.expected {
    volume = site.config.volumes.find_where(volume => volume.name == entry.volume)
      else panic("the config only expects runs on its own volumes")
    found.in_force[Spot { volume, name: entry.run }] = entry.size.bytes
  }

  found
}
