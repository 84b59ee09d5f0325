// The config's expected runs, and the room that's kept for them.
import ./layout { ByteCount, Expected }
import ./routes { Spot }
import ./site { Site }

// The size that's expected at each spot.
pub data Expectations { in_force: Map<Spot, ByteCount> = Map() }

pub fn find(site: Site) -> Expectations {
  var found = Expectations {}
  for entry in site.config.expected {
    volume = site.config.volumes.find_where(volume => volume.name == entry.volume)
      else panic("the config only expects runs on its own volumes")
    found.in_force[Spot { volume, name: entry.run }] = entry.size.bytes
  }

  found
}

// `held` is what the run's folder has already.
pub fn remainder(run: Str, size: ByteCount, held: ByteCount) -> Expected {
  Expected { run, kept: max(size - held, 0) }
}
