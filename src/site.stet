// The folder of links and the volumes, opened.
import io
import ./config { Config }

// Names that begin with this, in the folder of links or at the top of a volume, are the program's.
pub const own_prefix = ".rebalance-"

// At the top of a volume.
pub const incoming = own_prefix + "incoming"
pub const outgoing = own_prefix + "outgoing"

// In the folder of links.
pub const record_name = own_prefix + "move"
pub const draft = own_prefix + "draft"  // the next record or link

// The folder that a `path` in the config led to at the start. `real_path` has no links in it.
pub data Root { path: Path, folder: io.Folder, real_path: Text }

// `volumes` are in the config's order. `began` is when the command did.
pub data Site { config: Config, links: Root, volumes: List<Root>, began: Moment }

// Two folders that have to be separate aren't.
pub data Overlap { inner: Text, outer: Text }

Overlap is Shown {
  fn text(self) -> LogLine { "{@inner} is the same folder as {@outer}, or is inside it" }
}

pub fn open_to_read(take config: Config) -> Site {
  open(config, path => io.Folder.open_to_read(path))
}

pub fn open_to_edit(take config: Config) -> Site {
  open(config, path => io.Folder.open_to_edit(path))
}

fn open(take config: Config, open_folder: fn(Path) -> io.Folder fails io.Error) -> Site {
  began = Clock.now()

  // A volume that's counted twice would let a run be "moved" onto itself.
  paths: List<Path> = [copy config.links] + config.volumes.map(volume => copy volume.path)
  for a, inner in paths {
    for b, outer in paths {
      if a != b and io.is_within(inner, outer) {
        fail Overlap { inner: inner.display(), outer: outer.display() }
      }
    }
  }

  var roots = List<Root>()
  for path in paths {
    roots.push(Root { path, folder: open_folder(path), real_path: io.real_path(path) })
  }

  links = roots.remove(0)
  Site { config, links, volumes: roots, began }
}
