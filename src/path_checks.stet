// Checks that the config's paths still lead where they did at the start. The site's folders are
// held open, so work on them would otherwise go on where no link leads any more.
import ./routes
import ./site { Root, Site }

pub data PathChanged { path: Text }

PathChanged is Shown {
  fn text(self) -> LogLine {
    "{@path} no longer leads to the folder that it led to at the start"
  }
}

pub fn check_paths(site: Site) {
  check_path(site.links)
  for volume in site.volumes { check_path(volume) }
}

pub fn check_path(root: Root) {
  is_in_place = routes.resolved(root.path) == root.real_path
    and root.folder.stat() is some(opened)
    and routes.leads_to(root.path, opened)
  if not is_in_place { fail PathChanged { path: root.path.display() } }
}
