// Points a run's public link at another copy, by renaming a new link over it.
import file_details
import io
import tasks
import ./copying
import ./intents { Intent }
import ./layout { VolumeId }
import ./path_checks
import ./routes { Spot }
import ./site { Site, draft }
import ./usage { InUse }

pub fn switch_link(site: Site, intent: Intent) {
  // The paths are checked after the last step that may be slow.
  claim before io.Folder.rename(_, _, _, _) {
    after draft_link returned _ { path_checks.check_paths returned _ }
  }

  draft_link(site, intent.run, intent.to)
  if routes.public_copy(site, intent.run) != intent.from { fail InUse.changed }
  path_checks.check_paths(site)
  site.links.folder.rename(draft, intent.run)
}

// Undoes `switch_link`, even after a signal. Only the original's volume has to be in place.
pub fn switch_back(site: Site, intent: Intent) {
  tasks.uncanceled(forever, () => {
    draft_link(site, intent.run, intent.from)
    if routes.public_copy(site, intent.run) != intent.to and not is_link_broken(site, intent) {
      fail InUse.changed
    }

    path_checks.check_path(site.volumes[intent.from])
    site.links.folder.rename(draft, intent.run)
  })
}

// Whether the link has been switched, and now leads nowhere.
pub fn is_link_broken(site: Site, intent: Intent) -> Bool {
  routes.leads_nowhere(site, intent.run, link_text(site, intent.run, intent.to))
}

// The config's spelling of the volume is the one that other machines are likely to share.
fn link_text(site: Site, run: Str, volume: VolumeId) -> Text {
  "{site.config.volumes[volume].path.display().trim_suffix("/")}/{run}"
}

fn draft_link(site: Site, run: Str, to: VolumeId) {
  links = site.links.folder
  target = link_text(site, run, to)
  if routes.follow(site, site.links.real_path, target).end != (Spot { volume: to, name: run }) {
    fail io.error(site.config.volumes[to].path, :changed)
  }

  copying.make_link(links, draft, target)
  if file_details.metadata_in(links, run) is some(old_link) {
    // Only root may give a link away. It works all the same.
    file_details.set_metadata(
      links,
      draft,
      user: old_link.user,
      group: old_link.group,
    ) catch io.Error { reason: :denied, .. } {}
  }

  links.sync()
}
