// How an apply sees the site: by surveys, together with what its own moves have shown and done.
import tasks
import ./footprint { Footprint }
import ./intents { Intent, Setback, is_permitted }
import ./layout { RunSize, has_kept_room }
import ./lessons { Lessons }
import ./path_checks
import ./site { Site, incoming }
import ./stays { Stay }
import ./survey { Survey }
import ./usage { InUse }

pub data Lookout { lessons: Lessons = Lessons {}, footprint: Footprint = Footprint {} }

fn Lookout.look(self, site: Site) -> Survey {
  found = survey.take_survey(site, @footprint)
  path_checks.check_paths(site)
  @lessons.applied_to(found)
}

// A limited apply may stop before it comes to a run that a job holds, and so never learn that its
// plan can't be finished. It therefore asks about every run, afresh for each plan.
pub fn Lookout.look_to_plan(self, site: Site) -> Survey {
  var found = @look(site)
  if site.config.copy_limit is not none { hold_runs_in_use(site, edit found) }
  found
}

fn hold_runs_in_use(site: Site, edit found: Survey) {
  // Like a lesson, this only forbids.
  claim every intent: Intent, size: Int {
    if is_permitted(found.layout, intent, size) { is_permitted(old found.layout, intent, size) }
  }

  claim if has_kept_room(found.layout) { has_kept_room(old found.layout) }

  for id, edit run in found.layout.runs {
    if run.is_immovable { continue }
    in_use = usage.find_holder(site, found.layout.homes[id], run.name) else continue
    run.is_immovable = true
    found.stays[run.name] = stay_for(in_use)
  }
}

fn stay_for(in_use: InUse) -> Stay {
  if in_use is :locked { :locked } else { :in_use }
}

// Measures the volumes again, and fails unless these moves are still safe. Returns the size that
// the first one's run was found to have.
pub fn Lookout.recheck(self, site: Site, plan: [Intent]) -> RunSize {
  require not plan.is_empty()
  claim if succeeds {
    last survey.take_survey returned found and is_permitted(found.layout, plan[0], result)
  }

  now = @look(site).layout
  moves = intents.check(now, plan)
  now.runs[moves[0].run].size
}

// A copy can take hours, and new output mustn't have to compete with it for the last of the room.
pub fn Lookout.keep_watch(self, site: Site, intent: Intent, edit next_check: MonotonicTime) {
  _ = tasks.yield_now()
  if tasks.is_canceled() {
    fail site.volumes[intent.to].folder.error(incoming, :canceled)
  }

  began = Clock.monotonic()
  if began < next_check { return }
  _ = @recheck(site, [intent])

  // This keeps surveys to about a tenth of the time.
  next_check = Clock.monotonic() + max((Clock.monotonic() - began) * 10, 1s)
}

// The run stays where it is for the rest of this apply.
pub fn Lookout.learn_of_use(edit self, intent: Intent, in_use: InUse) -> Setback {
  stay = stay_for(in_use)
  @lessons.in_use[intent.run] = stay
  Setback { intent, reason: stay.text() }
}

// The volume gets no more than it has now, and the bytes of the copy that `fitted`.
pub fn Lookout.learn_of_full_disk(edit self, site: Site, intent: Intent, fitted: Int) -> Setback {
  @lessons.ceilings[intent.to] = @look(site).layout.load(intent.to) + fitted
  Setback { intent, reason: "its disk filled up" }
}

// If the obstacle has gone with the copy, it may have been the copy, as when a disk gives files
// more space than their lengths. Then another try would end in the same way.
pub fn Lookout.learn_of_obstacle(edit self, site: Site, intent: Intent) {
  _ = @recheck(site, [intent]) catch Setback(_) { return }
  @lessons.barred.get_or_insert(intent.run, []).push(intent.to)
}
