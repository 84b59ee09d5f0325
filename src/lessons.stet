// What moves have shown that a survey doesn't. Without it, the next plan would repeat a failed one.
import ./intents { Intent, is_permitted }
import ./layout { ByteCount, VolumeId, has_kept_room }
import ./stays { Stay }
import ./survey { Survey }

pub data Lessons {
  in_use: Map<Text, Stay> = Map(),            // by the name of the run
  ceilings: Map<VolumeId, Int> = Map(),       // The disk refused more than this, as under a quota.
  barred: Map<Text, List<VolumeId>> = Map(),  // by the name of the run
}

pub fn Lessons.applied_to(self, take found: Survey) -> Survey {
  // Lessons only forbid. They never permit a move that the measurements don't.
  claim every intent: Intent, size: Int {
    if is_permitted(result.layout, intent, size) { is_permitted(old found.layout, intent, size) }
  }

  claim if has_kept_room(result.layout) { has_kept_room(old found.layout) }

  for edit run in found.layout.runs {
    if @in_use.get(run.name) is some(stay) {
      run.is_immovable = true
      found.stays[run.name] = stay
    }

    if @barred.get(run.name) is some(volumes) { run.barred.extend(volumes) }
  }

  for id, ceiling in @ceilings {
    edit volume = found.layout.volumes[id]
    if ceiling < volume.allowance { volume.allowance = ByteCount(ceiling) }
  }

  found
}
