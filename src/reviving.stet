// An entry in `expected` is stale while its run is on another volume. A move that takes the run to
// the entry's volume revives it: the run then has to stay, and the volume keeps room for the rest
// of it. So that move changes the goal. The board repeats this rule for speed, and a test compares
// them.
import ./layout { Layout, Move }

pub fn revives_entry(layout: Layout, move: Move) -> Bool {
  layout.runs[move.run].stale_entry?.volume == move.to
}

// Revives each entry whose run is on its volume, as the next survey would.
pub fn with_entries_revived(take layout: Layout) -> Layout {
  for id, home in layout.homes {
    edit run = layout.runs[id]
    if run.stale_entry is some(entry) and entry.volume == home {
      layout.volumes[home].keep_room_for(run.name, entry.size, held: run.size)
      run.is_immovable = true
      run.stale_entry = none
    }
  }

  layout
}

// In this layout, no move that would revive an entry is allowed.
pub fn with_entries_barred(take layout: Layout) -> Layout {
  for edit run in layout.runs {
    if run.stale_entry.take() is some(entry) { run.barred.push(entry.volume) }
  }

  layout
}

// In this one, such a move is like any other.
pub fn with_entries_ignored(take layout: Layout) -> Layout {
  for edit run in layout.runs { run.stale_entry = none }
  layout
}
