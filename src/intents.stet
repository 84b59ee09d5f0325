// Moves that name their runs, and the check that they're still safe after another survey, in which
// the runs may have other numbers.
import ./layout { Layout, Move, Refusal, RunId, VolumeId, homes_after, is_safe, is_safe_plan }

pub data Intent { run: Text, from: VolumeId, to: VolumeId }

// A move can't be made after all.
pub data Setback { intent: Intent, reason: Text }

pub fn named(start: Layout, moves: [Move]) -> List<Intent> {
  var homes = copy start.homes, plan = List<Intent>()
  for move in moves {
    plan.push(Intent { run: start.runs[move.run].name, from: homes[move.run], to: move.to })
    homes[move.run] = move.to
  }

  plan
}

// Whether `layout` has that run, where the intent says and with that size, and may make its move
// now.
pub spec fn is_permitted(layout: Layout, intent: Intent, size: Int) -> Bool {
  any run in 0..layout.runs.size {
    layout.runs[run].name == intent.run
      and layout.runs[run].size == size
      and layout.homes[run] == intent.from
      and is_safe(layout, layout.homes, Move { run, to: intent.to })
  }
}

// Whether `moves` take the runs that `plan` names from and to the volumes that it says.
pub spec fn stands_for(layout: Layout, moves: [Move], plan: [Intent]) -> Bool {
  moves.size == plan.size and every step in 0..plan.size {
    moves[step].run < layout.runs.size
      and layout.runs[moves[step].run].name == plan[step].run
      and homes_after(layout.homes, moves[..step]).get(moves[step].run) == plan[step].from
      and moves[step].to == plan[step].to
  }
}

// Returns the plan as moves in `layout`. It fails at the first one that isn't safe there.
pub fn check(layout: Layout, plan: [Intent]) -> List<Move> {
  claim if succeeds {
    stands_for(layout, result, plan) and is_safe_plan(layout, result)
  }

  var now = copy layout, ids = Map<Text, RunId>(), moves = List<Move>()
  for id, run in layout.runs {
    invariant every name, known in ids {
      known < layout.runs.size and layout.runs[known].name == name
    }

    ids[run.name] = id
  }

  for intent in plan {
    invariant now.homes == homes_after(layout.homes, moves)

    run = ids.get(intent.run) else fail Setback { intent, reason: Refusal.unknown.text }
    if now.homes[run] != intent.from {
      fail Setback { intent, reason: "something else has moved it" }
    }

    move = Move { run, to: intent.to }
    if now.refusal(move) is some(refusal) { fail Setback { intent, reason: refusal.text } }
    now.homes[run] = intent.to
    moves.push(move)
  }

  moves
}
