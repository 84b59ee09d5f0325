// Chooses a plan that can be spread over several applies. Each apply plans afresh, so one that
// begins halfway through an exchange might undo it, and the next begin it again, for ever.
import ./budget { Budget }
import ./config { Config }
import ./layout { Layout, Move, is_safe_plan }
import ./planner { Planner, outcome, score_after, small_effort, usual_effort }
import ./urgency

// It looks ahead until it has planned this many moves. Circles have only been seen in short plans.
const moves_ahead = 200

// What becomes of a layout if each apply plans in the same way.
type Course = goes_on | joins_a_circle | comes_back

// Under a limit, this is the usual plan with its urgent moves first, unless that would go around in
// a circle.
pub fn choose_moves(start: Layout, config: Config, effort: Int = usual_effort) -> List<Move> {
  claim is_safe_plan(start, result)

  planner = Planner(config.tolerance_percent, effort)
  if config.copy_limit is none { return planner.plan(start) }

  budget = Budget(config)
  usual = urgency.urgent_first(planner, start)
  if budget.moves_that_fit(start, usual) == usual.size { return usual }

  // A search for a goal that's out of reach takes seconds, so the applies ahead only get enough of
  // one to cover a small layout.
  effort_ahead = if is_search_futile(planner, start, usual) {
    min(effort, small_effort)
  } else {
    effort
  }

  usual_course = look_ahead(Planner { ..planner, effort: effort_ahead }, budget, start, usual)
  if usual_course is :goes_on { return usual }

  // The rest of a shortest plan is itself a shortest plan.
  searcher = Planner { ..planner, approach: :search_first }
  shortest = urgency.urgent_first(searcher, start)
  if look_ahead(searcher, budget, start, shortest) is :goes_on { return shortest }

  // The moves that lead up to a circle may still do some good.
  if usual_course is :joins_a_circle { usual } else { [] }
}

fn is_search_futile(planner: Planner, start: Layout, usual: [Move]) -> Bool {
  not score_after(start, usual).is_finished(planner.tolerance)
    and usual == urgency.urgent_first(Planner { ..planner, effort: 0 }, start)
}

fn look_ahead(planner: Planner, budget: Budget, start: Layout, first_plan: [Move]) -> Course {
  var seen: List<Layout> = [as_surveyed(start)]
  var now = copy start, moves = copy first_plan, planned = moves.size
  loop {
    if moves.is_empty() or planned > moves_ahead { return :goes_on }
    now = as_surveyed(outcome(now, moves[..budget.moves_that_fit(now, moves)]))
    if seen.find(now) is some(at) {
      return if at == 0 { :comes_back } else { :joins_a_circle }
    }

    seen.push(now)
    moves = urgency.urgent_first(planner, now)
    planned += moves.size
  }
}

// A survey lists the runs by volume and then by name, and that order settles the planner's ties.
fn as_surveyed(layout: Layout) -> Layout {
  order = List
    .filled_by(layout.runs.size, run => run)
    .sorted_by(run => (layout.homes[run], layout.runs[run].name[..]))
  Layout {
    volumes: layout.volumes,
    runs: order.map(run => copy layout.runs[run]),
    homes: order.map(run => layout.homes[run]),
  }
}
