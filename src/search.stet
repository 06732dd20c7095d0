// Finds all the best repairs. A repair has to pull or move a plug of every conflict, so the search
// picks a short conflict, and tries each step that does. Conflicts that share no panel need a step
// each, so it turns back when there are more of those than it has steps left.
import ./cabling { Cabling, Step }
import ./messages { Serial }
import ./tracing { Conflict, Trace }

pub const max_steps = 4

// Effort is counted in the panels and plugs that are visited, and not in time, so that every
// machine gives the same advice. This much takes about one to three seconds.
pub const max_effort = 20_000_000

pub type GaveUp {}

// How many more steps of each kind may be taken.
type Budget { pulls: Size, replugs: Size }

// Returns none if there's no room for the step.
fn Budget.after(self, step: Step) -> Budget? {
  match step {
    :unplug(_) => Budget { ..self, pulls: try Size.of(@pulls - 1) }
    :replug(_, _) => Budget { ..self, replugs: try Size.of(@replugs - 1) }
  }
}

// A repair's steps, and the width times the height of its layout.
type Found { steps: List<Step>, area: Int }

type Search {
  cabling: Cabling,
  effort_left: Int,
  taken: List<Step> = [],
  // Every repair with one of these steps is found on another branch, so none is found twice.
  tried: Set<Step> = Set(),
  found: List<Found> = [],
}

// Returns the steps of each best repair, the most compact first, and otherwise in the order of
// their steps. A sound wall has one, with no steps.
pub fn best_repairs(cabling: Cabling, effort: Int = max_effort) -> List<List<Step>> {
  var search = Search { cabling, effort_left: effort }
  for steps in 0..=max_steps {
    for pulls in 0..=steps {
      search.explore(Budget { pulls, replugs: steps - pulls }, [], cabling.panels)
      if not search.found.is_empty() {
        search.found.sort_by(repair => (repair.area, repair.steps.map(step => step.rank())))
        return search.found.map(repair => repair.steps)
      }
    }
  }

  []
}

// Finds the repairs that add to the steps taken so far. The `known` conflicts share no panel, and
// any conflict that's apart from them passes through one of the `suspects`.
fn Search.explore(edit self, budget: Budget, known: [Conflict], suspects: [Serial]) {
  var conflicts = @separate_conflicts(known, suspects, budget.pulls + budget.replugs) else return
  shortest = conflicts.find_min_by(each => each.plugs.size) else return @keep_if_whole()
  conflict = conflicts.swap_remove(shortest)
  panels = conflict.panels()

  var tried_here = List<Step>()
  for step in conflict.plugs.flat_map(plug => @cabling.steps_at(plug)) {
    rest = budget.after(step) else continue
    if @is_second_replug(step) or not @tried.add(step) { continue }
    tried_here.push(step)

    @cabling.toggle(step)
    @taken.push(step)
    @explore(rest, conflicts, panels)
    @taken.pop()
    @cabling.toggle(step)
  }

  for step in tried_here { @tried.swap_remove(step) }
}

fn Search.is_second_replug(self, step: Step) -> Bool {
  step is :replug(end, _)
    and @taken.any(earlier => earlier is :replug(other, _) and other.panel == end.panel)
}

// No conflict is left, but the steps may have cut a panel off.
fn Search.keep_if_whole(edit self) {
  @spend(@cabling.panels.size)
  poses = tracing.lay_out(@cabling) else return
  bounds = tracing.bounds_of(poses)
  steps = @taken.sorted_by(step => step.rank())
  @found.push(Found { steps, area: bounds.columns() * bounds.rows() })
}

// Adds to the known conflicts until no other is apart from them all. Returns none if that makes
// more than `max_count`.
fn Search.separate_conflicts(
  edit self,
  known: [Conflict],
  suspects: [Serial],
  max_count: Int,
) -> List<Conflict>? {
  @spend(known.sum(conflict => conflict.plugs.size))
  var conflicts = copy known, avoided = Set.of(known.flat_map(conflict => conflict.panels()))

  // A wrong step usually makes a conflict right beside it, so looking there first saves most work.
  latest = @taken.last_items(1).map(step => step.first_end().panel)
  for starts in [latest[..], suspects] {
    for start in starts {
      while not avoided.has(start) {
        trace = @follow(start, avoided)
        distant = trace.conflict else {
          avoided.extend(trace.poses.keys())
          break
        }

        if conflicts.size == max_count { return none }
        conflict = @shortened(distant, avoided)
        avoided.extend(conflict.panels())
        conflicts.push(conflict)
      }
    }
  }

  conflicts
}

// From far away, a conflict can include two long paths that lead to it side by side.
fn Search.shortened(edit self, take conflict: Conflict, avoided: Set<Serial>) -> Conflict {
  while @follow(conflict.noticed_at, avoided).conflict is some(nearer)
      and nearer.plugs.size < conflict.plugs.size {
    conflict = nearer
  }

  conflict
}

fn Search.follow(edit self, start: Serial, avoided: Set<Serial>) -> Trace {
  trace = tracing.follow(@cabling, start, avoided)
  @spend(trace.poses.size)
  trace
}

fn Search.spend(edit self, effort: Int) {
  @effort_left -= effort
  if @effort_left < 0 { fail GaveUp {} }
}
