// Searches hand and foot positions for the least tiring way to a route's newest hold.
import ./body { Build, Move, Pose, Side, start_pose }
import ./climb { Climb }
import ./gap
import ./route { Route }

pub type Attempt =
  | finished(Climb)
  // Even the easiest way takes too much stamina. The climb is that way, up to the move that fails.
  | too_tired(climb: Climb, next: Move, needed: Int)
  // There's no way at any cost. The climb goes as close as the climber's stamina allows.
  | out_of_reach(Climb)

// However it ends, its moves are this build's, on this route.
pub spec fn Attempt.is_by(self, build: Build, route: Route) -> Bool {
  match self {
    :finished(climb) | :too_tired(climb, _, _) | :out_of_reach(climb) =>
      climb.build == build and climb.route == route
  }
}

// A way of getting to a pose: its total effort, and the last of its moves.
data Visit { pose: Pose, effort: Int, move_count: Int, link: Link? }
data Link { previous: Size, move: Move }

// The easiest way to each pose that was found. The last one is the finish, if there is one.
data Exploration { visits: List<Visit>, is_finished: Bool }

pub fn attempt(build: Build, route: Route) -> Attempt {
  claim result.is_by(build, route)
  claim if result is :finished(climb) { climb.is_finished() }

  found = explore(build, route)
  end = if found.is_finished {
    found.visits[found.visits.size - 1]
  } else {
    found.closest(build, route)
  }

  var climb = Climb(build, route)
  for move in found.moves_to(end) {
    if climb.make(move) { continue }
    if end.effort <= build.stamina { panic("the search made a move that the rules refuse") }
    return :too_tired(climb, move, end.effort)
  }

  if climb.is_finished() { :finished(climb) } else { :out_of_reach(climb) }
}

// This is Dijkstra's search. It ignores the limit on stamina, so that a climber who's too tired can
// be told from one who can't reach.
fn explore(build: Build, route: Route) -> Exploration {
  moves = every_move(route)
  target = route.target().spot
  var visits = List<Visit>(), best = Map<Pose, (Int, Int)>(), waiting = Heap<Visit>()
  start = Visit { pose: start_pose, effort: 0, move_count: 0, link: none }
  best[start.pose] = start.rank()
  waiting.push(start, is_easier)

  while waiting.pop(is_easier) is some(visit) {
    if best.get(visit.pose) != visit.rank() { continue }  // An easier way has turned up since.
    visits.push(visit)
    if visit.pose.has_hand_on(target) { return Exploration { visits, is_finished: true } }

    for move in moves {
      if not build.can_make(visit.pose, move) { continue }
      next = Visit {
        pose: visit.pose.after(move),
        effort: visit.effort + build.effort(visit.pose, move),
        move_count: visit.move_count + 1,
        link: Link { previous: visits.size - 1, move },
      }

      if best.get(next.pose) is some(rank) and rank <= next.rank() { continue }
      best[next.pose] = next.rank()
      waiting.push(next, is_easier)
    }
  }

  Exploration { visits, is_finished: false }
}

// Of two ways that take the same effort, the shorter is easier to read.
fn Visit.rank(self) -> (Int, Int) { (@effort, @move_count) }

fn is_easier(a: Visit, b: Visit) -> Bool { a.rank() < b.rank() }

// Lists the moves that the route allows, whether or not anyone can make them.
fn every_move(route: Route) -> List<Move> {
  var moves = List<Move>()
  for side in Side.all {
    for hold in route.holds {
      moves.extend([Move.hand(side, hold), Move.foot(side, hold.spot)])
    }

    for chip in route.chips { moves.push(:foot(side, chip)) }
    moves.push(:foot(side, none))
  }

  for hold in route.holds { moves.push(:swing(hold)) }
  moves
}

fn Exploration.closest(self, build: Build, route: Route) -> Visit {
  affordable = @visits.filter(visit => visit.effort <= build.stamina)
  affordable.min_by(
    visit => gap.shortfall_cm(build, visit.pose, route.target()) else Int.max_value()
  ) else panic("the start takes no effort")
}

fn Exploration.moves_to(self, end: Visit) -> List<Move> {
  var moves = List<Move>(), visit = end
  while visit.link is some(link) {
    moves.push(link.move)
    visit = @visits[link.previous]
  }

  moves.reversed()
}
