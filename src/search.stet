// Searches hand and foot positions for the least tiring way to a route's newest hold.
part proofs/search

import ./body { Build, Climber, Move, Pose, Side, start_pose }
import ./climb { Climb }
import ./gap
import ./route { Route }
import ./rulebook {
  begins_a_way_up, can_climb, end_of, is_allowed, is_finish, is_sequence, is_way_up, price,
  total_price,
}

pub type Attempt =
  | finished(Climb)
  // Even the easiest way takes too much stamina. The climb is that way, up to the move that fails.
  | too_tired(climb: Climb, next: Move, needed: Int)
  // There's no way at any cost. The climb goes as close as the climber's stamina allows.
  | out_of_reach(Climb)

// However it ends, its moves are this climber's, on this route.
pub spec fn Attempt.is_by(self, climber: Climber, route: Route) -> Bool {
  match self {
    :finished(climb) | :too_tired(climb, _, _) | :out_of_reach(climb) =>
      climb.climber == climber and climb.route == route
  }
}

// No way up, of any length, would have done better.
pub spec fn Attempt.is_best(self, climber: Climber, route: Route) -> Bool {
  build = climber.build
  every way: List<Move> {
    if is_way_up(build, route, way) {
      match self {
        :finished(climb) => climb.stamina() > climber.stamina - total_price(build, way)
          or (climb.stamina() == climber.stamina - total_price(build, way)
            and climb.steps.size <= way.size)
        :too_tired(_, _, needed) => climber.stamina < needed <= total_price(build, way)
        :out_of_reach(_) => false
      }
    }
  }
}

// A way of getting to a pose: its total effort, and the last of its moves.
data Visit { pose: Pose, effort: Int, move_count: Int, link: Link? }
data Link { previous: Size, move: Move }

// The easiest way to each pose that was found. The last one is the finish, if there is one.
data Exploration { visits: List<Visit>, is_finished: Bool }

pub fn attempt(climber: Climber, route: Route) -> Attempt {
  claim result.is_by(climber, route)
  claim if result is :finished(climb) { climb.is_finished() }

  // Nobody is called stuck when there's a way up.
  claim (result is :finished(_)) == can_climb(climber, route)
  claim result.is_best(climber, route)

  // A climber who's too tired stops on a real way up, at the first move that they can't pay for.
  claim if result is :too_tired(climb, next, needed) {
    price(climber.build, climb.pose(), next) > climb.stamina()
      and begins_a_way_up(climber.build, route, climb.steps.map(step => step.move) + [next], needed)
  }

  build = climber.build
  found = explore(build, route)
  end = if found.is_finished {
    found.visits[found.visits.size - 1]
  } else {
    found.closest(climber, route)
  }

  moves = found.moves_to(end)
  proof trail_is_a_sequence(build, route, found.visits, end)

  var climb = Climb(climber, route)
  for index, move in moves {
    invariant climb.steps.map(step => step.move) == moves[..index]
    invariant climb.pose() == end_of(moves[..index])
    invariant climb.stamina() == climber.stamina - total_price(build, moves[..index])

    proof prefix_is_a_sequence(build, route, moves, index + 1)
    prove is_allowed(build, route, climb.pose(), move)
    prove total_price(build, moves[..index]) + price(build, climb.pose(), move) <= end.effort
    if climb.make(move) { continue }

    prove end.effort > climber.stamina  // So the panic below is never reached.
    if end.effort <= climber.stamina { panic("the search made a move that the rules refuse") }
    return :too_tired(climb, move, end.effort)
  }

  if climb.is_finished() { :finished(climb) } else { :out_of_reach(climb) }
}

// This is Dijkstra's search. It ignores the limit on stamina, so that a climber who's too tired can
// be told from one who can't reach.
fn explore(build: Build, route: Route) -> Exploration {
  claim are_linked(build, route, result.visits, result.visits)
  claim if result.is_finished {
    result.visits.last() is some(end) and is_finish(route, end.pose)
  }

  claim every way: List<Move> {
    if is_way_up(build, route, way) {
      result.is_finished and is_no_harder(result.visits.last(), total_price(build, way), way.size)
    }
  }

  moves = every_move(route)
  target = route.target().spot
  var visits = List<Visit>(), frontier = Frontier {}
  frontier.offer(Visit { pose: start_pose, effort: 0, move_count: 0, link: none })

  while frontier.take_easiest() is some(visit) {
    // Each visit is a real way to its pose, and no move from a visited pose is left untried.
    invariant are_linked(build, route, visits, visits)
    invariant are_linked(build, route, visits, frontier.waiting.items())
    invariant frontier.has_reached(start_pose, 0, 0)
    invariant frontier.is_explored_except(none, build, route)

    proof links_are_kept(build, route, visits, visit)
    visits.push(visit)
    if visit.pose.has_hand_on(target) {
      proof no_way_is_easier(build, route, frontier, visit)
      return Exploration { visits, is_finished: true }
    }

    for index, move in moves {
      invariant are_linked(build, route, visits, frontier.waiting.items())
      invariant frontier.is_explored_except(visit, build, route)
      invariant every tried in moves[..index] {
        frontier.has_tried(build, route, visit.pose, visit.rank(), tried)
      }

      proof body_keeps_the_rules(build, route, visit.pose, move)
      if not build.can_make(visit.pose, move) { continue }
      frontier.offer(Visit {
        pose: visit.pose.after(move),
        effort: visit.effort + build.effort(visit.pose, move),
        move_count: visit.move_count + 1,
        link: Link { previous: visits.size - 1, move },
      })
    }
  }

  proof no_way_is_easier(build, route, frontier, none)
  Exploration { visits, is_finished: false }
}

// The best rank so far of each pose that has been reached, and the visits that are still to make.
type Frontier { best: Map<Pose, (Int, Int)> = Map(), waiting: Heap<Visit> = Heap() }
  claim is_heap(@waiting.items(), is_easier)

// Queues the visit, unless a way to its pose that's at least as easy is known.
fn Frontier.offer(edit self, visit: Visit) {
  claim @has_reached(visit.pose, visit.effort, visit.move_count)
  claim every queued in @waiting.items() { queued == visit or (old @waiting).items().has(queued) }
  claim every pose: Pose {
    if (old @best).get(pose) is some(rank) { @has_reached(pose, rank.0, rank.1) }
  }

  claim every pose: Pose {
    if @is_taken(pose) {
      (old self).is_taken(pose) and @best.get(pose) == (old @best).get(pose)
    }
  }

  if @best.get(visit.pose) is some(rank) and rank <= visit.rank() { return }
  @best[visit.pose] = visit.rank()
  @waiting.push(visit, is_easier)
}

fn Frontier.take_easiest(edit self) -> Visit? {
  claim identical(@best, old @best)
  claim every queued in @waiting.items() { (old @waiting).items().has(queued) }
  claim if result is some(visit) { (old @waiting).items().has(visit) }
  claim every queued in @waiting.items() { is_no_harder(result, queued.effort, queued.move_count) }
  claim every pose: Pose {
    if @is_taken(pose) { (old self).is_taken(pose) or @is_best_visit(result, pose) }
  }

  while @waiting.pop(is_easier) is some(visit) {
    invariant every queued in (old @waiting).items() {
      @waiting.items().has(queued) or @best.get(queued.pose) != queued.rank()
    }

    // A visit is passed over if an easier way to its pose has turned up since it was queued.
    if @best.get(visit.pose) == visit.rank() { return visit }
  }

  none
}

// Of two ways that take the same effort, the shorter is easier to read.
fn Visit.rank(self) -> (Int, Int) { (@effort, @move_count) }

fn is_easier(a: Visit, b: Visit) -> Bool { a.rank() < b.rank() }

// Lists the moves that the route allows, whether or not anyone can make them.
fn every_move(route: Route) -> List<Move> {
  claim every move: Move {
    if route.allows(move) { result.has(move) }
  }

  claim every move in result { route.allows(move) }

  swings = route.holds.map(hold => Move.swing(hold))
  limb_moves(:left, route) + limb_moves(:right, route) + swings
}

fn limb_moves(side: Side, route: Route) -> List<Move> {
  claim every hold in route.holds {
    result.has(:hand(side, hold)) and result.has(:foot(side, hold.spot))
  }

  claim every chip in route.chips { result.has(:foot(side, chip)) }
  claim result.has(:foot(side, none))
  claim every move in result { route.allows(move) }

  var moves = List<Move>()
  for hold in route.holds {
    moves.extend([Move.hand(side, hold), Move.foot(side, hold.spot)])
  }

  for chip in route.chips { moves.push(:foot(side, chip)) }
  moves.push(:foot(side, none))
  moves
}

fn Exploration.closest(self, climber: Climber, route: Route) -> Visit {
  affordable = @visits.filter(visit => visit.effort <= climber.stamina)
  affordable.min_by(visit => gap.shortfalls_cm(climber.build, visit.pose, route.target()))
    else panic("the start takes no effort")
}

fn Exploration.moves_to(self, end: Visit) -> List<Move> {
  proved require every visit in @visits { counts_down(@visits, visit) }
  proved require counts_down(@visits, end)
  claim result == trail(@visits, end)

  var moves = List<Move>(), visit = end
  while visit.link is some(link) {
    invariant counts_down(@visits, visit)
    invariant trail(@visits, visit) + moves.reversed() == trail(@visits, end)

    moves.push(link.move)
    visit = @visits[link.previous]
  }

  moves.reversed()
}
