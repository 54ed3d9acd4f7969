// Why the search misses no way up, and why each way that it finds is a real one.
part of search

spec fn is_no_worse(rank: (Int, Int), effort: Int, move_count: Int) -> Bool {
  rank.0 < effort or (rank.0 == effort and rank.1 <= move_count)
}

spec fn is_no_harder(visit: Visit?, effort: Int, move_count: Int) -> Bool {
  visit is some(made) and is_no_worse(made.rank(), effort, move_count)
}

spec fn Frontier.has_reached(self, pose: Pose, effort: Int, move_count: Int) -> Bool {
  @best.get(pose) is some(rank) and is_no_worse(rank, effort, move_count)
}

spec fn Frontier.is_best_visit(self, visit: Visit?, pose: Pose) -> Bool {
  visit is some(made) and made.pose == pose and @best.get(pose) == made.rank()
}

// The pose has been reached, and its best visit is no longer waiting.
spec fn Frontier.is_taken(self, pose: Pose) -> Bool {
  @best.has(pose) and not any visit in @waiting.items() { @is_best_visit(visit, pose) }
}

spec fn Frontier.has_tried(
  self,
  build: Build,
  route: Route,
  pose: Pose,
  rank: (Int, Int),
  move: Move,
) -> Bool {
  if is_allowed(build, route, pose, move) {
    @has_reached(pose.after(move), rank.0 + price(build, pose, move), rank.1 + 1)
  }
}

// Apart from the current visit, no pose that was taken is a finish, and every move from one has
// been tried.
spec fn Frontier.is_explored_except(self, current: Visit?, build: Build, route: Route) -> Bool {
  every pose: Pose {
    if @best.get(pose) is some(rank) and @is_taken(pose) and not @is_best_visit(current, pose) {
      not is_finish(route, pose) and every move: Move { @has_tried(build, route, pose, rank, move) }
    }
  }
}

// This holds just after the easiest visit is taken, or none is left to take.
spec fn Frontier.is_explored_up_to(self, easiest: Visit?, build: Build, route: Route) -> Bool {
  @has_reached(start_pose, 0, 0)
    and @is_explored_except(easiest, build, route)
    and every queued in @waiting.items() { is_no_harder(easiest, queued.effort, queued.move_count) }
}

// A sequence either stays among the explored poses, or leaves them by a visit that's no easier than
// the easiest.
proof fn nothing_is_missed(
  build: Build,
  route: Route,
  frontier: Frontier,
  easiest: Visit?,
  moves: [Move],
) {
  require frontier.is_explored_up_to(easiest, build, route)
  claim if is_sequence(build, route, moves) {
    is_no_harder(easiest, total_price(build, moves), moves.size)
      or (frontier.has_reached(end_of(moves), total_price(build, moves), moves.size)
        and not is_finish(route, end_of(moves)))
  }

  if moves.size > 0 {
    nothing_is_missed(build, route, frontier, easiest, moves[..moves.size - 1])
  }
}

proof fn no_way_is_easier(build: Build, route: Route, frontier: Frontier, easiest: Visit?) {
  require frontier.is_explored_up_to(easiest, build, route)
  claim every way: List<Move> {
    if is_way_up(build, route, way) { is_no_harder(easiest, total_price(build, way), way.size) }
  } by {
    nothing_is_missed(build, route, frontier, easiest, way)
  }
}

proof fn body_keeps_the_rules(build: Build, route: Route, pose: Pose, move: Move) {
  claim is_allowed(build, route, pose, move) == (route.allows(move) and build.can_make(pose, move))
  claim price(build, pose, move) == build.effort(pose, move)
}

// Following the visit's link leads to one with fewer moves, so the links never go round in a
// circle.
spec fn counts_down(visits: [Visit], visit: Visit) -> Bool {
  link = visit.link else return true
  visits.get(link.previous) is some(previous) and 0 <= previous.move_count < visit.move_count
}

// The visit is the start, or is one allowed move on from the visit that it links to.
spec fn is_linked(build: Build, route: Route, visits: [Visit], visit: Visit) -> Bool {
  link = visit.link else return visit.pose == start_pose and visit.rank() == (0, 0)
  visits.get(link.previous) is some(previous)
    and is_allowed(build, route, previous.pose, link.move)
    and visit.pose == previous.pose.after(link.move)
    and visit.effort == previous.effort + price(build, previous.pose, link.move)
    and visit.move_count == previous.move_count + 1
    and previous.move_count >= 0
}

spec fn are_linked(build: Build, route: Route, visits: [Visit], ends: [Visit]) -> Bool {
  every end in ends { is_linked(build, route, visits, end) }
}

proof fn links_are_kept(build: Build, route: Route, visits: [Visit], added: Visit) {
  claim every end: Visit {
    if is_linked(build, route, visits, end) { is_linked(build, route, visits + [added], end) }
  }
}

// The moves that the links give, from the start to this visit.
spec fn trail(visits: [Visit], visit: Visit) -> [Move] {
  decreases max(visit.move_count, 0)

  link = visit.link else return []
  if not counts_down(visits, visit) { return [] }
  trail(visits, visits[link.previous]) + [link.move]
}

proof fn trail_is_a_sequence(build: Build, route: Route, visits: [Visit], end: Visit) {
  require are_linked(build, route, visits, visits)
  require is_linked(build, route, visits, end)

  spec moves = trail(visits, end)
  claim is_sequence(build, route, moves) and end_of(moves) == end.pose
  claim total_price(build, moves) == end.effort and moves.size == end.move_count

  decreases max(end.move_count, 0)

  if end.link is some(link) {
    trail_is_a_sequence(build, route, visits, visits[link.previous])
  }
}

proof fn prefix_is_a_sequence(build: Build, route: Route, moves: [Move], count: Int) {
  require is_sequence(build, route, moves) and 0 <= count <= moves.size
  claim is_sequence(build, route, moves[..count])
  claim total_price(build, moves[..count]) <= total_price(build, moves)

  if count < moves.size {
    prefix_is_a_sequence(build, route, moves[..moves.size - 1], count)
  }
}
