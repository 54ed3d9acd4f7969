// The rules of climbing as README.md words them, for claims to use. They're kept apart from the
// code that applies them, so that one slip can't change both.
import ./body { Build, Climber, Move, Pose, grip_effort, start_pose, swing_effort }
import ./route { Route }
import ./wall { Spot, Wall, is_d7_to_h7 }

// A build's row of README.md's table.
spec fn numbers(build: Build) -> [u8] {
  [
    build.span,
    build.reach,
    build.stride,
    build.tuck,
    build.swing,
    build.stamina,
    grip_effort(build, :jug),
    grip_effort(build, :sloper),
    grip_effort(build, :crimp),
    swing_effort(build),
  ]
}

// The rules below read the builds' numbers and the start from the code, so they're pinned here.
claim numbers(:tall) == [200, 230, 150, 100, 100, 10, 1, 2, 3, 4]
claim numbers(:springy) == [175, 200, 135, 75, 150, 10, 1, 2, 3, 2]
claim numbers(:strong) == [160, 190, 125, 75, 125, 10, 1, 2, 1, 4]
claim numbers(:bendy) == [160, 190, 175, 50, 100, 9, 1, 1, 4, 5]

// Both hands start on f6, and the feet on e1 and g1.
claim start_pose == Pose {
  left_hand: Spot { column: 5, row: 6 },
  right_hand: Spot { column: 5, row: 6 },
  left_foot: Spot { column: 4, row: 1 },
  right_foot: Spot { column: 6, row: 1 },
}

spec fn is_near(a: Spot, b: Spot, limit_cm: Int) -> Bool {
  across = 25 * (a.column - b.column)
  up = 25 * (a.row - b.row)
  across * across + up * up <= limit_cm * limit_cm
}

// A new hold is higher than the last, and within 125 cm of it.
pub spec fn may_follow(last: Spot, next: Spot) -> Bool {
  next.row > last.row and is_near(next, last, 125)
}

spec fn foot_fits(build: Build, pose: Pose, foot: Spot?) -> Bool {
  spot = foot else return true
  is_near(spot, pose.left_hand, build.reach)
    and is_near(spot, pose.right_hand, build.reach)
    and 25 * spot.row + build.tuck <= 25 * min(pose.left_hand.row, pose.right_hand.row)
}

// The body is neither stretched, folded nor crossed further than it goes.
pub spec fn fits(build: Build, pose: Pose) -> Bool {
  is_near(pose.left_hand, pose.right_hand, build.span)
    and pose.left_hand.column <= pose.right_hand.column + 1
    and foot_fits(build, pose, pose.left_foot)
    and foot_fits(build, pose, pose.right_foot)
    and if pose.left_foot is some(left) and pose.right_foot is some(right) {
      is_near(left, right, build.stride) and left.column <= right.column
    }
}

spec fn one_if(condition: Bool) -> Int {
  if condition { 1 } else { 0 }
}

pub spec fn limbs_moved(before: Pose, after: Pose) -> Int {
  one_if(before.left_hand != after.left_hand)
    + one_if(before.right_hand != after.right_hand)
    + one_if(before.left_foot != after.left_foot)
    + one_if(before.right_foot != after.right_foot)
}

spec fn feet_on(pose: Pose) -> Int {
  one_if(pose.left_foot is not none) + one_if(pose.right_foot is not none)
}

// The move moves just the limbs that it names, to something that's on, and the build can start it.
pub spec fn is_move(build: Build, route: Route, before: Pose, move: Move, after: Pose) -> Bool {
  match move {
    :hand(side, hold) => route.holds.has(hold)
      and feet_on(before) >= 1
      and after.left_hand == (if side is :left { hold.spot } else { before.left_hand })
      and after.right_hand == (if side is :right { hold.spot } else { before.right_hand })
      and after.left_foot == before.left_foot
      and after.right_foot == before.right_foot
    :foot(side, place) => after.left_hand == before.left_hand
      and after.right_hand == before.right_hand
      and after.left_foot == (if side is :left { place } else { before.left_foot })
      and after.right_foot == (if side is :right { place } else { before.right_foot })
      and if place is some(spot) {
        route.chips.has(spot) or any hold in route.holds { hold.spot == spot }
      }
    :swing(hold) => route.holds.has(hold)
      and hold.grip is not :crimp
      and is_near(before.left_hand, hold.spot, build.swing)
      and is_near(before.right_hand, hold.spot, build.swing)
      and after.left_hand == hold.spot
      and after.right_hand == hold.spot
      and feet_on(after) == 0
  }
}

pub spec fn price(build: Build, before: Pose, move: Move) -> Int {
  opaque

  claim result >= 0

  match move {
    :hand(_, hold) => grip_effort(build, hold.grip) + one_if(feet_on(before) < 2)
    :foot(_, _) => 0
    :swing(hold) => grip_effort(build, hold.grip) + swing_effort(build)
  }
}

// A move has only one pose that it can end in, so what follows may use the code's.
claim every build: Build, route: Route, before: Pose, move: Move, after: Pose {
  if is_move(build, route, before, move, after) { after == before.after(move) }
}

// Where these moves from the start leave a climber.
pub spec fn end_of(moves: [Move]) -> Pose {
  last = moves.last() else return start_pose
  end_of(moves[..moves.size - 1]).after(last)
}

pub spec fn total_price(build: Build, moves: [Move]) -> Int {
  claim result >= 0

  last = moves.last() else return 0
  earlier = moves[..moves.size - 1]
  total_price(build, earlier) + price(build, end_of(earlier), last)
}

pub spec fn is_allowed(build: Build, route: Route, before: Pose, move: Move) -> Bool {
  opaque
  is_move(build, route, before, move, before.after(move)) and fits(build, before.after(move))
}

// The build could make these moves from the start, given enough stamina.
pub spec fn is_sequence(build: Build, route: Route, moves: [Move]) -> Bool {
  last = moves.last() else return true
  earlier = moves[..moves.size - 1]
  is_sequence(build, route, earlier) and is_allowed(build, route, end_of(earlier), last)
}

pub spec fn is_finish(route: Route, pose: Pose) -> Bool {
  newest = route.holds[route.holds.size - 1].spot
  pose.left_hand == newest or pose.right_hand == newest
}

// The moves would take the build to the route's newest hold, given enough stamina.
pub spec fn is_way_up(build: Build, route: Route, moves: [Move]) -> Bool {
  is_sequence(build, route, moves) and is_finish(route, end_of(moves))
}

// There's a way up that the climber has the stamina for.
pub spec fn can_climb(climber: Climber, route: Route) -> Bool {
  opaque
  any way: List<Move> {
    is_way_up(climber.build, route, way) and total_price(climber.build, way) <= climber.stamina
  }
}

// The wall has a hold there that may come next on the route, and the climber has a way up to it.
pub spec fn can_add(wall: Wall, climber: Climber, route: Route, spot: Spot) -> Bool {
  hold = wall.holds.first_where(candidate => candidate.spot == spot) else return false
  may_follow(route.holds[route.holds.size - 1].spot, spot)
    and can_climb(climber, Route { holds: route.holds + [hold], chips: wall.chips })
}

// The setter can add the hold, and it tops out, stumps the other climber or leaves them no hold to
// set.
pub spec fn is_winning_hold(
  wall: Wall,
  setter: Climber,
  other: Climber,
  route: Route,
  spot: Spot,
) -> Bool {
  hold = wall.holds.first_where(candidate => candidate.spot == spot) else return false
  longer = Route { holds: route.holds + [hold], chips: wall.chips }
  can_add(wall, setter, route, spot)
    and (spot.row == 20
      or not can_climb(other, longer)
      or every next: Spot { not can_add(wall, other, longer, next) })
}

// These are the first moves of a way up that takes this much stamina in all.
pub spec fn begins_a_way_up(build: Build, route: Route, moves: [Move], total: Int) -> Bool {
  opaque
  any way: List<Move> {
    is_way_up(build, route, way) and total_price(build, way) == total and moves.is_prefix_of(way)
  }
}

// It takes one move of the nearer hand.
pub proof fn anyone_climbs_an_easy_opener(climber: Climber, route: Route) {
  spec opener = route.holds[route.holds.size - 1]

  require is_d7_to_h7(opener.spot)
  require grip_effort(climber.build, opener.grip) <= climber.stamina

  claim can_climb(climber, route)

  spec move = Move.hand(if opener.spot.column < 5 { :left } else { :right }, opener)
  spec way: List<Move> = [move]
  prove is_way_up(climber.build, route, way) and total_price(climber.build, way) <= climber.stamina
}
