// A slow, plain model of climbing. It's written from README.md's rules, and shares only the builds'
// numbers with the code that applies them.
import ./body { Build, grip_effort, swing_effort }
import ./fixtures { at }
import ./route { Route }
import ./wall { Hold, Spot }

// A body is its left hand, right hand, left foot and right foot.
pub type Limbs = List<Spot?>

pub const start: Limbs = [some(at("f6")), some(at("f6")), some(at("e1")), some(at("g1"))]

fn cm_between(a: Spot, b: Spot) -> F64 {
  25.0 * F64((a.column - b.column).pow(2) + (a.row - b.row).pow(2)).sqrt()
}

// The model can ignore one of a build's lengths, to show what it decides.
pub type Length = span | reach | stride | tuck | swing

fn is_possible(build: Build, limbs: Limbs, ignored: Length?) -> Bool {
  for i in 0..4 {
    for j in i + 1..4 {
      a = limbs[i] else continue
      b = limbs[j] else continue
      cm = cm_between(a, b)
      fits = match (i, j) {
        (0, 1) => (cm <= F64(build.span) or ignored == :span) and a.column <= b.column + 1
        (2, 3) => (cm <= F64(build.stride) or ignored == :stride) and a.column <= b.column
        else => (cm <= F64(build.reach) or ignored == :reach)
          and (25 * (a.row - b.row) >= build.tuck or ignored == :tuck)
      }

      if not fits { return false }
    }
  }

  true
}

// Lists the positions that are one move away, with the stamina that each takes.
pub fn next_positions(
  build: Build,
  route: Route,
  limbs: Limbs,
  ignored: Length? = none,
) -> List<(Limbs, Int)> {
  var next = List<(Limbs, Int)>()
  feet_on = limbs[2..].count(foot => foot is not none)
  for hold in route.holds {
    grip = Int(grip_effort(build, hold.grip))
    spot = some(hold.spot)
    if feet_on > 0 {
      next.push(([spot, limbs[1], limbs[2], limbs[3]], grip + 2 - feet_on))
      next.push(([limbs[0], spot, limbs[2], limbs[3]], grip + 2 - feet_on))
    }

    is_near =
      limbs[..2].all(hand => hand is some(from) and cm_between(from, hold.spot) <= F64(build.swing))
    if (is_near or ignored == :swing) and hold.grip != :crimp {
      next.push(([spot, spot, none, none], grip + swing_effort(build)))
    }
  }

  var places = (route.chips + route.holds.map(hold => hold.spot)).map(spot => some(spot))
  places.push(none)
  for place in places {
    next.push(([limbs[0], limbs[1], place, limbs[3]], 0))
    next.push(([limbs[0], limbs[1], limbs[2], place], 0))
  }

  next.filter(((after, _)) => is_possible(build, after, ignored))
}

// The least effort that gets to each position, and then the fewest moves. It lowers them until
// nothing changes.
pub fn easiest_ways(build: Build, route: Route, ignored: Length? = none) -> Map<Limbs, (Int, Int)> {
  var least = Map<Limbs, (Int, Int)>(), changed = Deque<Limbs>()
  least[start] = (0, 0)
  changed.push_back(start)
  while changed.pop_front() is some(limbs) {
    (spent, move_count) = least.get(limbs) else panic("it was recorded when it was queued")
    for (after, effort) in next_positions(build, route, limbs, ignored) {
      way = (spent + effort, move_count + 1)
      if least.get(after) is some(known) and known <= way { continue }
      least[after] = way
      changed.push_back(after)
    }
  }

  least
}

pub fn is_finish(route: Route, limbs: Limbs) -> Bool { limbs[..2].has(route.target().spot) }

pub fn easiest_finish(route: Route, ways: Map<Limbs, (Int, Int)>) -> (Int, Int)? {
  ways.filter_map((limbs, way) => if is_finish(route, limbs) { way } else { none }).min()
}

// A distance as it's printed, which is rounded up.
pub fn whole_cm(a: Spot, b: Spot) -> Int {
  cm_between(a, b).ceil().to_int() else panic("a wall is a few meters high")
}

// How many centimeters a stretch and a swing to the hold are short by. One that can't be tried is
// worse than any that can.
pub fn shortfalls(build: Build, limbs: Limbs, target: Hold) -> (Int, Int) {
  (
    stretch_shortfall(build, limbs, target) else Int.max_value(),
    swing_shortfall(build, limbs, target) else Int.max_value(),
  )
}

pub fn stretch_shortfall(build: Build, limbs: Limbs, target: Hold) -> Int? {
  [some(left), some(right), _, _] = limbs else panic("hands don't hang")
  spot = target.spot
  var by_hand = List<Int>()
  if limbs[2..].filter_map(foot => whole_cm(try foot, spot) - build.reach).max() is some(by_feet) {
    if spot.column <= right.column + 1 {
      by_hand.push(max(by_feet, whole_cm(right, spot) - build.span))
    }

    if left.column <= spot.column + 1 {
      by_hand.push(max(by_feet, whole_cm(left, spot) - build.span))
    }
  }

  by_hand.min()
}

fn swing_shortfall(build: Build, limbs: Limbs, target: Hold) -> Int? {
  if target.grip == :crimp { return none }
  limbs[..2].filter_map(hand => whole_cm(try hand, target.spot) - build.swing).max()
}
