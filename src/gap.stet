// Measures how far a climber is from a hold, to explain why they're stuck.
import ./body { Build, Pose, Side }
import ./wall { Hold, Spot }

// The limit of the body that a move to the hold would strain most.
pub type Limit = span(staying_hand: Side) | reach(foot: Side) | swing

pub data Gap { limit: Limit, needed_cm: Int, limit_cm: Int }

fn Gap.shortfall_cm(self) -> Int { @needed_cm - @limit_cm }

// The gap for whichever hand has less to overcome, or none if there's no foot to stand on.
pub fn stretch(build: Build, pose: Pose, target: Hold) -> Gap? {
  if not pose.has_a_foot_on() { return none }

  hands = Side.all.filter(side => not pose.after(:hand(side, target)).has_tangled_hands())
  hands
    .filter_map(side => stretch_with(side, build, pose, target.spot))
    .min_by(gap => gap.shortfall_cm())
}

fn stretch_with(hand: Side, build: Build, pose: Pose, target: Spot) -> Gap? {
  staying = hand.other()
  var gaps: List<Gap> = [
    Gap {
      limit: :span(staying),
      needed_cm: pose.hand(staying).cm_to(target),
      limit_cm: build.span,
    },
  ]

  for side in Side.all {
    foot = pose.foot(side) else continue
    gaps.push(Gap { limit: :reach(side), needed_cm: foot.cm_to(target), limit_cm: build.reach })
  }

  gaps.max_by(gap => gap.shortfall_cm())
}

// The gap for a swing, or none if the hold can't be caught.
pub fn swing(build: Build, pose: Pose, target: Hold) -> Gap? {
  if not target.grip.can_be_caught { return none }

  needed_cm = max(pose.left_hand.cm_to(target.spot), pose.right_hand.cm_to(target.spot))
  Gap { limit: :swing, needed_cm, limit_cm: build.swing }
}

// How far short the better of the two falls, and then the other, so that a closer pose sorts first.
// One that can't be tried counts as the furthest.
pub fn shortfalls_cm(build: Build, pose: Pose, target: Hold) -> (Int, Int) {
  by_stretch = stretch(build, pose, target)?.shortfall_cm() else Int.max_value()
  by_swing = swing(build, pose, target)?.shortfall_cm() else Int.max_value()
  (min(by_stretch, by_swing), max(by_stretch, by_swing))
}
