// A sequence of moves from the start. Only this module can make one, and it can't break the rules.
import ./body { Climber, Move, Pose, start_pose }
import ./route { Route }
import ./rulebook { fits, is_move, limbs_moved, price }

// A move, with the pose and the stamina that it leaves the climber in.
pub data Step { move: Move, pose: Pose, stamina: Int }

pub type Climb {
  pub readonly climber: Climber,
  pub readonly route: Route,
  pub readonly steps: List<Step>,
}
  // No position is beyond the climber's reach, and their stamina never runs out.
  claim every step in @steps { fits(@climber.build, step.pose) and step.stamina >= 0 }
  // One limb moves at a time, except in a swing.
  claim every i, step in @steps {
    step.move is :swing(_) or limbs_moved(pose_before(@steps, i), step.pose) <= 1
  }
  // Each move follows from the one before, on this route, and is paid for in full.
  claim every i, step in @steps {
    is_move(@climber.build, @route, pose_before(@steps, i), step.move, step.pose)
      and step.stamina
        == stamina_before(@climber, @steps, i)
          - price(@climber.build, pose_before(@steps, i), step.move)
  }

spec fn pose_before(steps: [Step], i: Int) -> Pose {
  if steps.get(i - 1) is some(step) { step.pose } else { start_pose }
}

spec fn stamina_before(climber: Climber, steps: [Step], i: Int) -> Int {
  if steps.get(i - 1) is some(step) { step.stamina } else { climber.stamina }
}

pub fn Climb.new(climber: Climber, route: Route) -> Climb { Climb { climber, route, steps: [] } }

pub fn Climb.pose(self) -> Pose {
  if @steps.last() is some(step) { step.pose } else { start_pose }
}

pub fn Climb.stamina(self) -> Int {
  if @steps.last() is some(step) { step.stamina } else { @climber.stamina }
}

// Says whether it ends with a hand on the route's newest hold.
pub fn Climb.is_finished(self) -> Bool {
  spec end = pose_before(@steps, @steps.size)
  spec newest = @route.holds[@route.holds.size - 1].spot
  claim result == (end.left_hand == newest or end.right_hand == newest)

  @pose().has_hand_on(@route.target().spot)
}

// Adds the move, or returns false if the climber can't make it.
pub fn Climb.make(edit self, move: Move) -> Bool {
  claim @climber == old @climber and @route == old @route
  claim result or @steps == old @steps
  claim if result {
    @steps.last() is some(step) and step.move == move and @steps == old @steps + [step]
  }

  // No move that the rules allow is refused.
  claim result
    == (is_move(@climber.build, @route, (old self).pose(), move, (old self).pose().after(move))
      and fits(@climber.build, (old self).pose().after(move))
      and price(@climber.build, (old self).pose(), move) <= (old self).stamina())

  pose = @pose()
  stamina = @stamina() - @climber.build.effort(pose, move)
  if not (@route.allows(move) and @climber.build.can_make(pose, move) and stamina >= 0) {
    return false
  }

  @steps.push(Step { move, pose: pose.after(move), stamina })
  true
}
