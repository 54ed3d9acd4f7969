// Puts an attempt into words: its moves, and where the climber got stuck.
import ./body { Move, Pose }
import ./climb { Climb }
import ./gap { Gap }
import ./search { Attempt }

// `who` is what a climber is called if they're too tired, such as "a tall climber".
pub fn tell(attempt: Attempt, who: Str) -> List<Text> {
  match attempt {
    :finished(climb) => sequence(climb) + ["  Got it, with {climb.stamina()} stamina to spare."]
    :too_tired(climb, next, needed) => sequence(climb) + why_too_tired(climb, next, needed, who)
    :out_of_reach(climb) => sequence(climb) + why_out_of_reach(climb)
  }
}

// Each line has the footwork for one hand move or swing, after the stamina that it leaves.
fn sequence(climb: Climb) -> List<Text> {
  var lines: List<Text> = [line(climb.climber.stamina, "start")], moves = List<Text>()
  for step in climb.steps {
    moves.push(describe(step.move))
    if step.move is :foot(_, _) { continue }
    lines.push(line(step.stamina, moves.join(", ")))
    moves.clear()
  }

  if not moves.is_empty() { lines.push(line(climb.stamina(), moves.join(", "))) }
  lines
}

fn line(stamina: Int, moves: Str) -> Text { "  [{"{stamina}".pad_start(2)}] {moves}" }

fn describe(move: Move) -> Text {
  match move {
    :hand(side, hold) => "{side.name} hand to {hold.name()}"
    :foot(side, some(spot)) => "{side.name} foot to {spot.name()}"
    :foot(side, none) => "{side.name} foot off"
    :swing(hold) => "SWING to {hold.name()}"
  }
}

fn stuck_at(pose: Pose) -> Text {
  if pose.left_hand == pose.right_hand {
    return "  Stuck with both hands on {pose.left_hand.name()}"
  }

  "  Stuck with hands on {pose.left_hand.name()} and {pose.right_hand.name()}"
}

fn why_too_tired(climb: Climb, next: Move, needed: Int, who: Str) -> List<Text> {
  effort = climb.climber.build.effort(climb.pose(), next)
  [
    "{stuck_at(climb.pose())}: too tired.",
    "  Next is {describe(next)}, which takes {effort} stamina, with {climb.stamina()} left.",
    "  The easiest way takes {needed} in all, and {who} has {climb.climber.stamina}.",
  ]
}

fn why_out_of_reach(climb: Climb) -> List<Text> {
  pose = climb.pose()
  target = climb.route.target()
  [
    "{stuck_at(pose)}: {target.spot.name()} is out of reach.",
    gap.stretch(climb.climber.build, pose, target).map(why_short)
      else "  There's no foot on to stretch from.",
    gap.swing(climb.climber.build, pose, target).map(why_short)
      else "  Nobody can catch a {target.grip.name} in a swing.",
  ]
}

fn why_short(gap: Gap) -> Text {
  match gap.limit {
    :span(hand) =>
      "  It's {gap.needed_cm} cm from the {hand.name} hand, with a span of {gap.limit_cm}."
    :reach(foot) =>
      "  It's {gap.needed_cm} cm from the {foot.name} foot, with a reach of {gap.limit_cm}."
    :swing => "  It's a swing of {gap.needed_cm} cm, with a limit of {gap.limit_cm}."
  }
}
