import ./fixtures { at, hold }

const hanging = Pose { ..start_pose, left_foot: none, right_foot: none }

test "every build can hold the start" { expect each(Build.all).can_hold(start_pose) }

test "a tall climber reaches further from the same feet" {
  move = Move.hand(:right, hold("f9", :jug))  // This is 202 cm from each foot.
  expect Build.tall.can_make(start_pose, move)
  expect not Build.springy.can_make(start_pose, move)
}

test "a span may be used to the last centimeter" {
  pose = Pose { left_hand: at("a6"), right_hand: at("a6"), left_foot: at("d2"), right_foot: none }
  expect Build.springy.can_make(pose, :hand(:right, hold("h6", :jug)))
  expect not Build.springy.can_make(pose, :hand(:right, hold("h7", :jug)))
}

test "a bendy climber steps higher and wider" {
  expect Build.bendy.can_make(start_pose, :foot(:left, at("e4")))
  expect not Build.springy.can_make(start_pose, :foot(:left, at("e4")))
  expect Build.bendy.can_make(start_pose, :foot(:left, at("a2")))
  expect not Build.tall.can_make(start_pose, :foot(:left, at("a2")))
}

test "hands cross by a column at most, and feet not at all" {
  expect Build.tall.can_make(start_pose, :hand(:left, hold("g7", :jug)))
  expect not Build.tall.can_make(start_pose, :hand(:left, hold("h7", :jug)))
  expect Build.tall.can_make(start_pose, :foot(:left, at("g1")))
  expect not Build.tall.can_make(start_pose, :foot(:left, at("h1")))
}

test "a climber who hangs can swing, but can't move one hand" {
  expect Build.strong.can_make(hanging, :swing(hold("f7", :jug)))
  expect not Build.strong.can_make(hanging, :hand(:left, hold("f7", :jug)))
}

test "a springy climber swings further, but nobody catches a crimp" {
  expect Build.springy.can_make(start_pose, :swing(hold("f12", :jug)))
  expect not Build.tall.can_make(start_pose, :swing(hold("f12", :jug)))
  expect not each(Build.all).can_make(start_pose, :swing(hold("f7", :crimp)))
}

test "feet are free, and a hand costs more with a foot off or in a swing" {
  jug = hold("f7", :jug)
  expect Build.springy.effort(start_pose, :foot(:left, none)) == 0
  expect Build.springy.effort(start_pose, :hand(:left, jug)) == 1
  expect Build.springy.effort(Pose { ..start_pose, left_foot: none }, :hand(:left, jug)) == 2
  expect Build.springy.effort(start_pose, :swing(jug)) == 3
}
