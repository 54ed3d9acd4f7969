import ./model

test "the shortfalls are the plain model's, from any position" (
  build: Build,
  pose: Pose,
  target: Hold,
) {
  limbs: model.Limbs = [
    some(pose.left_hand),
    some(pose.right_hand),
    pose.left_foot,
    pose.right_foot,
  ]
  (nearer, further) = shortfalls_cm(build, pose, target)
  (by_stretch, by_swing) = model.shortfalls(build, limbs, target)
  expect [nearer, further] == [by_stretch, by_swing].sorted()
}
