import ./model

test "the shortfall is the plain model's, from any position" (
  build: Build,
  pose: Pose,
  target: Hold,
) {
  limbs: model.Limbs = [
    some(pose.left_hand),
    some(pose.right_hand),
    pose.left_foot,
    pose.right_foot,
  ]
  expect shortfall_cm(build, pose, target) == model.shortfall(build, limbs, target)
}
