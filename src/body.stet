// What each build of body can do: the positions it can hold, its moves, and what they cost.
import ./wall { Grip, Hold, Spot, bolt_spacing_cm, left_start_chip, right_start_chip, start_hold }

// The lengths are in centimeters:
// - span: the most from hand to hand
// - reach: the most from either foot to either hand
// - stride: the most from foot to foot
// - tuck: the least that each foot stays below each hand
// - swing: the most that either hand travels in a swing
//
// test/balance.stet checks that each build wins from 40% to 60% of its walls, if both climbers take
// any win and otherwise choose at random.
pub table Build | span: u8 | reach: u8 | stride: u8 | tuck: u8 | swing: u8 | stamina: u8 {
  tall          | 200      | 230       | 150        | 100      | 100       | 10
  springy       | 175      | 200       | 135        | 75       | 150       | 10
  strong        | 160      | 190       | 125        | 75       | 125       | 10
  bendy         | 160      | 190       | 175        | 50       | 100       | 9
}

pub type Stamina = Int where 1 <= it <= 20, "has to be from 1 to 20"

// A body, and the stamina that it starts every climb with.
pub data Climber { build: Build, stamina: Stamina }

// A climber with their build's usual stamina.
pub fn Climber.new(build: Build) -> Climber { Climber { build, stamina: build.stamina } }

// The stamina that it takes to put a hand on a hold.
pub table grip_effort(build: Build, grip: Grip) -> u8 {
  _        | :jug    => 1
  :tall    | :sloper => 2
  :tall    | :crimp  => 3
  :springy | :sloper => 2
  :springy | :crimp  => 3
  :strong  | :sloper => 2
  :strong  | :crimp  => 1
  :bendy   | :sloper => 1
  :bendy   | :crimp  => 4
}

// The stamina that a swing takes, on top of the grip that it catches.
pub table swing_effort(build: Build) -> u8 {
  :tall    => 4
  :springy => 2
  :strong  => 4
  :bendy   => 5
}

// The extra stamina that it takes to move a hand while one foot is off the wall.
pub const one_foot_effort = 1

// The left hand may be this many columns to the right of the right hand. Feet never cross.
const max_crossed_columns = 1

pub type Side = left | right

pub fn Side.other(self) -> Side {
  if self is :left { :right } else { :left }
}

// A foot that's none hangs free.
pub data Pose { left_hand: Spot, right_hand: Spot, left_foot: Spot?, right_foot: Spot? }

pub const start_pose = Pose {
  left_hand: start_hold.spot,
  right_hand: start_hold.spot,
  left_foot: left_start_chip,
  right_foot: right_start_chip,
}

pub type Move =
  | hand(Side, Hold)
  | foot(Side, Spot?)
  | swing(Hold)  // Both hands fly to the hold, and both feet come off.

pub fn Pose.after(self, move: Move) -> Pose {
  match move {
    :hand(:left, hold) => Pose { ..self, left_hand: hold.spot }
    :hand(:right, hold) => Pose { ..self, right_hand: hold.spot }
    :foot(:left, spot) => Pose { ..self, left_foot: spot }
    :foot(:right, spot) => Pose { ..self, right_foot: spot }
    :swing(hold) => Pose {
      left_hand: hold.spot,
      right_hand: hold.spot,
      left_foot: none,
      right_foot: none,
    }
  }
}

pub fn Pose.hand(self, side: Side) -> Spot {
  if side is :left { @left_hand } else { @right_hand }
}

pub fn Pose.foot(self, side: Side) -> Spot? {
  if side is :left { @left_foot } else { @right_foot }
}

pub fn Pose.has_hand_on(self, spot: Spot) -> Bool { @left_hand == spot or @right_hand == spot }

pub fn Pose.has_a_foot_on(self) -> Bool { @left_foot is not none or @right_foot is not none }

pub fn Pose.has_tangled_hands(self) -> Bool {
  @left_hand.column - @right_hand.column > max_crossed_columns
}

fn Pose.has_both_feet_on(self) -> Bool { @left_foot is not none and @right_foot is not none }

fn Build.can_stand(self, foot: Spot?, hand: Spot) -> Bool {
  spot = foot else return true
  spot.is_within(@reach, hand) and (hand.row - spot.row) * bolt_spacing_cm >= @tuck
}

fn Build.can_straddle(self, left_foot: Spot?, right_foot: Spot?) -> Bool {
  left = left_foot else return true
  right = right_foot else return true
  left.column <= right.column and left.is_within(@stride, right)
}

fn Build.can_hold(self, pose: Pose) -> Bool {
  pose.left_hand.is_within(@span, pose.right_hand)
    and not pose.has_tangled_hands()
    and @can_stand(pose.left_foot, pose.left_hand)
    and @can_stand(pose.left_foot, pose.right_hand)
    and @can_stand(pose.right_foot, pose.left_hand)
    and @can_stand(pose.right_foot, pose.right_hand)
    and @can_straddle(pose.left_foot, pose.right_foot)
}

// Says whether the move is within this build's reach, whatever stamina is left.
pub fn Build.can_make(self, pose: Pose, move: Move) -> Bool {
  can_begin = match move {
    :hand(_, _) => pose.has_a_foot_on()
    :foot(_, _) => true
    :swing(hold) => hold.grip.can_be_caught
      and pose.left_hand.is_within(@swing, hold.spot)
      and pose.right_hand.is_within(@swing, hold.spot)
  }

  can_begin and @can_hold(pose.after(move))
}

// The stamina that the move takes.
pub fn Build.effort(self, pose: Pose, move: Move) -> Size {
  match move {
    :hand(_, hold) if pose.has_both_feet_on() => grip_effort(self, hold.grip)
    :hand(_, hold) => Int(grip_effort(self, hold.grip)) + one_foot_effort
    :foot(_, _) => 0
    :swing(hold) => Int(grip_effort(self, hold.grip)) + swing_effort(self)
  }
}
