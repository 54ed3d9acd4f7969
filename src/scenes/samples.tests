// The duels and the printed text that the tests of several features share.
import ./terminal { Setup }

// This is README.md's sample, whose first wall is lost by g9 and e14.
pub const sample_duel = Setup { seed: 7, yours: :tall, rivals: :springy }

// These answers lose three walls of this duel in a row.
pub const lost_duel = Setup { seed: 9, yours: :tall, rivals: :springy, level: :hard }
pub const losing_answers: List<Text> = ["d10", "", "j9", "", "j9"]

// These win three walls of this one.
pub const won_duel = Setup {
  seed: 28,
  yours: :tall,
  rivals: :springy,
  level: :hard,
  rival_stamina: 4,
}

pub const winning_answers: List<Text> = ["f11", "", "d12", "", "a11"]

pub const hold_question = "Which hold do you set?\n"

pub fn question_after(rivals_hold: Str) -> Text { "Your rival set {rivals_hold}. {hold_question}" }

pub const would_win = "That would win the wall."
pub const would_not_win = "That wouldn't win at once."

pub fn ends_try(reply: Str, verdict: Str, tries_left: Int, question: Str = hold_question) -> Bool {
  reply.ends_with("\n{verdict}\nTries left on this wall: {tries_left}.\n{question}")
}

pub const lengths_note =
  "Lengths are in cm. The last four columns are what a move costs in stamina.\n"

pub const stride_note =
  "Both feet may share a chip or a hold, so stride never decides who gets up.\n"

// This is the review of README.md's sample.
pub const sample_review = """
  Wall 1, turn 1, from f6: you set g9.
    Wins: none
    Safe for now: g7, i7, g8, g9, i9, e10, h10
    Loses: e7 (to e12), c8 (to b12), j9 (to g13)
  Wall 1, turn 2, from g13: you set e14.
    Wins: g18
    Safe for now: none
    Loses: e14 (to i15), g15 (to e17), g16 (to g18), i16 (to g18), h17 (to g18)

  """

// This is the review of the lost duel's last wall.
pub const last_wall_review = """
  Wall 3, turn 1, from f6: you set j9.
    Wins: none
    Safe for now: c7, d7, e7, h8, i8, d9, f10, h10
    Loses: j9 (to i13)

  """
