// What setting a hold would lead to. The player's "try" and "review" both go by this.
import ./round { Round, Turn }
import ./wall { Spot }

pub data Preview { turn: Turn, next: Round, is_win: Bool }

// Sets the hold on a copy of the round.
pub fn Preview.new(round: Round, spot: Spot) -> Preview {
  claim succeeds == round.can_set(spot)
  claim if succeeds { result.is_win == round.is_won_by(spot) }

  var next = round
  turn = next.set(spot)
  is_win = turn.answer is not :finished(_) or not next.has_an_option()
  Preview { turn, next, is_win }
}
