// The two sides of a duel, and the body that each climbs in.
import ./body { Build, Climber, Stamina }

pub type Player = human | computer

pub fn Player.other(self) -> Player {
  if self is :human { :computer } else { :human }
}

// The computer has its build's stamina, unless the player chose another for it.
pub data Matchup { human: Build, computer: Build, rival_stamina: Stamina? = none }

pub fn Matchup.climber(self, player: Player) -> Climber {
  // The claims about a round use this function to say whose body a climb is in.
  claim if player == :human { result.build == @human and result.stamina == @human.stamina }
  claim if player == :computer {
    result.build == @computer and result.stamina == (@rival_stamina else @computer.stamina)
  }

  if player is :human { return Climber(@human) }
  stamina = @rival_stamina else return Climber(@computer)
  Climber { build: @computer, stamina }
}
