// Follows a duel from its answers and its printed text, and accounts for each line. It keeps its
// own turns, route and score, and uses none of the game's code for them.
import ./body { Climber }
import ./fixtures { at }
import ./model { whole_cm }
import ./replay
import ./route { Route }
import ./scenes/terminal { Setup }
import ./search { attempt }
import ./wall { Hold, Spot, Wall, generate }

type Referee {
  setup: Setup,
  answers: List<Text>,
  lines: List<Text>,
  next_line: Size = 0,
  next_answer: Size = 0,
  tried: List<Route> = [],
  your_turns: List<YourTurn> = [],
}

data YourTurn { route: Route, chosen: Hold }

// The answers are what the player typed from the first wall on.
pub fn check_duel(setup: Setup, answers: [Text], transcript: Str) {
  (_, some(played)) =
    transcript.cut_text("The first to 3 walls wins.\n") else panic("no duel began")
  var referee = Referee { setup, answers, lines: played.lines().map(line => "{line}") }
  var won = 0, lost = 0, do_you_start = true
  while won < 3 and lost < 3 {
    number = won + lost + 1
    if number > 1 {
      referee.wait_for_enter("Press Enter for wall {number}.", number - 1)
    }

    referee.check_lines(["", "======== Wall {number} ========"])

    wall = referee.wall(number)
    usual = generate(setup.seed, number)
    for hold in wall.holds.filter(hold => not usual.holds.has(hold)) {
      referee.check_lines([
        "{hold.spot.name()} has become a jug, so that this wall has a first hold.",
      ])
    }

    have_you_won = referee.check_wall(wall, do_you_start)
    if have_you_won { won += 1 } else { lost += 1 }
    do_you_start = not have_you_won
    referee.check_lines(["Score: you {won}, rival {lost}."])
    if not have_you_won {
      referee.check_lines(["Type review to see what you could have set."])
    }
  }

  referee.check_lines([if won == 3 { "You win the duel!" } else { "Your rival wins the duel." }])
  referee.wait_for_enter("Press Enter to leave.", won + lost)
  referee.check_lines(["You untie and go home."])
  expect referee.next_line == referee.lines.size
}

// If there's no first hold for both climbers, the leftmost from d7 to h7 becomes a jug.
fn Referee.wall(self, number: Int) -> Wall {
  var wall = generate(@setup.seed, number)
  if not @options(is_you: true, wall, Route(wall)).is_empty() { return wall }

  openers = ["d7", "e7", "f7", "g7", "h7"].map(name => at(name))
  spot = openers.first_where(opener => wall.hold_at(opener) is not none) else panic("it has one")
  for edit hold in wall.holds {
    if hold.spot == spot { hold.grip = :jug }
  }

  wall
}

// Returns whether the player won the wall.
fn Referee.check_wall(edit self, wall: Wall, do_you_start: Bool) -> Bool {
  @tried.clear()
  @your_turns.clear()

  var route = Route(wall), is_your_turn = do_you_start, is_matched = true
  while is_matched {
    choices = @options(is_your_turn, wall, route)
    if choices.is_empty() { break }

    hold = if is_your_turn {
      @your_hold(wall, route, choices)
    } else {
      @rivals_hold(wall, route, choices)
    }

    route.holds.push(hold)
    expect @check_attempt(is_your_turn, route)

    is_your_turn = not is_your_turn
    verb = if is_your_turn { "try" } else { "tries" }
    @check_lines(["{@name_of(is_your_turn)} {verb} to match it:"])
    is_matched = @check_attempt(is_your_turn, route)
  }

  @check_picture(wall, route, [])
  @check_lines(["", verdict(is_your_turn, is_matched, route.target().spot)])
  not is_your_turn
}

fn verdict(have_you_lost: Bool, is_matched: Bool, last: Spot) -> Text {
  (winner, loser, takes) = if have_you_lost {
    ("Your rival", "You", "takes the wall.")
  } else {
    ("You", "Your rival", "take the wall!")
  }

  if not is_matched { return "{loser} can't match {last.name()}. {winner} {takes}" }
  if last.row == 20 { return "{winner} topped out first, and {takes}" }
  "{loser} can't climb to any new hold. {winner} {takes}"
}

// The model is too slow to try every option, so this asks the search, whose answer is proved.
fn stamina_left(climber: Climber, route: Route, hold: Hold) -> Int? {
  :finished(climb) = attempt(climber, route.with_hold(hold)) else return none
  climb.stamina()
}

// A wall's first hold has to suit both climbers, and a later one just its setter.
fn Referee.options(self, is_you: Bool, wall: Wall, route: Route) -> List<Hold> {
  last = route.target().spot
  near = wall.holds.filter(hold => hold.spot.row > last.row and whole_cm(hold.spot, last) <= 125)
  climbers: List<Bool> = if route.holds.size == 1 { [true, false] } else { [is_you] }
  near.filter(hold => climbers.all(who => stamina_left(@climber(who), route, hold) is not none))
}

// The player's hold is the first option that they name. Each answer before it is refused.
fn Referee.your_hold(edit self, wall: Wall, route: Route, choices: [Hold]) -> Hold {
  @check_picture(wall, route, choices)
  news = if route.holds.size > 1 { "Your rival set {route.target().spot.name()}. " } else { "" }
  loop {
    answer = @answer_to("{news}Which hold do you set?")
    if answer.is_empty() {
      example = choices[0].spot.name()
      @check_lines([
        "Type a hold's name, such as {example}. Or: try, undo, review, wall, builds, help, quit.",
      ])
      continue
    }

    if answer.strip_prefix("try ") is some(name) {
      @check_try(wall, route, choices, at(name))
      continue
    }

    spot = at(answer)
    if choices.first_where(choice => choice.spot == spot) is some(hold) {
      @check_lines(["", "{@name_of(is_you: true)} set {hold.name()}, and climb it:"])
      @your_turns.push(YourTurn { route, chosen: hold })
      return hold
    }

    @check_refusal(wall, route, spot)
  }
}

// A hold wins if it tops out, stumps the other climber, or leaves them no hold to set.
fn Referee.wins(self, is_you: Bool, wall: Wall, route: Route, hold: Hold) -> Bool {
  hold.spot.row == 20
    or stamina_left(@climber(not is_you), route, hold) is none
    or @options(not is_you, wall, route.with_hold(hold)).is_empty()
}

fn Referee.check_try(edit self, wall: Wall, route: Route, choices: [Hold], spot: Spot) {
  hold = choices.first_where(choice => choice.spot == spot) else {
    @check_refusal(wall, route, spot)
    return
  }

  longer = route.with_hold(hold)
  if @tried.size < 2 { @tried.push_unique(longer) }
  if not @tried.has(longer) {
    @check_lines(["You have no tries left on this wall."])
    return
  }

  @check_lines(["{@name_of(is_you: true)} try {spot.name()}:"])
  expect @check_attempt(is_you: true, longer)
  @check_lines(["{@name_of(is_you: false)} tries {spot.name()}:"])
  _ = @check_attempt(is_you: false, longer)
  does_win = @wins(is_you: true, wall, route, hold)
  @check_lines([
    if does_win { "That would win the wall." } else { "That wouldn't win at once." },
    "Tries left on this wall: {2 - @tried.size}.",
  ])
}

// The review is of the wall that has just ended.
fn Referee.check_review(edit self, number: Int) {
  if @your_turns.is_empty() { @check_lines(["You had no turn on wall {number}."]) }

  wall = @wall(number)
  for index, turn in copy @your_turns {
    var wins = List<Text>(), safe = List<Text>(), loses = List<Text>()
    for hold in lowest_first(@options(is_you: true, wall, turn.route)) {
      longer = turn.route.with_hold(hold)
      if @wins(is_you: true, wall, turn.route, hold) {
        wins.push(hold.spot.name())
      } else if lowest_first(@options(is_you: false, wall, longer))
            .first_where(answer => @wins(is_you: false, wall, longer, answer))
          is some(reply) {
        loses.push("{hold.spot.name()} (to {reply.spot.name()})")
      } else {
        safe.push(hold.spot.name())
      }
    }

    from = turn.route.target().spot.name()
    @check_lines([
      "Wall {number}, turn {index + 1}, from {from}: you set {turn.chosen.spot.name()}.",
    ])
    for (label, names) in [("Wins", wins), ("Safe for now", safe), ("Loses", loses)] {
      @check_lines(["  {label}: {if names.is_empty() { "none" } else { names.join(", ") }}"])
    }
  }
}

fn lowest_first(holds: [Hold]) -> List<Hold> {
  holds.sorted_by(hold => (hold.spot.row, hold.spot.column))
}

fn Referee.check_refusal(edit self, wall: Wall, route: Route, spot: Spot) {
  hold = wall.holds.first_where(candidate => candidate.spot == spot) else {
    @check_lines(["There's no hand hold at {spot.name()}."])
    return
  }

  last = route.target().spot
  cm = whole_cm(spot, last)
  if spot.row <= last.row {
    @check_lines(["The new hold has to be higher than {last.name()}."])
  } else if cm > 125 {
    @check_lines(["{spot.name()} is {cm} cm from {last.name()}, and the limit is 125."])
  } else if stamina_left(@climber(is_you: true), route, hold) is not none {
    @check_lines(["{@name_of(is_you: false)} tries {spot.name()}:"])
    expect not @check_attempt(is_you: false, route.with_hold(hold))
    @check_lines(["A wall's first hold has to be one that you can both climb."])
  } else {
    @check_lines(["{@name_of(is_you: true)} try {spot.name()}:"])
    expect not @check_attempt(is_you: true, route.with_hold(hold))
    @check_lines(["You can't climb it, so it doesn't count."])
  }
}

fn Referee.rivals_hold(edit self, wall: Wall, route: Route, choices: [Hold]) -> Hold {
  @check_lines([""])
  heading = @take_lines(1)[0]
  chosen = choices.find_where(
    hold => heading == "{@name_of(is_you: false)} sets {hold.name()}, and climbs it:"
  ) else panic("the rival should set one of its options, but: {heading}")

  // Its choice is at least as good as each of the options that it weighed.
  leads = choices.map(hold => @rivals_lead(wall, route, hold))
  weighed = match @setup.level {
    :easy => 1
    :normal => min(2, choices.size)
    :hard => choices.size
  }

  expect leads.count(lead => lead <= leads[chosen]) >= weighed
  choices[chosen]
}

// No lead in stamina is as good as winning the wall, by topping out or stumping the player. On
// hard, the next best is to leave them no hold to set.
fn Referee.rivals_lead(self, wall: Wall, route: Route, hold: Hold) -> Int {
  if hold.spot.row == 20 { return Int.max_value() }
  yours = stamina_left(@climber(is_you: true), route, hold) else return Int.max_value()
  if @setup.level == :hard and @options(is_you: true, wall, route.with_hold(hold)).is_empty() {
    return Int.max_value() - 1
  }

  (stamina_left(@climber(is_you: false), route, hold) else panic("it's an option")) - yours
}

// The picture shows this wall. It marks just the route and the player's options, with the stamina
// that each leaves.
fn Referee.check_picture(edit self, wall: Wall, route: Route, choices: [Hold]) {
  @check_lines([""])
  for index, line in @take_lines(20) {
    row = 20 - index
    [_, cells, labels] = line.split('|').list() else panic("a row has two edges")
    for column in 0..11 {
      expect cells[3 * column + 1..3 * column + 2] == symbol_at(wall, Spot { column, row })
    }

    in_row = choices.filter(hold => hold.spot.row == row)
    expect columns_marked(cells, '[')
      == route.holds.filter(hold => hold.spot.row == row).map(hold => Int(hold.spot.column))
    expect columns_marked(cells, '(') == in_row.map(hold => Int(hold.spot.column))
    expect labels == in_row.map(hold => @label(route, hold)).join("")
  }

  _ = @take_lines(2)  // These are the columns' letters and the legend.
}

pub fn symbol_at(wall: Wall, spot: Spot) -> Str {
  hold = wall.hold_at(spot) else return if wall.chips.has(spot) { "." } else { " " }
  hold.grip.symbol
}

fn columns_marked(cells: Str, mark: u8) -> List<Int> {
  List.filled_by(11, column => Int(column)).filter(column => cells[3 * column] == mark)
}

fn Referee.label(self, route: Route, hold: Hold) -> Text {
  left = stamina_left(@climber(is_you: true), route, hold) else panic("it's an option")
  "  {hold.spot.name()}: {left} left"
}

// Returns whether the climber finished.
fn Referee.check_attempt(edit self, is_you: Bool, route: Route) -> Bool {
  count = @lines[@next_line..].find_where(line => not line.starts_with("  "))
    else panic("the duel ends in an attempt")
  climber = @climber(is_you)
  who: Text = if is_you or @setup.rival_stamina is none {
    "a {climber.build.name} climber"
  } else {
    "your rival"
  }

  replay.check_attempt(climber, who, route, @take_lines(count))
}

fn Referee.climber(self, is_you: Bool) -> Climber {
  if is_you {
    return Climber { build: @setup.yours, stamina: @setup.yours.stamina }
  }

  Climber { build: @setup.rivals, stamina: @setup.rival_stamina else @setup.rivals.stamina }
}

fn Referee.name_of(self, is_you: Bool) -> Text {
  if is_you { "You ({@setup.yours.name})" } else { "Your rival ({@setup.rivals.name})" }
}

fn Referee.wait_for_enter(edit self, question: Str, finished_number: Int) {
  loop {
    match @answer_to(question) {
      "" => return
      "review" => @check_review(finished_number)
      else => {}
    }
  }
}

fn Referee.answer_to(edit self, question: Str) -> Text {
  @check_lines([question])
  @next_answer += 1
  @answers[@next_answer - 1]
}

fn Referee.check_lines(edit self, expected: [Text]) {
  expect @take_lines(expected.size) == expected
}

fn Referee.take_lines(edit self, count: Size) -> List<Text> {
  @next_line += count
  copy @lines[@next_line - count..@next_line]
}
