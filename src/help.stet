// The game's own account of its builds and rules.
import unicode
import ./body { Build, Stamina, grip_effort, one_foot_effort, swing_effort }
import ./history { tries_per_wall }
import ./round { max_gap_cm }
import ./wall { Grip, bolt_spacing_cm, start_hold }

// What the player can type at any question.
pub const words = "try, undo, review, wall, builds, help, quit"

table knack(build: Build) -> Str {
  :tall    => "reaches past holds, but can't fold up"
  :springy => "swings far, and cheaply"
  :strong  => "makes light work of crimps"
  :bendy   => "steps high, and likes slopers"
}

pub fn builds(rival_stamina: Stamina?) -> Text {
  var rows: List<List<Text>> = [
    [
      "build", "span", "reach", "stride", "tuck", "swing", "stamina", "jug", "sloper", "crimp",
      "+swing",
    ],
  ]

  for build in Build.all {
    limits = [build.span, build.reach, build.stride, build.tuck, build.swing, build.stamina]
    var row: List<Text> = [build.name]
    for limit in limits { row.push("{limit}") }
    for grip in Grip.all { row.push("{grip_effort(build, grip)}") }
    row.push("{swing_effort(build)}")
    rows.push(row)
  }

  var alignments = List.filled(rows[0].size, unicode.Align.right)
  alignments[0] = :left
  knacks = Build.all.map(build => "{build.name.pad_end(8)} {knack(build)}")
  usual = """
    {knacks.join("\n")}

    {unicode.format_table(rows, alignments).trim_end()}
    Lengths are in cm. The last four columns are what a move costs in stamina.
    Both feet may share a chip or a hold, so stride never decides who gets up.
    """

  stamina = rival_stamina else return usual
  "{usual}\nIn this duel, your rival has {stamina} stamina."
}

pub fn rules() -> Text {
  """
    You and your rival take turns to add a hold to the route. It has to be higher
    than the last, and within {max_gap_cm} cm of it. Bolt holes are {bolt_spacing_cm} cm apart.
    The setter climbs to it first, or it doesn't count. Then the other climber
    tries, by any way they can find. Whoever gets stuck, or has no hold to set,
    loses the wall.
    A wall's first hold has to be one that you can both climb.
    A hold on the top row wins the wall, even if it's matched.

    Every climb starts on {start_hold.spot.name()} with full stamina, and ends with a hand on the new
    hold. Hands use the route's holds. Feet use those too, and any chip.
    One limb moves at a time. Feet move for free. A hand costs stamina by the
    hold's kind, and {one_foot_effort} more with a foot off. It can't move with both feet off.
    In a swing, both hands fly to a jug or a sloper, and both feet come off.
    It costs the hold's stamina, and the build's "+swing" on top.
    Hands may cross by one column, and feet not at all.

    span    the most from hand to hand    stride  the most from foot to foot
    reach   the most from foot to hand    swing   the most that a hand flies
    tuck    the least that the feet stay below the hands

    A hold wins if it tops out, stumps the other climber, or leaves them no hold
    to set.
    try g8  shows both attempts at a hold without setting it, and says whether it
            would win. You get {tries_per_wall} tries on each wall, on your turn to set. It's
            free to repeat one, or to try a hold that wouldn't count.
    undo    takes back your last hold on this wall, and any reply. It works until
            the next wall begins, even if this one has ended. You get one in each
            duel, and it gives back no tries.
    review  goes through your turns on the last finished wall. It lists the holds
            that would have won, those that were safe for now, and those that
            would have left your rival a hold that wins. It's free.

    Type a hold's name, such as g8, to set it.
    Or: {words}.
    """
}
