// The first screen: how to play, and the choice of river.
import extra/tui { Frame }
import ./game { Game }
import ./paint { bold, ink }
import ./section
import ./valley { River }

const title = [
  "█   █ ▄▀▄ ▀█▀ █▀▀ █▀▄ █▀▀ ▄▀▄ █   █  ",
  "█ █ █ █▀█  █  █▀  █▀▄ █▀  █▀█ █   █  ",
  " ▀ ▀  ▀ ▀  ▀  ▀▀▀ ▀ ▀ ▀   ▀ ▀ ▀▀▀ ▀▀▀",
]

const lessons: List<(Text, Text)> = [
  ("Undercut", "Water wears away the soft rock that props up the hard cap."),
  ("", "A block falls when it hangs out past the overhang limit."),
  ("Dodge", "It lands as a boulder, which shields the cliff for a while."),
  ("", "Swing to a clear ledge, and let the spill grind it down."),
  ("Flood", "↑ shuts the sluice, to store the water that a boulder wastes."),
  ("", "↓ lets it all go in a flood. A full store bursts by itself."),
  ("Steer", "Cut at one side to turn. Clay is quick, and granite is slow."),
  ("", "Reach the lake, and leave every village ⌂ standing."),
  ("Hurry", "The lake must be reached in time, before the ice comes back."),
]

// `demo` is a game that's running by itself.
pub fn draw(edit frame: Frame, demo: Game) {
  frame.put(4, 2, "T H E", ink(paint.slate))
  for at, line in title {
    frame.put(4, 3 + at, line, bold(paint.foam.toward(paint.spray, 50 * at)))
  }

  frame.put(4, 6, "W A L K S   U P S T R E A M", bold(paint.chalk))

  var picture = paint.blank_frame(section.columns, section.rows)
  section.draw(edit picture, demo)
  frame.put_frame(45, 1, picture)

  for at, (heading, lesson) in lessons {
    frame.put(4, 9 + at, heading.pad_end(10), bold(paint.amber))
    frame.append(lesson, ink(paint.chalk))
  }

  for at, river in River.all {
    frame.put(4, 19 + at, " {at + 1} ", bold(paint.night, paint.spray))
    frame.append("  {river.title.pad_end(18)}", bold(paint.spray))
    frame.append("{river.village_count} villages, overhang limit {river.limit}", ink(paint.slate))
    frame.append(", ice in year {river.ice_year.with_commas()}", ink(paint.slate))
  }
}
