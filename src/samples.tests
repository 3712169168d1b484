// Small mazes made by hand, for the tests of several modules.
import ./grid { Cell, Direction, Pose }
import ./maze { Field, Maze }
import ./puzzle { Puzzle }
import ./reading { Mark }
import ./signs { Sign, Site }
import ./tiles { Lane }
import ./word { Word }

pub fn pose(x: Int, y: Int, heading: Direction) -> Pose { Pose { cell: Cell { x, y }, heading } }

// Reads compass points, as in "E E NE".
pub fn headings(compass_points: Str) -> List<Direction> {
  compass_points.words().map(word => match word {
    "E" => Direction.east
    "SE" => Direction.south_east
    "SW" => Direction.south_west
    "W" => Direction.west
    "NW" => Direction.north_west
    "NE" => Direction.north_east
    else => panic("not a compass point")
  })
}

// The poses of a tractor that starts at `from`, and leaves each cell by the next heading.
pub fn drive(from: Pose, compass_points: Str) -> List<Pose> {
  var route: List<Pose> = [from]
  for heading in headings(compass_points) { route.push(route[route.size - 1].cell.exit(heading)) }
  route
}

// A maze with just the lanes that this drive needs, and the shop where it ends.
pub fn maze_along(compass_points: Str) -> Maze {
  start = pose(0, 2, :east)
  route = drive(start, compass_points)
  var maze = Maze.empty(Field { columns: 7, rows: 5 }, start, route[route.size - 1])
  maze.lay_track(start, headings(compass_points))
  maze
}

// Signs for the lanes of `maze_along`, with a letter for each lane in turn, or a dot for no sign.
pub fn signs_along(compass_points: Str, letters: Str) -> List<Sign> {
  route = drive(pose(0, 2, :east), compass_points)
  var placed = List<Sign>()
  for at, letter in letters.char_list() {
    lane = Lane { from: route[at].entry(), to: route[at + 1].heading }
    if letter != '.' {
      placed.push(Sign { site: Site { cell: route[at].cell, lane }, letter })
    }
  }

  placed
}

pub fn secret(text: Str) -> Word { Word.read(text) else panic("not a word") }

// The word's letters, in its own order, at these positions.
pub fn marks_at(word: Word, positions: [Int]) -> List<Mark> {
  List.filled_by(positions.size, at => Mark { letter: word.letters[at], position: positions[at] })
}

// The turning for the shop faces the wrong way, so the tractor has to go round the balloon first.
//
//                     .--.
//   start --------.--<    )
//                /    '--'
//             shop
pub const round_the_balloon = "E E E NE E SE SW W NW W W SW"

pub const balloon_puzzle: Puzzle = judged_balloon()

fn judged_balloon() -> Puzzle {
  puzzle.judge(maze_along(round_the_balloon)) catch _ { panic("it's a puzzle") }
}

// A curl that passes over its own beginning, in the cell at (2, 2).
pub const over_the_bridge = "E E NE NW W SW SE SE"
