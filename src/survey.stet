// Measures how good a puzzle a maze would make. The search calls this many thousands of times, so
// it works on numbered poses. It only guides the search: puzzle.judge has the last word.
import ./grid { Direction, Pose }
import ./maze { Maze }

pub data Survey {
  key_gates: Int,      // the gates that the shortest route uses
  reached_gates: Int,  // the gates that the tractor can get to, facing either way
  open_gates: Int,
  decisions: Int,  // the forks on the key where every route has to take the key's branch
  loops: Int,      // how many times, one after another, every route has to turn around
}

// Holds each numbered pose's reverse. The yard and the shop have to be inside the maze's field.
pub type Surveyor { reverse: List<Int> }

const nowhere = -1

fn number(maze: Maze, pose: Pose) -> Int {
  if maze.field.has(pose.cell) {
    maze.field.number(pose.cell) * 6 + Int(pose.heading)
  } else {
    nowhere
  }
}

pub fn Surveyor.new(maze: Maze) -> Surveyor {
  Surveyor {
    reverse: maze.field.cells().flat_map(
      cell => Direction.all.map(heading => number(maze, Pose { cell, heading }.reversed()))
    ),
  }
}

// The one or two poses that can follow each pose.
type Moves = [Int; 2]

fn Surveyor.moves(self, maze: Maze) -> List<Moves> {
  var moves: List<Moves> = List.filled(@reverse.size, [nowhere, nowhere])
  for cell, tile in maze.tiles {
    for lane in tile.lanes {
      one_end = cell * 6 + Int(lane.from.opposite())
      other_end = cell * 6 + Int(lane.to.opposite())
      moves[one_end] = [@reverse[other_end], moves[one_end][0]]
      moves[other_end] = [@reverse[one_end], moves[other_end][0]]
    }
  }

  moves
}

// Returns none if the maze can't be solved.
pub fn Surveyor.survey(self, maze: Maze) -> Survey? {
  moves = @moves(maze)
  (reached, came_from) = explore(moves, number(maze, maze.start))
  key = try route_to(number(maze, maze.finish), came_from)
  var place_in_key = List.filled(moves.size, nowhere)
  for place, pose in key { place_in_key[pose] = place }
  is_forced = forced_steps(moves, key, place_in_key)

  var decisions = 0, loops = 0, last_loop_end = 0
  for place in 1..key.size {
    if not is_forced[place] { continue }
    if moves[key[place - 1]][1] != nowhere { decisions += 1 }
    way_out = place_in_key[@reverse[key[place]]]
    if last_loop_end <= way_out < place and is_forced[way_out] {
      loops += 1
      last_loop_end = place
    }
  }

  Survey {
    key_gates: @count_gates(key, pose => place_in_key[pose] != nowhere),
    reached_gates: @count_gates(reached, pose => came_from[pose] != nowhere),
    // A gate has lanes on both sides, except for the two at the driveways.
    open_gates: moves.count(pair => pair[0] != nowhere) / 2 + 1,
    decisions,
    loops,
  }
}

// Searches breadth first. Returns the poses that it reached, and where each pose was reached from.
fn explore(moves: [Moves], start: Int) -> (List<Int>, List<Int>) {
  var came_from = List.filled(moves.size, nowhere), reached: List<Int> = [start], done = 0
  came_from[start] = start
  while done < reached.size {
    for next in moves[reached[done]] {
      if next == nowhere or came_from[next] != nowhere { continue }
      came_from[next] = reached[done]
      reached.push(next)
    }

    done += 1
  }

  (reached, came_from)
}

fn route_to(finish: Int, came_from: [Int]) -> List<Int>? {
  if came_from[finish] == nowhere { return none }
  var pose = finish, route: List<Int> = [finish]
  while came_from[pose] != pose {
    pose = came_from[pose]
    route.push(pose)
  }

  route.reversed()
}

// A gate counts once, even if both of its poses are listed.
fn Surveyor.count_gates(self, poses: [Int], is_listed: fn(Int) -> Bool) -> Int {
  poses.count(pose => pose < @reverse[pose] or not is_listed(@reverse[pose]))
}

// Which steps of the key every route has to take. A step can be avoided just when some detour
// leaves the key before it and rejoins after it.
fn forced_steps(moves: [Moves], key: [Int], place_in_key: [Int]) -> List<Bool> {
  var is_forced = List<Bool>(), is_seen = List.filled(moves.size, false)
  var waiting = List<Int>(), furthest_rejoin = 0
  for place, step in key {
    is_forced.push(furthest_rejoin <= place)
    waiting.push(step)
    while waiting.pop() is some(pose) {
      for next in moves[pose] {
        if next == nowhere or is_seen[next] { continue }
        is_seen[next] = true
        if place_in_key[next] == nowhere { waiting.push(next) }
        furthest_rejoin = max(furthest_rejoin, place_in_key[next])
      }
    }
  }

  is_forced
}
