// Routes through a maze. These are the plain versions, which judge what the search proposes.
import ./grid { Pose }
import ./maze { Maze, can_drive }

// A drive from the start to the finish that keeps the turning rule all the way.
pub spec fn is_route(maze: Maze, route: [Pose]) -> Bool {
  route.size > 0
    and route[0] == maze.start
    and route[route.size - 1] == maze.finish
    and every at in 1..route.size { can_drive(maze, route[at - 1], route[at]) }
}

pub fn is_legal(maze: Maze, route: [Pose]) -> Bool {
  claim result == is_route(maze, route)

  if route.first() != maze.start or route.last() != maze.finish { return false }
  for at in 1..route.size {
    if not maze.moves(route[at - 1]).has(route[at]) { return false }
  }

  true
}

pub fn shortest_route(maze: Maze) -> List<Pose>? { breadth_first(maze, pose => maze.moves(pose)) }

// The shortest way for a driver who ignores the turning rule, and takes any lane at a junction.
pub fn shortcut(maze: Maze) -> List<Pose>? {
  breadth_first(maze, pose => maze.moves(pose) + maze.moves(pose.reversed()))
}

fn breadth_first(maze: Maze, moves: fn(Pose) -> List<Pose>) -> List<Pose>? {
  var came_from = Map<Pose, Pose>(), waiting = Deque<Pose>()
  came_from[maze.start] = maze.start
  waiting.push_back(maze.start)
  while not came_from.has(maze.finish) {
    pose = try waiting.pop_front()
    for next in moves(pose) {
      if came_from.has(next) { continue }
      came_from[next] = pose
      waiting.push_back(next)
    }
  }

  var route: List<Pose> = [maze.finish], pose = maze.finish
  while pose != maze.start {
    pose = came_from.get(pose) else panic("each pose that was reached has a way back")
    route.push(pose)
  }

  route.reversed()
}

// Whether there's no getting to the finish without being at this gate, facing this way.
pub fn is_unavoidable(maze: Maze, checkpoint: Pose) -> Bool {
  claim if result {
    every route: [Pose] {
      if is_route(maze, route) { route.has(checkpoint) }
    }
  }

  if checkpoint == maze.finish { return true }
  reached = reached_before(maze, checkpoint)
  if reached.has(maze.finish) { return false }
  prove every route: [Pose] {
    if is_route(maze, route) { route.has(checkpoint) }
  } by {
    stays_inside(maze, checkpoint, reached, route, route.size - 1)
  }

  true
}

// The set holds the start, and the only way out of it is through the checkpoint.
spec fn is_fenced(maze: Maze, checkpoint: Pose, inside: Set<Pose>) -> Bool {
  inside.has(maze.start) and every from in inside {
    every to: Pose {
      if from != checkpoint and can_drive(maze, from, to) { inside.has(to) }
    }
  }
}

// Everywhere that a tractor can get to, if it has to stop at the checkpoint.
fn reached_before(maze: Maze, checkpoint: Pose) -> Set<Pose> {
  claim is_fenced(maze, checkpoint, result)

  var reached = Set<Pose>(), waiting: List<Pose> = [maze.start]
  while waiting.pop() is some(pose) {
    invariant reached.has(maze.start) or waiting.has(maze.start)
    invariant every from in reached {
      every to: Pose {
        if from != checkpoint and can_drive(maze, from, to) { reached.has(to) or waiting.has(to) }
      }
    }

    if reached.has(pose) { continue }
    reached.add(pose)
    if pose != checkpoint { waiting.append(maze.moves(pose)) }
  }

  reached
}

proof fn stays_inside(maze: Maze, checkpoint: Pose, inside: Set<Pose>, route: [Pose], at: Int) {
  require is_fenced(maze, checkpoint, inside), is_route(maze, route), 0 <= at < route.size

  claim route.has(checkpoint) or inside.has(route[at])

  if at > 0 { stays_inside(maze, checkpoint, inside, route, at - 1) }
}
