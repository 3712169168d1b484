// Legal routes through a maze. These are the plain versions, which judge what the search proposes.
import ./grid { Cell, Pose }
import ./maze { Maze, can_drive }

// A drive from the start that keeps the turning rule all the way.
spec fn is_drive(maze: Maze, drive: [Pose]) -> Bool {
  drive.size > 0
    and drive[0] == maze.start
    and every at in 1..drive.size { can_drive(maze, drive[at - 1], drive[at]) }
}

pub spec fn is_route(maze: Maze, route: [Pose]) -> Bool {
  is_drive(maze, route) and route[route.size - 1] == maze.finish
}

pub fn is_legal(maze: Maze, route: [Pose]) -> Bool {
  claim result == is_route(maze, route)

  if route.first() != maze.start or route.last() != maze.finish { return false }
  for at in 1..route.size {
    if not maze.moves(route[at - 1]).has(route[at]) { return false }
  }

  true
}

// Routes are measured in lanes. An arc is shorter than a straight lane, but counts the same.
pub fn shortest_route(maze: Maze) -> List<Pose>? { breadth_first(maze, pose => maze.moves(pose)) }

// One way from the start to the finish that takes the fewest of these moves.
pub fn breadth_first(maze: Maze, moves: fn(Pose) -> List<Pose>) -> List<Pose>? {
  var came_from = Map<Pose, Pose>(), waiting = Deque<Pose>()
  came_from[maze.start] = maze.start
  waiting.push_back(maze.start)
  while not came_from.has(maze.finish) {
    pose = try waiting.pop_front()
    for next in moves(pose) {
      if came_from.has(next) { continue }
      came_from[next] = pose
      waiting.push_back(next)
    }
  }

  var route: List<Pose> = [maze.finish], pose = maze.finish
  while pose != maze.start {
    pose = came_from.get(pose) else panic("each pose that was reached has a way back")
    route.push(pose)
  }

  route.reversed()
}

// Whether there's no getting to the finish by fewer lanes than this.
pub fn needs_at_least(maze: Maze, lanes: Size) -> Bool {
  claim if result {
    every route: [Pose] {
      if is_route(maze, route) { route.size - 1 >= lanes }
    }
  }

  // Everywhere that a tractor can be after exactly `driven` lanes.
  var poses = Set.of([maze.start])
  for driven in 0..lanes {
    invariant every route: [Pose] {
      if is_route(maze, route) { driven < route.size and poses.has(route[driven]) }
    }

    if poses.has(maze.finish) { return false }
    poses = after_legal_move(maze, poses)
  }

  true
}

fn after_legal_move(maze: Maze, poses: Set<Pose>) -> Set<Pose> {
  claim every from in poses {
    every to: Pose {
      if can_drive(maze, from, to) { result.has(to) }
    }
  }

  var next = Set<Pose>()
  for pose in poses { next.extend(maze.moves(pose)) }
  next
}

// Whether there's no getting to the finish without being at this gate, facing this way.
pub fn is_unavoidable(maze: Maze, checkpoint: Pose) -> Bool {
  claim if result {
    every route: [Pose] {
      if is_route(maze, route) { route.has(checkpoint) }
    }
  }

  if checkpoint == maze.finish { return true }
  reached = reached_before(maze, checkpoint)
  if reached.has(maze.finish) { return false }
  prove every route: [Pose] {
    if is_route(maze, route) { route.has(checkpoint) }
  } by {
    stays_inside(maze, checkpoint, reached, route, route.size - 1)
  }

  true
}

// The set holds the start, and the only way out of it is through the checkpoint.
spec fn is_fenced(maze: Maze, checkpoint: Pose, inside: Set<Pose>) -> Bool {
  inside.has(maze.start) and every from in inside {
    every to: Pose {
      if from != checkpoint and can_drive(maze, from, to) { inside.has(to) }
    }
  }
}

// Everywhere that a tractor can get to, if it has to stop at the checkpoint.
fn reached_before(maze: Maze, checkpoint: Pose) -> Set<Pose> {
  claim is_fenced(maze, checkpoint, result)
  claim every pose in result { can_reach(maze, pose) }

  prove ends_at(maze, Drive { poses: [maze.start] }, maze.start)
  var reached = Set<Pose>(), waiting: List<Pose> = [maze.start]
  while waiting.pop() is some(pose) {
    invariant reached.has(maze.start) or waiting.has(maze.start)
    invariant every from in reached {
      every to: Pose {
        if from != checkpoint and can_drive(maze, from, to) { reached.has(to) or waiting.has(to) }
      }
    }

    invariant every seen in reached { can_reach(maze, seen) }
    invariant every next in waiting { can_reach(maze, next) }

    if reached.has(pose) { continue }
    reached.add(pose)
    proof reaches_one_more(maze, pose)
    if pose != checkpoint { waiting.append(maze.moves(pose)) }
  }

  reached
}

proof fn stays_inside(maze: Maze, checkpoint: Pose, inside: Set<Pose>, route: [Pose], at: Int) {
  require is_fenced(maze, checkpoint, inside), is_route(maze, route), 0 <= at < route.size

  claim route.has(checkpoint) or inside.has(route[at])

  if at > 0 { stays_inside(maze, checkpoint, inside, route, at - 1) }
}

// A plain list has a limit on its size. This has none, so any drive can be made one lane longer.
spec data Drive { poses: List<Pose> }

spec fn ends_at(maze: Maze, drive: Drive, end: Pose) -> Bool {
  is_drive(maze, drive.poses) and drive.poses[drive.poses.size - 1] == end
}

spec fn can_reach(maze: Maze, pose: Pose) -> Bool {
  any drive: Drive { ends_at(maze, drive, pose) }
}

proof fn reaches_one_more(maze: Maze, from: Pose) {
  require can_reach(maze, from)

  claim every to: Pose {
    if can_drive(maze, from, to) { can_reach(maze, to) }
  } by {
    prove every drive: Drive {
      if ends_at(maze, drive, from) and can_drive(maze, from, to) {
        ends_at(maze, Drive { poses: drive.poses + [to] }, to)
      }
    }
  }
}

// The tractor can drive onto every lane, from one end or the other.
pub spec fn has_no_unreachable_lane(maze: Maze) -> Bool {
  every cell: Cell {
    every lane in maze.lanes(cell) {
      can_reach(maze, Pose { cell, heading: lane.from.opposite() })
        or can_reach(maze, Pose { cell, heading: lane.to.opposite() })
    }
  }
}

pub fn reaches_every_lane(maze: Maze) -> Bool {
  claim if result { has_no_unreachable_lane(maze) }

  reached = reached_before(maze, maze.finish)
  maze.field.cells().all(cell => maze.lanes(cell).all(lane => {
    [lane.from, lane.to].any(side => reached.has(Pose { cell, heading: side.opposite() }))
  }))
}
