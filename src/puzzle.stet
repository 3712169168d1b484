// The judge. Only a maze that passes it becomes a Puzzle, and only a Puzzle can be drawn.
import ./grid { Pose, is_reverse }
import ./maze { Maze, has_no_crowded_junction, has_no_dead_end, has_no_hairpin }
import ./routes { has_no_unreachable_lane, is_route }
import ./shortcuts { has_shorter_careless_route, is_careless_route, one_shortcut }

pub type Rejection =
  | not_joined_up
  | no_route
  | shortcut_is_legal
  | needs_no_loop
  | hairpin
  | unreachable_lane

// `two_way_gate` is a gate that every route has to drive through in both directions.
pub type Puzzle {
  pub readonly maze: Maze,
  pub readonly key: List<Pose>,
  pub readonly two_way_gate: Pose,
}
  claim has_no_dead_end(@maze)
  claim has_no_crowded_junction(@maze)
  claim has_no_hairpin(@maze)
  claim has_no_unreachable_lane(@maze)
  claim is_route(@maze, @key)
  claim every route: [Pose] {
    if is_route(@maze, route) { @key.size <= route.size }
  }
  claim every route: [Pose] {
    if is_route(@maze, route) {
      route.has(@two_way_gate) and any back in route { is_reverse(@two_way_gate, back) }
    }
  }

pub fn judge(take maze: Maze) -> Puzzle {
  if not maze.is_joined_up() { fail Rejection.not_joined_up }
  key = routes.shortest_route(maze) else fail Rejection.no_route
  if not routes.is_legal(maze, key) { panic("the solver broke the turning rule") }
  if not routes.needs_at_least(maze, key.size - 1) { panic("the solver missed a shorter route") }

  // Comparing lengths covers every shortcut that ties for the shortest.
  shortcut = one_shortcut(maze) else panic("the key shows that the lanes are connected")
  if shortcut.size == key.size { fail Rejection.shortcut_is_legal }

  two_way_gate = find_two_way_gate(maze, key) else fail Rejection.needs_no_loop
  if not maze.bends_gently() { fail Rejection.hairpin }
  if not routes.reaches_every_lane(maze) { fail Rejection.unreachable_lane }
  Puzzle { maze, key, two_way_gate }
}

fn find_two_way_gate(maze: Maze, key: [Pose]) -> Pose? {
  for gate in key {
    back = gate.reversed()
    if key.has(back) and routes.is_unavoidable(maze, gate) and routes.is_unavoidable(maze, back) {
      return gate
    }
  }

  none
}

// Ignoring the turning rule beats every legal route. So the shortest way to the shop, or any that
// ties with it, is never legal. It wins just by leaving lanes out, so that's true by distance too.
pub proof fn shortcut_is_never_legal(puzzle: Puzzle, route: [Pose]) {
  require is_route(puzzle.maze, route)

  claim has_shorter_careless_route(puzzle.maze, route.size)
  claim any out in 0..route.size {
    any back in 0..route.size { can_skip(puzzle.maze, route, out, back) }
  }

  if route.find(puzzle.two_way_gate) is some(out)
      and route.find_where(pose => is_reverse(puzzle.two_way_gate, pose)) is some(back) {
    skipping_the_loop_is_shorter(puzzle.maze, route, min(out, back), max(out, back))
  }
}

// The route comes back to the same gate, and a careless driver can leave out all that's in between.
spec fn can_skip(maze: Maze, route: [Pose], out: Int, back: Int) -> Bool {
  0 <= out < back < route.size
    and is_reverse(route[out], route[back])
    and is_careless_route(maze, route[..out + 1] + route[back + 1..])
}

proof fn skipping_the_loop_is_shorter(maze: Maze, route: [Pose], out: Int, back: Int) {
  require is_route(maze, route), 0 <= out < back < route.size, is_reverse(route[out], route[back])

  claim has_shorter_careless_route(maze, route.size)
  claim can_skip(maze, route, out, back)

  spec shorter = route[..out + 1] + route[back + 1..]
  prove is_careless_route(maze, shorter)
}
