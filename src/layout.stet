// Lays out tracks, by small random changes that never leave a dead end.
import random { Rng }
import ./grid { Cell, Direction, Pose, cell_at }
import ./maze { Field, Maze }
import ./tiles { Tile, all_tiles }

// The tractor's yard is in the top left corner and the shop in the bottom right, each 2 cells wide.
pub fn is_farmland(field: Field, cell: Cell) -> Bool {
  is_yard = cell.y == 0 and cell.column() < 2
  is_shop = cell.y >= field.rows - 2 and cell.column() >= field.columns - 2
  field.has(cell) and not is_yard and not is_shop
}

// One track that zigzags down from the yard, and then runs along the bottom to the shop.
pub fn first_track(field: Field) -> Maze {
  require field.columns >= 5, field.rows >= 3

  start = Pose { cell: cell_at(2, 0), heading: :east }
  finish = Pose { cell: cell_at(field.columns - 2, field.rows - 1), heading: :east }
  down = List.filled_by(field.rows - 1, row => {
    if row % 2 == 0 { Direction.south_east } else { Direction.south_west }
  })

  var maze = Maze.empty(field, start, finish)
  maze.lay_track(start, down + List.filled(field.columns - 4, Direction.east))
  maze
}

// A set of a cell's sides, with a bit for each.
type Sides = u8

fn just(side: Direction) -> Sides { 1 << Int(side) }

fn open_sides(tile: Tile) -> Sides {
  var sides: Sides = 0
  for lane in tile.lanes { sides |= just(lane.from) | just(lane.to) }
  sides
}

const tiles_by_sides: List<List<Tile>> =
  List.filled_by(64, sides => all_tiles.filter(tile => open_sides(tile) == sides))

pub data Patch { cell: Cell, tile: Tile }

// The cells that a change touches, each with the sides that it opens or closes.
fn random_site(field: Field, edit rng: Rng) -> List<(Cell, Sides)> {
  cell = field.cell(rng.below(field.size()))
  side = Direction.all[rng.below(6)]
  match rng.below(4) {
    // Rewire the lanes between a cell's gates.
    0 => [(cell, 0)]
    // Open or close a gate, which makes or removes a fork on each side of it.
    1 => [(cell, just(side)), (cell.neighbor(side), just(side.opposite()))]
    // Open or close the three gates around a corner, which moves a track across that corner.
    else => [
      (cell, just(side) | just(side.turned(1))),
      (cell.neighbor(side), just(side.turned(2)) | just(side.turned(3))),
      (cell.neighbor(side.turned(1)), just(side.turned(4)) | just(side.turned(5))),
    ]
  }
}

// Returns none if the change that was drawn can't be built.
pub fn propose(maze: Maze, edit rng: Rng) -> List<Patch>? {
  var patches = List<Patch>()
  for (cell, toggled) in random_site(maze.field, edit rng) {
    if not is_farmland(maze.field, cell) { return none }
    tile = try rng.choice(tiles_by_sides[open_sides(maze.tile(cell)) ^ toggled])
    patches.push(Patch { cell, tile })
  }

  patches
}

// Swaps the patches' tiles with the maze's, so a second call undoes the first.
pub fn exchange(edit maze: Maze, edit patches: [Patch]) {
  for edit patch in patches {
    number = maze.field.number(patch.cell)
    swap(edit maze.tiles[number], edit patch.tile)
  }
}

// Whether a patched cell now shares a gate that forks both ways.
pub fn crowds_a_junction(maze: Maze, patches: [Patch]) -> Bool {
  patches.any(patch => Direction.all.any(side => {
    maze.tile(patch.cell).lanes_at(side) == 2 and maze.lanes_at(patch.cell.exit(side)) > 3
  }))
}

// How good a tile looks, in points. The best fields are full of sweeping curves, with no bare
// patches, and aren't so thick with forks and bridges that the eye can't follow a track.
pub fn looks(tile: Tile, hairpin_cost: Int) -> Int {
  if tile.lanes.is_empty() { return -25 }
  lanes = tile.lanes.sum(lane => match lane.bend() {
    :straight => 6
    :wide => 10
    :tight => -hairpin_cost
  })

  bridges = if tile.bridge() is none { 0 } else { 1 }
  lanes - 6 * bridges - 8 * tile.fork_count()
}
