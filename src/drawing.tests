import ./grid { Cell, Direction, Pose }
import ./maze { Field }
import ./samples { pose }
import ./search { Level }
import ./tiles { Tile, all_tiles }
import ./tracing { Stroke, both_ways, least_grass, strokes, width }
import ./worst_case { driveways, possible_lanes }

const middle = Cell { x: 1, y: 1 }

// The driveways are well out of the way, and are the first two strokes.
fn maze_of(tile: Tile) -> Maze {
  var maze = Maze.empty(Field { columns: 1, rows: 2 }, pose(20, 0, :east), pose(30, 0, :east))
  maze.tiles[1] = tile
  maze
}

// A straight stroke that drives out of the middle cell by this side.
fn way_out(side: Direction) -> Stroke {
  svg = stroke("out", [curves.drive(middle.exit(side), side)], dirt, lane_width)
  strokes(svg.text(), "out")[0]
}

test "each tile permits exactly the turns that flow smoothly in its drawing" {
  for tile in all_tiles {
    maze = maze_of(tile)
    lanes = both_ways(strokes(tracks(maze).text(), "lanes"))
    for entry in Direction.all {
      for exit in Direction.all {
        way_in = way_out(entry).backward()
        looks_open = lanes.any(lane => way_in.flows_into(lane) and lane.flows_into(way_out(exit)))
        expect looks_open == maze.moves(middle.exit(entry).reversed()).has(middle.exit(exit))
      }
    }
  }
}

test "two lanes that touch either fork or have a bridge, and others have grass between them" {
  for tile in all_tiles {
    svg = tracks(maze_of(tile)).into_text()
    lanes = strokes(svg, "lanes")[2..]
    var crossings = 0
    for at, lane in lanes {
      for other in lanes[..at] {
        if not lane.shares_an_end_with(other)
            and lane.comes_within(width(svg, "edges") + least_grass, other) {
          crossings += 1
        }
      }
    }

    expect crossings == strokes(svg, "walls").size and crossings <= 1
  }
}

test "whatever the seed, lanes of different cells and the driveways only touch where they join" {
  set_time_limit(120s)
  field = each(Level.all).field()
  groups = driveways(field).map(driveway => List.filled(1, driveway))
    + field.cells().map(cell => possible_lanes(field, cell))
  clearance = width(tracks(maze_of(Tile {})).text(), "edges") + least_grass
  var earlier = List<Stroke>()
  for group in groups {
    for lane in group {
      expect earlier.all(
        other => not lane.comes_within(clearance, other) or lane.shares_an_end_with(other)
      )
    }

    earlier.extend(group)
  }
}

test "a bridge follows one lane, and its walls reach right across the other" {
  side = each(-0.5, 0.5)
  for tile in all_tiles.filter(tile => tile.bridge() is not none) {
    svg = tracks(maze_of(tile)).into_text()
    [_, _, lower, upper] = strokes(svg, "lanes") else panic("an overpass has two lanes")
    wall = strokes(svg, "walls")[0]
    expect (wall.points + strokes(svg, "decks")[0].points).all(
      point => upper.distance_to(point) < 0.5
    )
    expect wall.comes_within(4.0, lower)
    for end in [wall, wall.backward()] {
      corner = end.first_direction.perpendicular() * (side * width(svg, "lanes"))
      expect lower.distance_to(end.first() + corner) > width(svg, "edges") / 2.0
    }
  }
}
