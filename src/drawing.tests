import ./grid { Cell, Direction, Pose }
import ./maze { Field }
import ./samples { pose }
import ./tiles { Tile, all_tiles }
import ./tracing { Stroke, is_same_spot, strokes, width }

const middle = Cell { x: 1, y: 1 }

// The driveways are well out of the way, and are the first two strokes.
fn maze_of(tile: Tile) -> Maze {
  var maze = Maze.empty(Field { columns: 1, rows: 2 }, pose(20, 0, :east), pose(30, 0, :east))
  maze.tiles[1] = tile
  maze
}

// A straight stroke that drives out of the middle cell by this side.
fn way_out(side: Direction) -> Stroke {
  svg = stroke("out", [curves.drive(middle.exit(side), side)], dirt, lane_width)
  strokes(svg.text(), "out")[0]
}

test "each tile permits exactly the turns that flow smoothly in its drawing" {
  for tile in all_tiles {
    maze = maze_of(tile)
    lanes = strokes(tracks(maze).text(), "lanes").flat_map(lane => [lane, lane.backward()])
    for entry in Direction.all {
      for exit in Direction.all {
        way_in = way_out(entry).backward()
        looks_open = lanes.any(lane => way_in.flows_into(lane) and lane.flows_into(way_out(exit)))
        expect looks_open == maze.moves(middle.exit(entry).reversed()).has(middle.exit(exit))
      }
    }
  }
}

fn is_fork(a: Stroke, b: Stroke) -> Bool {
  [a.first(), a.last()].any(end => is_same_spot(end, b.first()) or is_same_spot(end, b.last()))
}

fn gap(a: Stroke, b: Stroke) -> F64 {
  a.points.map(point => b.distance_to(point)).min_by(distance => distance) else panic("no points")
}

test "two lanes that touch either fork or have a bridge, and others have grass between them" {
  for tile in all_tiles {
    svg = tracks(maze_of(tile)).into_text()
    lanes = strokes(svg, "lanes")[2..]
    var crossings = 0
    for at, lane in lanes {
      for other in lanes[..at] {
        if not is_fork(lane, other) and gap(lane, other) < width(svg, "edges") + 8.0 {
          crossings += 1
        }
      }
    }

    expect crossings == strokes(svg, "walls").size and crossings <= 1
  }
}

test "a bridge follows one lane, and its walls reach right across the other" {
  side = each(-0.5, 0.5)
  for tile in all_tiles.filter(tile => tile.bridge() is not none) {
    svg = tracks(maze_of(tile)).into_text()
    [_, _, lower, upper] = strokes(svg, "lanes") else panic("an overpass has two lanes")
    wall = strokes(svg, "walls")[0]
    expect (wall.points + strokes(svg, "decks")[0].points).all(
      point => upper.distance_to(point) < 0.5
    )
    expect gap(wall, lower) < 4.0
    for end in [wall, wall.backward()] {
      corner = end.first_direction.perpendicular() * (side * width(svg, "lanes"))
      expect lower.distance_to(end.first() + corner) > width(svg, "edges") / 2.0
    }
  }
}
