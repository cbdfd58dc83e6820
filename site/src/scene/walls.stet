// The walls as they're drawn. A pillar stands at every corner, and a wall is two arms that reach
// out from neighboring pillars and meet. To open, they slide back in.
import gpu
import graphics { Grid }
import shading { Rgb, Vec2, floor, fract, noise, rgb, smoothstep, vec2 }
import ../rules/grid { cell_at, columns, rows }
import ../rules/maze { Edge, Maze }
import ./lens { Lens, box, coverage }

const half_thickness: F32 = 0.075

// The labyrinth is seen from a little to the south, so this much of a wall's face shows.
const face_height: F32 = 0.14
const slide_seconds: F32 = 0.25

// How far each arm is out, from 0.0 to 1.0.
pub data Pillar { north: F32 = 0, east: F32 = 0, south: F32 = 0, west: F32 = 0 }

pub type Walls { pillars: List<Pillar> }

pub fn Walls.of(maze: Maze) -> Walls {
  var walls = Walls { pillars: List.filled((columns + 1) * (rows + 1), Pillar {}) }
  walls.follow(maze, slide_seconds)
  walls
}

// Slides each arm toward where the maze says that it should be.
pub fn Walls.follow(edit self, maze: Maze, seconds: F32) {
  most = seconds / slide_seconds
  for y in 0..=rows {
    for x in 0..=columns {
      index = y * (columns + 1) + x
      if x < columns {
        slide(edit @pillars[index].east, is_walled(maze, x, y, true), most)
        @pillars[index + 1].west = @pillars[index].east
      }

      if y < rows {
        slide(edit @pillars[index].south, is_walled(maze, x, y, false), most)
        @pillars[index + columns + 1].north = @pillars[index].south
      }
    }
  }
}

fn is_walled(maze: Maze, x: Int, y: Int, is_north: Bool) -> Bool {
  cell = cell_at(x, y) else return true
  not maze.is_open(Edge { cell, is_north })
}

fn slide(edit arm: F32, is_out: Bool, most: F32) {
  arm = if is_out { min(arm + most, 1) } else { max(arm - most, 0) }
}

pub fn Walls.upload(self) -> Grid<Pillar> {
  var pillars = Grid.filled(columns + 1, rows + 1, Pillar {})
  pillars.cells = gpu.Buffer.of(@pillars)
  pillars
}

// ## Shading

// The distance to the top of the nearest wall. It's only exact within about 0.4 of one.
fn distance_to_top(pillars: Grid<Pillar>, at: Vec2) -> F32 {
  corner = (at + 0.5).map(floor).max(Vec2.zero()).min(lens.maze_size)
  arms = pillars.at(corner.x.to_int_clamped(0, columns), corner.y.to_int_clamped(0, rows))
  offset = at - corner
  reach = vec2(
    if offset.x < 0 { arms.west } else { arms.east },
    if offset.y < 0 { arms.north } else { arms.south },
  ) * 0.5
  across = box(offset, vec2(reach.x + half_thickness, half_thickness), 0.03)
  down = box(offset, vec2(half_thickness, reach.y + half_thickness), 0.03)
  min(across, down)
}

// Draws the walls and their shadows over the ground. `light` is what shines on them from the floor.
pub fn paint(ground: Rgb, light: Rgb, pillars: Grid<Pillar>, at: Vec2, view: Lens) -> Rgb {
  top = distance_to_top(pillars, at)
  foot = distance_to_top(pillars, at - vec2(0, face_height))
  shadow = 0.45 + 0.55 * smoothstep(-0.03, 0.2, foot)

  // The face is darkest just under the coping, and catches the light lower down.
  face = rgb(0.04, 0.036, 0.07) + light * (0.2 + smoothstep(0, face_height, top) * 0.7)
  (ground * shadow)
    .mix(face, coverage(foot, view.pixel))
    .mix(coping(at, top, view) + light * 0.3, coverage(top, view.pixel))
}

// The tops of the walls are blocks of limestone, whose joints only show from close by.
fn coping(at: Vec2, distance: F32, view: Lens) -> Rgb {
  blocks = at * 3 + 0.5
  from_joint = 0.5 - (blocks.map(fract) - 0.5).max_abs_component()
  closeness = smoothstep(0.03, 0.01, view.pixel)
  joints = 1 - smoothstep(0.05, 0.01, from_joint) * 0.4 * closeness
  bevel = 1 - smoothstep(-0.025, 0, distance) * 0.3 * closeness
  weathering = 0.8 + noise(blocks.map(floor) * 7.3) * 0.25 + noise(at * 0.25) * 0.2
  rgb(0.19, 0.18, 0.27) * (joints * bevel * weathering)
}
