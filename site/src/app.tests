import test_tabs { open_tab, wait }
import ./life/world { World }
import ./looking { color_at, draw, is_stone, open_page }
import ./rules/grid { Cell }

with test_tabs

test "a browser without WebGPU is told so" {
  tab = open_tab("/")
  wait(100ms)
  expect tab.is_visible("This page needs WebGPU.")
}

test "walls are drawn where the maze has them, with the sea outside" {
  set_time_limit(120s)
  tab = open_page()
  draw(tab)
  maze = World.new(1).labyrinth.maze
  for x in 0..42 {
    expect is_stone(color_at(tab, F64(x) + 0.5, 1.0))
      == (maze.step(Cell { x, y: 1 }, :north) is none)
    expect is_stone(color_at(tab, F64(x) + 1.0, 1.5))
      == (maze.step(Cell { x, y: 1 }, :east) is none)
  }

  sea = color_at(tab, -0.6, 10.0)
  expect sea.b > sea.r + 10 and sea.b < 90
}
