fn is_near(a: Vec2, b: Vec2) -> Bool { (a - b).length() < 0.001 }

fn sized(width: F64, height: F64) -> Viewport {
  var viewport = Viewport.new()
  viewport.resize(width, height)
  viewport
}

test "the whole labyrinth fits at first, with square cells, in a window of any shape" {
  (width, height) = each((870.0, 590.0), (2000.0, 600.0), (390.0, 800.0))
  camera = sized(width, height).camera()
  expect is_near(camera.top_left + camera.size / 2, vec2(21, 14))
  expect camera.size.x > 43.49 and camera.size.y > 29.49
  expect (F64(camera.size.x / camera.size.y) - width / height).abs() < 0.001
}

test "zooming keeps the place under the pointer still" {
  var viewport = sized(870.0, 590.0)
  expect is_near(viewport.place_at(215.0, 115.0), vec2(10, 5))
  viewport.follow(Motion { x: 215.0, y: 115.0, scale: 4.0 })
  expect is_near(viewport.place_at(215.0, 115.0), vec2(10, 5))
  expect is_near(viewport.place_at(295.0, 115.0), vec2(11, 5))
}

test "gliding brings a place to the middle of the canvas" {
  var viewport = sized(870.0, 590.0)
  viewport.zoom_by(4.0)
  for _ in 0..100 { viewport.glide_toward(vec2(30, 8), 0.1) }
  expect is_near(viewport.place_at(435.0, 295.0), vec2(30, 8))
}

test "the view pans to show any cell, and stays put for one that shows" (
  x: grid.Column,
  y: grid.Row,
) {
  var viewport = sized(870.0, 590.0)
  viewport.zoom_by(8.0)
  viewport.pan_to_show(vec2(22, 15))
  expect is_near(viewport.middle(), vec2(21, 14)) and not viewport.shows(vec2(24, 14))

  place = vec2(F32(x), F32(y)) + 0.5
  viewport.pan_to_show(place)
  expect viewport.shows(place)
}
