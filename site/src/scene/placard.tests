import ../life/world { World }
import ../rules/grid
import ../rules/samples { at }

// A signpost's cell, counted from a corner that's shared with the others.
data Site { across: Int where 0 <= it <= 4, down: Int where 0 <= it <= 1, has_hay: Bool }

fn planted(west: Int, sites: [Site]) -> World {
  var world = World.new(1, population: 1)
  for site in sites {
    place = at(west + site.across, site.down)
    if not world.labyrinth.has_signpost_at(place) { expect world.plant(place) }
    if site.has_hay { _ = world.add_stack(place) }
  }

  world
}

// How much of a slate's 1.42 cells by 1.18 answers for a signpost, when zoomed fully in.
fn share_that_answers(place: Cell, world: World) -> F64 {
  var found = 0
  for column in 0..200 {
    for row in 0..13 {
      offset = vec2((F32(column) - 99.5) * 0.02, F32(row - 6) * 1.18 / 13 - 0.25)
      if slate_at(middle_of(place) + offset, world.labyrinth, 160) == place { found += 1 }
    }
  }

  F64(found) * 0.02 / 13.0 / 1.42
}

test "at least a third of every slate shows, wherever the signposts and the hay are" (
  sites: [Site; 3],
) {
  set_time_limit(120s)
  world = planted(each(0, 1, 20, 37), sites)
  for post in world.labyrinth.signposts {
    expect share_that_answers(post.place, world) >= 1.0 / 3.0
  }
}
