import ../life/world { World }
import ../rules/samples { at }

// A signpost's cell, counted from a corner that's shared with the others.
data Site { across: Int where 0 <= it <= 4, down: Int where 0 <= it <= 1, has_hay: Bool }

fn planted(west: Int, sites: [Site]) -> World {
  var world = World.new(1, population: 1)
  for site in sites {
    place = at(west + site.across, site.down)
    if not world.labyrinth.has_signpost_at(place) { expect world.plant(place) }
    if site.has_hay { _ = world.add_stack(place) }
  }

  world
}

// How much of a slate's 1.42 cells by 1.18 answers for a signpost, when zoomed fully in.
fn share_that_answers(place: Cell, world: World) -> F64 {
  var found = 0
  for column in 0..200 {
    for row in 0..13 {
      offset = vec2((F32(column) - 99.5) * 0.02, F32(row - 6) * 1.18 / 13 - 0.25)
      if under(middle_of(place) + offset, world.labyrinth, 160)?.post.place == place { found += 1 }
    }
  }

  F64(found) * 0.02 / 13.0 / 1.42
}

test "at least a third of every slate shows, wherever the signposts and the hay are" (
  sites: [Site; 3],
) {
  set_time_limit(120s)
  world = planted(each(0, 1, 20, 37), sites)
  for post in world.labyrinth.signposts {
    expect share_that_answers(post.place, world) >= 1.0 / 3.0
  }
}

// ## Every cluster

// Where a slate hangs if it has no neighbors.
fn usual_middle(place: Cell, hay: Hay, scale: F32) -> Vec2 {
  side: F32 = if not hay.has_stack_at(place) { 0 } else if place.x < 3 { 1 } else { -1 }
  middle_of(place) + vec2(side * (0.71 * scale + 0.25), -0.25)
}

fn is_on(middle: Vec2, spot: Vec2, scale: F32) -> Bool {
  (spot.x - middle.x).abs() < 0.71 * scale and (spot.y - middle.y).abs() < 0.59 * scale
}

fn check_cluster(places: [Cell], hay: Hay) {
  posts = places.map(place => Signpost.new(place))
  slates = hang(posts, hay, 160).map(slate => slate.hanging)
  for k, lower in slates {
    var showing = 0
    for spot in 0..280 {
      offset = vec2((F32(spot % 40) - 19.5) * 1.42 / 40, F32(spot / 40 - 3) * 1.18 / 7)
      if not slates[k + 1..].any(upper => is_on(upper.middle, lower.middle + offset, 1)) {
        showing += 1
      }
    }

    // That's a third, and two pixels more where the picture is smallest.
    expect showing >= 104
  }

  for scale in [F32(1), 2.5] {
    usual = places.map(place => usual_middle(place, hay, scale))
    for k, drawn in hang(posts, hay, 22 / scale) {
      is_alone = usual.count(other => is_on(other, usual[k], 2 * scale)) == 1
      expect not is_alone or (drawn.hanging.middle - usual[k]).length() < 0.001
    }
  }
}

// Slates that are farther apart than these can't both reach a third.
test "in every cluster, a third of each slate shows, and one that overlaps no other is unmoved" {
  set_time_limit(240s)
  west = each(0, 2, 20, 35)
  cells = List.filled_by(14, k => at(west + k % 7, k / 7))
  for a in cells {
    for b in cells {
      for c in cells {
        if a == b or a == c or b == c { continue }
        for pattern in 0..8 {
          var hay = Hay.new()
          for k, place in [a, b, c] {
            if (pattern >> k) & 1 == 1 { expect hay.deliver(place, :mint) }
          }

          check_cluster([a, b, c], hay)
        }
      }
    }
  }
}
