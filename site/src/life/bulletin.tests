import ../rules/carving
import ../rules/dye { Dye }
import ../rules/grid

test "the history keeps one row for each of the last two minutes' seconds" {
  var world = World.new(1, population: 200), bulletin = Bulletin {}
  for tick in 1..=130 * ticks_per_second {
    world.step()
    if tick % 5 == 0 { bulletin.update(world) }
    if tick == 10 * ticks_per_second { expect bulletin.history.size == 10 }
  }

  expect bulletin.history.size == 121
  minds = world.labyrinth.minds
  for dye in Dye.all {
    expect bulletin.history[120]
        .filter(rumor => rumor.topic.dye == dye)
        .sum(rumor => rumor.believers)
      == minds.count(mind => mind.story?.sighting.dye == dye)
  }

  expect bulletin.uninformed == minds.count(mind => mind.story is none)
}

test "the totals are the suppers that were eaten and the trips that were wasted" {
  var world = World.new(1, population: 600), bulletin = Bulletin {}, suppers = 0, wasted_trips = 0
  for tick in 1..=20 * ticks_per_second {
    if tick == 200 {
      expect world.move_stack(carving.courtyards[0], grid.Cell { x: 0, y: 0 })
    }

    world.step()
    for body in world.herd.bodies.filter(body => body.started == tick) {
      if body.activity is :eating(_) { suppers += 1 }
      if body.activity is :sulking(..) { wasted_trips += 1 }
    }
  }

  bulletin.update(world)
  expect bulletin.totals == Totals { suppers, wasted_trips } and wasted_trips > 0
}

test "at every tick, the last minute's totals are what happened in the last 1,200 ticks" {
  set_time_limit(120s)
  var world = World.new(1, population: 600), bulletin = Bulletin {}
  var suppers = List<Int>(), wasted_trips = List<Int>(), turned_back = List<Int>()
  for tick in 1..=2500 {
    if tick % 1000 == 200 {
      place = world.labyrinth.hay.stacks[0].place
      expect world.plant(place) and world.move_stack(place, grid.Cell { x: tick / 1000, y: 0 })
    }

    world.step()
    for body in world.herd.bodies {
      if body.started == tick and body.activity is :eating(_) { suppers.push(tick) }
      if body.started == tick and body.activity is :sulking(..) { wasted_trips.push(tick) }
      if body.turned_back?.at == tick { turned_back.push(tick) }
    }

    bulletin.update(world)
    expect bulletin.last_minute == Totals {
      suppers: suppers.count(at => at > tick - 1200),
      wasted_trips: wasted_trips.count(at => at > tick - 1200),
      turned_back: turned_back.count(at => at > tick - 1200),
    }
  }

  expect bulletin.totals.turned_back == turned_back.size
  expect 0 < bulletin.last_minute.turned_back < turned_back.size
}
