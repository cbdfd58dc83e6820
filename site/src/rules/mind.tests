import ./samples { at }

fn sighting_in(column: Int, seen_at: Tick) -> Sighting {
  Sighting { place: at(column, 0), dye: :mint, seen_at }
}

// He has been let down about each of the first few columns, all at tick 10.
fn after_letdowns(count: Int) -> Mind {
  var mind = Mind.new(at(0, 5))
  for column in 0..count {
    expect mind.hear(Story { sighting: sighting_in(column, 5) })
    mind.give_up(10)
  }

  mind
}

fn doubted_columns(mind: Mind) -> List<Int> {
  List
    .filled_by(8, column => column)
    .filter(column => mind.doubts(Story { sighting: sighting_in(column, 5) }))
}

test "he remembers four letdowns, and a fifth pushes out the oldest" {
  expect doubted_columns(after_letdowns(4)) == [0, 1, 2, 3]
  expect doubted_columns(after_letdowns(5)) == [1, 2, 3, 4]
  expect doubted_columns(after_letdowns(7)) == [3, 4, 5, 6]
}

test "he refuses news of the place up to the tick of his letdown, and takes it from the next" {
  var mind = after_letdowns(1)
  expect not mind.hear(Story { sighting: sighting_in(0, 10) })
  expect mind.hear(Story { sighting: sighting_in(0, 11) })
}
