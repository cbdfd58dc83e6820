import ./rules/grid { Cell }
import ./rules/hay { Sighting }

test "an age is given in seconds, and then in minutes" {
  expect time_since(100, 119) == "just now"
  expect time_since(100, 2499) == "119 s ago"
  expect time_since(100, 2500) == "2 min ago"
}

test "only a witness says that he saw it himself" {
  expect [0, 1, 2, 3].map(retellings => source(retellings)) == [
    "I saw it myself",
    "A fellow told me he saw it",
    "A friend of a friend saw it",
    "It's come through 3 of us, and was seen",
  ]
}

test "a wall is blamed only when it's a wall's fault" {
  sighting = Sighting { place: Cell { x: 0, y: 0 }, dye: :mint, seen_at: 0 }
  expect doing(:sulking(sighting, :wall_in_the_way)).contains("wall")
    and verdict(:walled_off).contains("wall")
  expect not doing(:sulking(sighting, :hay_gone)).contains("wall")
    and not verdict(:hay_gone).contains("wall")
}
