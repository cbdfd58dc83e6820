const here = Cell { x: 3, y: 4 }
const there = Cell { x: 9, y: 2 }

test "a stack feeds 240, and then there's nothing to see" {
  var hay = Hay.new()
  expect hay.deliver(here, :mint)
  for _ in 0..239 { expect hay.serve(here) }
  expect hay.witness(here, 7) == Sighting { place: here, dye: :mint, seen_at: 7 }
  expect hay.serve(here)
  expect not hay.serve(here) and hay.witness(here, 8) is none
}

test "a stack that's moved keeps its hay, and changes its pennant" {
  var hay = Hay.new()
  expect hay.deliver(here, :mint) and hay.serve(here)
  expect hay.move(here, there, :poppy)
  expect hay.stacks == [Stack { place: there, dye: :poppy, portions: 239 }]
}

test "two stacks can't share a cell" {
  var hay = Hay.new()
  expect hay.deliver(here, :mint) and hay.deliver(there, :sky)
  expect not hay.deliver(here, :rose) and not hay.move(here, there, :rose)
}

test "there's room for eight stacks" {
  var hay = Hay.new()
  for x in 0..10 { expect hay.deliver(Cell { x, y: 0 }, :mint) == (x < 8) }
}

test "a portion comes from the stack that's eaten at, and only that stack runs out" {
  var hay = Hay.new()
  expect hay.deliver(here, :mint) and hay.deliver(there, :sky) and hay.serve(there)
  expect hay.stacks.map(stack => (stack.place, Int(stack.portions))) == [(here, 240), (there, 239)]
  for _ in 0..239 { expect hay.serve(there) }
  expect hay.stacks == [Stack { place: here, dye: :mint, portions: 240 }]
}

test "the stack that's asked for is the one that's moved" {
  corner = Cell { x: 0, y: 0 }
  var hay = Hay.new()
  expect hay.deliver(here, :mint) and hay.deliver(there, :sky) and hay.serve(there)
  expect hay.move(there, corner, :poppy)
  expect hay.stacks == [
    Stack { place: here, dye: :mint, portions: 240 },
    Stack { place: corner, dye: :poppy, portions: 239 },
  ]
}
