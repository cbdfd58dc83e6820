// What a minotaur remembers about some hay: who saw it when, and the way there from where he
// stands.
import ./grid { Cell, Heading }
import ./hay { Sighting }
import ./maze { Edge, Maze, edge_of }

// Nobody can keep more steps than this in his head.
pub const longest_route = 26

// The steps of a route are listed backward, so that the next one is the last in the list.
// `retellings` counts the minotaurs that the story has passed through since the one who saw the
// hay.
pub data Story { sighting: Sighting, route: List<Heading> = [], retellings: Int = 0 }
  where route.size <= longest_route

// Whether a route goes from a cell to the place of a sighting, by steps that have each been open at
// some time since that sighting was made.
pub spec fn leads(route: [Heading], from: Cell, sighting: Sighting, maze: Maze) -> Bool {
  heading = route.last() else return from == sighting.place
  next = from.neighbor(heading) else return false
  edge = edge_of(from, heading) else return false
  maze.was_open(edge, sighting.seen_at) and leads(route[..route.size - 1], next, sighting, maze)
}

pub spec fn Story.leads_from(self, cell: Cell, maze: Maze) -> Bool {
  leads(@route, cell, @sighting, maze)
}

// How many steps of a route are left when it first reaches a cell, or none if it never does.
spec fn left_on_reaching(goal: Cell, route: [Heading], from: Cell) -> Int? {
  if from == goal { return route.size }
  heading = try route.last()
  left_on_reaching(goal, route[..route.size - 1], try from.neighbor(heading))
}

pub fn Story.next_step(self) -> Heading? { @route.last() }

// Whether a route from a cell goes through an edge.
pub fn crosses(route: [Heading], from: Cell, edge: Edge) -> Bool {
  heading = route.last() else return false
  next = from.neighbor(heading) else return false
  edge_of(from, heading) == edge or crosses(route[..route.size - 1], next, edge)
}

// The fresher story is the better one, and of two that are equally fresh, the one with the shorter
// route.
pub fn Story.is_better_than(self, other: Story) -> Bool {
  (seen_at, other_seen_at) = (@sighting.seen_at, other.sighting.seen_at)
  seen_at > other_seen_at or (seen_at == other_seen_at and @route.size < other.route.size)
}

// Turns a story that's told from one cell into the same story from a cell within reach of it. If
// the route passes through the new cell, it's cut short there. Otherwise it gains a step, and is
// lost if that makes it too long to remember.
pub fn Story.adapted(self, from: Cell, to: Cell, maze: Maze) -> Story? {
  claim if result is some(story) {
    maze.are_in_reach(from, to)
      and story.sighting == @sighting
      and story.retellings == @retellings
      and story.route.size == (left_on_reaching(to, @route, from) else @route.size + 1)
      and every k in 0..min(story.route.size, @route.size) { story.route[k] == @route[k] }
      and (if @leads_from(from, maze) { story.leads_from(to, maze) })
  }

  claim (result is not none)
    == (maze.are_in_reach(from, to)
      and (@route.size < 26 or left_on_reaching(to, @route, from) is not none))
  claim if @next_step() is some(heading) and maze.step(from, heading) == to {
    result is some(story) and story.route == @route[..@route.size - 1]
  }

  if not maze.are_in_reach(from, to) { return none }
  if @steps_left_at(to, from, maze) is some(left) { return Story { ..self, route: @route[..left] } }
  if @route.size == longest_route { return none }
  Story { ..self, route: @route + [try to.heading_to(from)] }
}

// The story of someone who's carried from one cell to another. He learns no turns in the air, so
// it's lost unless he's set down on its route, or where he could have got with one step.
pub fn Story.carried(self, from: Cell, to: Cell, maze: Maze) -> Story? {
  claim result == match left_on_reaching(to, @route, from) {
    some(left) => some(Story { ..self, route: @route[..left] })
    none => @adapted(from, to, maze)
  }

  claim if result is some(story) and @leads_from(from, maze) { story.leads_from(to, maze) }

  left = @steps_left_at(to, from, maze) else return @adapted(from, to, maze)
  Story { ..self, route: @route[..left] }
}

// How many steps remain when the route reaches a cell, or none if it never does.
fn Story.steps_left_at(self, goal: Cell, from: Cell, maze: Maze) -> Size? {
  claim result == left_on_reaching(goal, @route, from)
  claim if result is some(left) {
    left <= @route.size
      and (if @leads_from(from, maze) { leads(@route[..left], goal, @sighting, maze) })
  }

  var cell = from, left = @route.size
  while cell != goal {
    // The rest of a sound route is itself sound, from the cell that has been reached.
    invariant if @leads_from(from, maze) { leads(@route[..left], cell, @sighting, maze) }
    invariant left_on_reaching(goal, @route[..left], cell) == left_on_reaching(goal, @route, from)

    if left == 0 { return none }
    left -= 1
    cell = try cell.neighbor(@route[left])
  }

  left
}

// No change to the walls can undo the fact that a route was walkable.
pub proof fn still_leads(
  route: [Heading],
  from: Cell,
  sighting: Sighting,
  before: Maze,
  after: Maze,
) {
  require every edge: Edge {
    if before.was_open(edge, sighting.seen_at) { after.was_open(edge, sighting.seen_at) }
  }

  claim if leads(route, from, sighting, before) { leads(route, from, sighting, after) }

  if route.last() is some(heading) and from.neighbor(heading) is some(next) {
    still_leads(route[..route.size - 1], next, sighting, before, after)
  }
}

// Where a walker ends up by following a route through the walls as they stand now.
pub spec fn walked(route: [Heading], from: Cell, maze: Maze) -> Cell? {
  heading = route.last() else return from
  walked(route[..route.size - 1], try maze.step(from, heading), maze)
}

// Directions only ever fail because of a wall that was closed after the hay was seen.
pub proof fn can_be_walked(route: [Heading], from: Cell, sighting: Sighting, maze: Maze) {
  require leads(route, from, sighting, maze)
  require every edge: Edge {
    if maze.was_open(edge, sighting.seen_at) { maze.is_open(edge) }
  }

  claim walked(route, from, maze) == sighting.place

  if route.last() is some(heading) and from.neighbor(heading) is some(next) {
    can_be_walked(route[..route.size - 1], next, sighting, maze)
  }
}

// A route that can still be walked ends where the hay was seen.
pub proof fn ends_at_sighting(route: [Heading], from: Cell, sighting: Sighting, maze: Maze) {
  require leads(route, from, sighting, maze)

  claim if walked(route, from, maze) is some(end) { end == sighting.place }

  if route.last() is some(heading) and from.neighbor(heading) is some(next) {
    ends_at_sighting(route[..route.size - 1], next, sighting, maze)
  }
}

// A route that can still be walked goes through no wall.
pub proof fn avoids_wall(route: [Heading], from: Cell, wall: Edge, maze: Maze) {
  require not maze.is_open(wall)

  claim if walked(route, from, maze) is not none { not crosses(route, from, wall) }

  if route.last() is some(heading) and from.neighbor(heading) is some(next) {
    avoids_wall(route[..route.size - 1], next, wall, maze)
  }
}
