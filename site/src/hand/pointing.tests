import shading { vec2 }
import ../rules/samples { at }
import ./setup { plain_world }

test "of two stacks side by side, the nearer is grabbed" {
  var world = plain_world(true)
  expect world.add_stack(at(22, 14))
  expect stack_near(vec2(21.9, 14.5), world) == at(21, 14)
  expect stack_near(vec2(22.1, 14.5), world) == at(22, 14)
}
