import ./model { slow_plan }
import ./worlds { World }

test "a plan agrees with the model" (world: World) {
  programme = world.programme()
  expect plan(programme) == slow_plan(programme)
}
