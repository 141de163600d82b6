import ./src/model { slow_plan }
import ./src/worlds { World }

test "a plan agrees with the model" (world: World) {
  programme = world.programme()
  expect plan(programme) == slow_plan(programme)
}
