import ./helpers/places { at_meters }

test "Undo lets go first, unless there's nothing to take back" {
  var world = World(1)
  world.apply(:press(at_meters(0, 3), :shape))
  expect Move.undo.parts(world) == []
  world.apply(:press(at_meters(0, 40), :shape))
  expect Move.undo.parts(world) == [:release, :undo]
}
