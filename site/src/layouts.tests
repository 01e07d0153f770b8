import ./helpers/worlds { held_on, run_for }
import ./world { World }

test "building the cliff that's there spills every ledge, and isn't a change" {
  set_time_limit(2m)
  var world = World(1)
  world.apply(:build(:example))
  run_for(edit world, 10)
  before = copy world.waterfall
  expect before.ledges.count(ledge => held_on(ledge) > 0) == 10

  world.apply(:build(each(Design.example, Design.best(Layout(before)))))
  expect Layout(world.waterfall) == Layout(before)
  expect world.waterfall.ledges.sum(held_on) == 0
  expect world.waterfall.drops[before.drops.size..].sum(drop => drop.volume)
    == before.ledges.sum(held_on)

  world.apply(:undo)
  expect Layout(world.waterfall) == Layout.bare() and not world.can_undo()
}
