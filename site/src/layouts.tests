import ./helpers/worlds { run_for }
import ./ledge { Ledge }
import ./world { World }

fn water_on(ledge: Ledge) -> Int { ledge.leftward.sum() + ledge.rightward.sum() }

test "building the cliff that's there spills every ledge, and isn't a change" {
  set_time_limit(2m)
  var world = World(1)
  world.apply(:build(:example))
  run_for(edit world, 10)
  before = copy world.waterfall
  expect before.ledges.count(ledge => water_on(ledge) > 0) == 10

  world.apply(:build(each(Design.example, Design.best(Layout(before)))))
  expect Layout(world.waterfall) == Layout(before)
  expect world.waterfall.ledges.sum(water_on) == 0
  expect world.waterfall.drops[before.drops.size..].sum(drop => drop.volume)
    == before.ledges.sum(water_on)

  world.apply(:undo)
  expect Layout(world.waterfall) == Layout.bare() and not world.can_undo()
}
