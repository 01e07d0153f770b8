fn water_roses(edit gardens: Gardens, edit deliveries: Deliveries, a_second: Size, seconds: Int) {
  for _ in 0..seconds * 10 {
    deliveries.receive(Garden.roses.x, a_second / 10)
    gardens.grow(deliveries, 0.1)
  }
}

test "only the garden that's watered blooms, and it slowly wilts when the water stops" {
  var gardens = Gardens(), deliveries = Deliveries()
  water_roses(edit gardens, edit deliveries, 1_000_000, 20)
  for garden in Garden.all {
    expect gardens.bed(garden).growth == (if garden == :roses { 1.0 } else { 0.0 })
  }

  water_roses(edit gardens, edit deliveries, 0, 5)
  expect gardens.bed(:roses).is_in_bloom()
  water_roses(edit gardens, edit deliveries, 0, 60)
  expect gardens.bed(:roses).growth < 0.01
}

test "a garden that gets half of what it needs stays half grown" {
  var gardens = Gardens(), deliveries = Deliveries()
  water_roses(edit gardens, edit deliveries, thirst / 2, 300)
  expect 0.49 < gardens.bed(:roses).growth < 0.51
  expect not gardens.bed(:roses).is_in_bloom()
}
