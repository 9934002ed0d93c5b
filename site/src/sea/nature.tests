import shading { vec2 }
import ./drawn

fn leave_alone(edit nature: Nature, edit world: World, seconds: Int) {
  for _ in 0..seconds {
    nature.act(edit world, 1)
    world.advance(1)
  }
}

test "a whale comes down by itself after a famine, and no other while it has meat" {
  var world = World.new(1), nature = Nature()
  leave_alone(edit nature, edit world, 20)
  expect world.whale_count == 0
  leave_alone(edit nature, edit world, 1)
  expect world.whale_count == 1
  leave_alone(edit nature, edit world, 45)
  expect world.whale_count == 1
}

test "the tide waits for a while after the viewer turns the current" {
  var world = World.new(1), nature = Nature { hold: 0 }
  world.turn_current(2)
  nature.hold_the_current()
  leave_alone(edit nature, edit world, 44)
  expect world.current.goal == 2
  leave_alone(edit nature, edit world, 20)
  expect world.current.goal > 2.05
}

test "left alone for a quarter of an hour, the plain keeps its whales coming and its books right" {
  set_time_limit(5m)
  var world = World.opening(), nature = Nature()
  for _ in 0..30 {
    leave_alone(edit nature, edit world, 30)
    expect drawn.lie_apart(world.falls.map(fall => fall.whale))
  }

  books = world.ledger
  expect world.whale_count >= 6
  expect books.in_tissues() + books.in_animals() + books.spent == books.lowered + books.brought
  expect world.population.bodies.all(body => body.at.is_finite() and body.heading.is_finite())
}

test "a natural fall isn't taken back, though an older whale of the viewer's is" {
  set_time_limit(5m)
  var world = World.new(1), nature = Nature()
  expect world.lower(:minke, vec2(55, 50), is_viewers: true)
  while world.whale_count == 1 { leave_alone(edit nature, edit world, 1) }
  expect world.take_back() and not world.take_back()
  expect world.falls.map(fall => fall.is_rising()) == [true, false]
}
