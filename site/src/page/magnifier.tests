import test_tabs { css, wait }
import ./looking { open_sea, point }

with test_tabs

test "the card gives a resting hagfish's own threshold, and goes when the pointer moves on" {
  set_time_limit(10m)
  tab = open_sea()
  tab.click("Pause")
  var twin = World.opening()
  twin.advance(0.2)
  hagfish = List
      .filled_by(64, k => k)
      .min_by(k => (twin.population.bodies[k].at - vec2(30, 60)).length())
    else 0
  animal = twin.ledger.animals[hagfish]

  point(tab, twin.population.bodies[hagfish].at)
  wait(200ms)
  expect tab.count(css(".note")) == 0
  wait(300ms)
  expect tab.texts(css(".note strong")) == ["Hagfish, resting"]
  expect tab.texts(css(".note span"))
    == ["{(animal.reserve + 5999) / 6000}%", "0", "{animal.threshold()}"]

  tab.hover("Pause")
  wait(200ms)
  expect tab.count(css(".note")) == 0
}

test "a press of under a second reads a rooted worm's share, and neither zooms nor lowers a whale" {
  set_time_limit(10m)
  tab = open_sea()
  twin = World.opening()
  spot = twin.falls[0].whale.to_plain(vec2(0.55, 0))
  point(tab, spot)
  tab.pointer_down()
  wait(900ms)
  tab.pointer_up()
  expect tab.texts(css(".note strong")) == ["Bone worm, feeding"]
  figures = tab.texts(css(".note span"))
  expect figures[2] == "10" and 10 < (figures[1].to_int() else 0) <= 70

  ring = tab.bounding_box(css(".magnifier"))
  wait(1s)
  expect tab.bounding_box(css(".magnifier")) == ring
}
