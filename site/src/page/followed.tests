import random
import shading { Vec2, floor, vec2 }
import test_tabs { BrowserTab, becomes_true, css, wait }
import ../sea/plain
import ../sea/world { World }
import ./colors { is_hagfish, pixel_color }
import ./layout {
  draw_window, expect_apart_in_window, is_followed_in_sight, is_on_water, middle_of, square_around,
  sweep_windows,
}
import ./readings { from_whales, is_following, story }
import ./viewer { open_paused, open_sea, open_undrawn, pixel_of, point, skip, touch, twin_of }

with test_tabs

fn is_centered(tab: BrowserTab) -> Bool {
  (middle_of(tab.bounding_box(css(".ring"))) - vec2(400, 250)).length() < 2
}

fn way_to_mark(tab: BrowserTab) -> Vec2 {
  middle_of(tab.bounding_box(css(".origin"))) - middle_of(tab.bounding_box(css(".ring")))
}

fn figures_of(animal: Animal) -> List<Text> {
  trip = animal.trip else panic("it has made no trip")
  resting = trip.beats * animal.kind.resting_cost
  [
    trip.set_out_with,
    trip.eaten,
    trip.burned,
    trip.given,
    trip.reserve,
    resting,
    trip.eaten - trip.burned + resting,
  ].map(amount => amount.with_commas())
}

// Pauses, and gives the books time to catch up.
fn paused_twin(tab: BrowserTab) -> World {
  tab.press("p")
  wait(500ms)
  twin_of(tab)
}

test "G follows the nearest searcher, and the card has its account through to the verdict" {
  set_time_limit(10m)
  tab = open_sea(12s)
  twin = paused_twin(tab)
  id = quarry.pick(twin, plain.center) else panic("there's nobody")
  animal = twin.ledger.animals[id]
  expect not is_following(tab)
  tab.press("g")
  skip(tab, 3s)
  expect is_following(tab) and is_centered(tab) and is_hagfish(pixel_color(tab, vec2(410, 250)))
  expect tab.texts(css(".followed strong")) == ["Hagfish, searching", "This trip"]
  expect tab.is_visible("{animal.caution}, wary") and animal.caution >= 100
  expect tab.texts(css(".account span")) == figures_of(animal)
  expect tab.has_text(css(".account"), "Reserves now") and tab.has_text(css(".gain"), "Gain so far")
  expect story(tab) == "The wary hagfish is searching for food."

  tab.press("p")
  wait(8s)
  expect story(tab) == "The wary hagfish is feeding at a whale." and is_centered(tab)
  wait(32s)
  expect story(tab) == "The wary hagfish is moving on."
  expect becomes_true(12s, () => tab.is_visible("Hagfish, resting"))
  wait(1s)
  rested = paused_twin(tab).ledger.animals[id]
  expect tab.texts(css(".followed strong")) == ["Hagfish, resting", "Last trip: paid"]
  expect tab.texts(css(".account span")) == figures_of(rested)
  expect story(tab) == "The wary hagfish rests. Its gamble paid."

  tab.press("g")
  wait(500ms)
  expect not is_following(tab) and tab.count(css(".ring")) == 0
  expect story(tab) == "Amphipods are cleaning the flesh from the humpback whale."
}

test "a searcher whose smell is turned away loses its gamble, and starves with that account" {
  set_time_limit(10m)
  tab = open_undrawn()
  wait(12s)
  for key in ["g", "d", "d", "d"] { tab.press(key) }
  wait(1s)
  expect tab.texts(css(".followed strong"))[0] == "Hagfish, searching"
  expect tab.texts(css(".followed p")).has("Loses the trail below 15")

  for (time, plight) in [(14s, "rests. Its gamble was lost"), (20s, "has starved")] {
    wait(time)
    expect story(tab) == "The wary hagfish {plight}."
    expect tab.texts(css(".account > *")) == [
      "Last trip: lost", "Set out with 142,280", "Eaten 0", "Burned 131,400", "Given to young 0",
      "Ended with 10,880", "Rest would cost 10,220", "Gain -121,180",
    ]
  }
}

test "the mark is where the animal had been lying, and the line is its path while followed" {
  set_time_limit(10m)
  tab = open_sea(12s)
  first = paused_twin(tab)
  id = quarry.pick(first, plain.center) else panic("there's nobody")
  tab.press("g")
  tab.press("p")
  wait(3s)
  at = paused_twin(tab).population.bodies[id].at

  // There are 500 pixels to 30 meters, and it has been swimming west.
  (lair, start) = (World.opening().population.bodies[id].at, first.population.bodies[id].at)
  expect (way_to_mark(tab) - (lair - at) * 500 / 30).length() < 2 and lair.x > start.x + 3
  line = tab.bounding_box(css(".path"))
  expect is_centered(tab) and (F32(line.x) - 400).abs() < 6
  expect (F32(line.width) - (start.x - at.x) * 500 / 30).abs() < 12
}

test "G follows the animal whose card is showing, which says if it has made no trip" {
  set_time_limit(10m)
  tab = open_sea()
  twin = paused_twin(tab)
  id = List
      .filled_by(64, k => k)
      .min_by(k => (twin.population.bodies[k].at - vec2(30, 60)).length())
    else 0
  point(tab, pixel_of(twin.population.bodies[id].at))
  wait(500ms)
  tab.press("g")
  wait(500ms)
  animal = twin.ledger.animals[id]
  expect tab.texts(css(".followed strong")) == ["Hagfish, resting"] and tab.count(css(".note")) == 0
  expect tab.is_visible("{animal.caution}, {animal.temper().name}")
  expect tab.texts(css(".account")) == ["It has made no trip yet."]

  // Its card stays when the pointer moves on.
  tab.hover("Pause")
  wait(500ms)
  expect is_following(tab)
  tab.click("Follow")
  wait(200ms)
  expect not is_following(tab)
}

test "the card of a worm that's still on its first outing says that it isn't a trip" {
  set_time_limit(10m)
  tab = open_paused()
  point(tab, vec2(544, 282))
  wait(500ms)
  tab.press("g")
  wait(500ms)
  expect tab.texts(css(".followed strong")) == ["Bone worm, feeding"] and tab.is_visible("74, bold")
  expect tab.texts(css(".account")) == ["It has made no trip yet. A first outing isn't one."]
}

test "zooming, turning, lowering and changing pace keep the view on it, and Escape ends following" {
  set_time_limit(10m)
  tab = open_sea(12s)
  tab.click("Follow")
  wait(2s)
  began_with = tab.texts(css(".account span"))[0]
  for button in [
    "Zoom in",
    "Turn the current left",
    "Lower a whale",
    "Pause",
    "Fast forward",
    "Zoom out",
  ] {
    tab.click(button)
    wait(600ms)
    expect is_following(tab) and is_centered(tab)
  }

  expect from_whales(tab) == "244,800,000"
  expect tab.texts(css(".account span"))[0] == began_with
  tab.press("escape")
  wait(200ms)
  expect not is_following(tab)
}

test "lowering a whale and taking it back keep the view, the card and the story on the animal" {
  set_time_limit(10m)
  tab = open_sea(12s)
  tab.press("g")
  wait(2s)
  began_with = tab.texts(css(".account span"))[0]
  for (key, total) in [("w", "244,800,000"), ("u", "163,200,000"), ("u", "163,200,000")] {
    tab.press(key)
    for _ in 0..2 {
      wait(500ms)
      expect is_following(tab) and is_centered(tab) and story(tab).starts_with("The wary hagfish")
      expect tab.texts(css(".account span"))[0] == began_with
      expect from_whales(tab) == total
    }
  }
}

test "a press that's held for a second follows the swimmer that it came down on" {
  set_time_limit(10m)
  is_finger = each(false, true)
  tab = open_sea(12s, has_touch: is_finger)
  twin = paused_twin(tab)
  id = quarry.pick(twin, vec2(100, 60)) else panic("there's nobody")
  (animal, at) = (twin.ledger.animals[id], twin.population.bodies[id].at)
  pixel = pixel_of(at)
  if is_finger {
    touch(tab, pixel)
  } else {
    point(tab, pixel)
    tab.pointer_down()
  }

  // It's far from the pointer by the time that its card shows.
  tab.press("f")
  wait(900ms)
  expect not is_following(tab)
  wait(300ms)
  expect is_following(tab) and tab.texts(css(".account span"))[0] == figures_of(animal)[0]

  if is_finger { tab.finger_up() } else { tab.pointer_up() }
  wait(2s)
  expect is_following(tab) and is_centered(tab)
  expect from_whales(tab) == "163,200,000"
}

test "a press that moves, or that a second finger joins, follows nobody" {
  set_time_limit(10m)
  tab = open_sea()
  worm = World.opening().falls[0].whale.to_plain(vec2(0.55, 0))
  point(tab, pixel_of(worm))
  tab.pointer_down()
  wait(600ms)
  expect tab.count(css(".note")) == 1
  point(tab, pixel_of(worm + vec2(4, 0)))
  wait(1500ms)
  tab.pointer_up()
  expect not is_following(tab)

  pixel = pixel_of(worm)
  touch(tab, vec2(300, 400), finger: 1)
  touch(tab, pixel, finger: 2)
  wait(1500ms)
  expect not is_following(tab)
}

test "a minute of fast forward after it has starved, the card and the view are as they were" {
  set_time_limit(10m)
  tab = open_sea(12s)
  twin = paused_twin(tab)
  var ahead = copy twin
  while not ahead.ledger.animals[..120].any(animal => animal.trip?.verdict == :starved) {
    ahead.advance(0.1)
  }

  id = ahead.ledger.animals.find_where(animal => animal.trip?.verdict == :starved)
    else panic("one has")
  tab.click("Where the energy is")
  point(tab, pixel_of(twin.population.spines[id].joints[0]))
  wait(500ms)
  tab.press("g")
  tab.click("Where the energy is")
  tab.press("p")
  expect becomes_true(30s, () => tab.is_visible("Hagfish, starved"))
  wait(3s)
  (ring, mark) = (tab.bounding_box(css(".ring")), way_to_mark(tab))

  tab.set_frame_rate(4)
  tab.press("f")
  wait(1m)
  expect tab.texts(css(".followed strong")) == ["Hagfish, starved", "Last trip: starved"]
  expect tab.texts(css(".account span")) == figures_of(ahead.ledger.animals[id])
  expect story(tab).ends_with("hagfish has starved on its trip.")
  expect (middle_of(tab.bounding_box(css(".ring"))) - middle_of(ring)).length() < 0.5
  expect (way_to_mark(tab) - mark).length() < 0.5

  // The tide has brought other whales down meanwhile.
  expect from_whales(tab) != "163,200,000"
}

// The books after ten of the world's minutes, in which this key is pressed every few seconds. It
// takes a whole number of seconds, so that the next tab is given the same frames.
fn books_after_pressing(key: Str) -> List<Text> {
  tab = open_sea(1s)
  tab.set_frame_rate(4)
  tab.press("f")
  for round in 0..40 {
    tab.press(key)
    if round % 10 == 5 { tab.press("w") }
    if round % 8 == 7 { tab.press("d") }
    wait(3s)
    expect is_following(tab) == (key == "g" and round % 2 == 0)
  }

  tab.press("p")
  tab.click("Gambles")
  wait(1s)
  books = tab.texts(css(".books :is(dd, li, td, .cautions)"))
  tab.close()
  books
}

test "pressing G changes nothing in the books or the tally" {
  set_time_limit(20m)
  unwatched = books_after_pressing("x")
  expect unwatched.size == 47 and books_after_pressing("g") == unwatched
}

// Puts two fingers down, 80 pixels apart, and slides each this far to the right.
fn slide(tab: BrowserTab, first: F64, second: F64) {
  touch(tab, vec2(200, 350), finger: 1)
  touch(tab, vec2(280, 350), finger: 2)
  for step in 1..=5 {
    tab.finger_move(css("canvas"), 200.0 + first * F64(step) / 5.0, 350.0 + F64(step), finger: 1)
    tab.finger_move(css("canvas"), 280.0 + second * F64(step) / 5.0, 350.0, finger: 2)
  }

  // One finger lingers, and slips.
  tab.finger_up(finger: 1)
  tab.finger_move(css("canvas"), 284.0 + second, 352.0, finger: 2)
  tab.finger_up(finger: 2)
  wait(2s)
}

test "the wheel, a pinch and a drag of the current keep the view on it, and sliding it doesn't" {
  set_time_limit(10m)
  tab = open_sea(12s)
  tab.press("g")
  tab.press("p")
  wait(3s)

  // The mark's distance from the animal shows the zoom.
  first = way_to_mark(tab).length()
  slide(tab, 0.0, 80.0)
  expect is_following(tab) and is_centered(tab)
  expect (way_to_mark(tab).length() / first - 2).abs() < 0.05

  slide(tab, 20.0, -20.0)
  expect is_following(tab) and (way_to_mark(tab).length() / first - 1).abs() < 0.05

  point(tab, vec2(100, 400))
  tab.scroll_by(css("canvas"), 0.0, -200.0)
  wait(2s)
  expect is_following(tab) and is_centered(tab) and way_to_mark(tab).length() > first * 1.1

  tab.pointer_down()
  point(tab, vec2(200, 400))
  tab.pointer_up()
  wait(500ms)
  expect is_following(tab) and is_centered(tab)

  slide(tab, 60.0, 60.0)
  expect not is_following(tab)
}

test "a click on the mud keeps following, and the crosshair at an edge or a click on a whale ends it" {
  set_time_limit(10m)
  tab = open_sea(12s, width: 400, height: 400)
  tab.press("g")
  wait(2s)

  tab.press("c")
  wait(2s)
  expect is_following(tab) and story(tab).starts_with("The wary hagfish")
  tab.click("Where the energy is")
  expect from_whales(tab) == "244,800,000"
  expect (middle_of(tab.bounding_box(css(".ring"))) - vec2(200, 200)).length() < 2

  expect becomes_true(10s, () => tab.is_visible("Hagfish, feeding"))
  wait(4s)
  tab.press("c")
  wait(500ms)
  expect not is_following(tab) and story(tab) == "Hagfish are opening the humpback whale's hide."

  tab.press("g")
  for _ in 0..12 { tab.press("right") }
  expect is_following(tab)
  tab.press("right")
  expect not is_following(tab)
}

test "in a window of any shape, the card is in view, and clear of the controls and the animal" {
  set_time_limit(10m)
  tab = open_sea(12s, has_touch: each(false, true))
  tab.press("g")
  tab.press("p")
  tab.click("Gambles")
  sweep_windows(tab, are_books_open => {
    panels = tab.bounding_boxes(css(".glass, .heading > [role=status]"))
    expect panels.size == 6 and panels.all(box => box.height > 15.0)
    expect_apart_in_window(tab, panels)

    controls = tab.bounding_boxes(css(".dock button, .compass"))
    expect controls.size == 14 and controls.all(box => box.width >= 30.0)
    expect controls[4].y == controls[3].y  // Take back stays by Lower.
    expect_apart_in_window(tab, controls + tab.bounding_boxes(css(".followed, .books")))

    window = tab.bounding_box(css("canvas"))
    middle = square_around(middle_of(window).map(floor), 8)
    expect not tab.bounding_box(css(".followed")).overlaps(middle)
    expect are_books_open or not panels.any(box => box.overlaps(middle))
    expect not tab.overflows_horizontally(css(".followed"))
  })
}

test "on a phone, one that's followed by the plain's edge is in sight, and Escape moves nothing" {
  set_time_limit(10m)
  (y, title) = each((F32(80), "Amphipod, resting"), (F32(745), "Worm larva, resting"))
  tab = open_paused(390, 844, has_touch: true)
  touch(tab, vec2(20, y))
  wait(1300ms)
  tab.finger_up()
  wait(3s)
  expect tab.texts(css(".followed strong")) == [title] and is_followed_in_sight(tab)

  // The same animal is still under that pixel.
  ring = middle_of(tab.bounding_box(css(".ring")))
  tab.press("escape")
  wait(2s)
  touch(tab, ring)
  wait(500ms)
  expect not is_following(tab) and tab.texts(css(".note strong")) == [title]
  expect (middle_of(tab.bounding_box(css(".magnifier"))) - ring).length() < 0.5
}

// The books start open in this first window, and the viewer never touches them.
test "wherever it is, in any window and at any zoom, nothing hides the followed animal" {
  set_time_limit(10m)
  (seed, place) = each((0, vec2(0, 0)), (1, vec2(160, 100)), (2, vec2(108, 58)))
  tab = open_paused(has_touch: seed != 0)
  twin = twin_of(tab)
  id = specimen.nearest(twin, place, 20) else panic("there's nobody")
  point(tab, pixel_of(twin.population.bodies[id].at))
  wait(500ms)
  tab.press("g")
  wait(3s)
  var rng = random.new(seed), cards = 0
  for _ in 0..20 {
    (width, height) = draw_window(edit rng)
    tab.resize(width, height)
    tab.press(["i", "o"][rng.below(2)])
    wait(500ms)
    expect is_followed_in_sight(tab)

    // Nor does the card of a neighbor.
    aside = vec2(F32(rng.below(300) - 150), F32(rng.below(200) - 100))
    pixel = middle_of(tab.bounding_box(css(".ring"))) + aside
    if not is_on_water(tab, pixel) { continue }
    point(tab, pixel)
    wait(500ms)
    expect is_followed_in_sight(tab)
    cards += tab.count(css(".note"))
  }

  // The corners are nearly empty, but the skeleton is crowded.
  expect seed != 2 or cards > 3
}
