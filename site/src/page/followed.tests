import shading { Vec2, vec2 }
import test_tabs { BoundingBox, BrowserTab, becomes_true, css, wait }
import ../sea/plain
import ../sea/world { World }
import ./looking { is_hagfish, open_sea, pixel_color, point, skip, story, twin_of }

with test_tabs

fn is_following(tab: BrowserTab) -> Bool {
  is_pressed = tab.attribute("Follow", "aria-pressed") == "true"
  expect tab.count(css(".followed")) == (if is_pressed { 1 } else { 0 })
  is_pressed
}

fn middle_of(box: BoundingBox) -> Vec2 {
  vec2(F32(box.x + box.width / 2.0), F32(box.y + box.height / 2.0))
}

fn is_centered(tab: BrowserTab) -> Bool {
  (middle_of(tab.bounding_box(css(".ring"))) - vec2(400, 250)).length() < 2
}

fn figures_of(animal: Animal) -> List<Text> {
  trip = animal.trip else panic("it has made no trip")
  resting = trip.beats * animal.kind.resting_cost
  [
    trip.set_out_with,
    trip.eaten,
    trip.burned,
    trip.given,
    trip.reserve,
    resting,
    trip.eaten - trip.burned + resting,
  ].map(amount => amount.with_commas())
}

// Pauses, and gives the books time to catch up.
fn paused_twin(tab: BrowserTab) -> World {
  tab.press("p")
  wait(500ms)
  twin_of(tab)
}

test "G follows the nearest searcher, and the card has its account through to the verdict" {
  set_time_limit(10m)
  tab = open_sea(12s)
  twin = paused_twin(tab)
  id = quarry.pick(twin, plain.center) else panic("there's nobody")
  animal = twin.ledger.animals[id]
  expect not is_following(tab)
  tab.press("g")
  skip(tab, 3s)
  expect is_following(tab) and is_centered(tab) and is_hagfish(pixel_color(tab, vec2(410, 250)))
  expect tab.texts(css(".followed strong")) == ["Hagfish, searching", "This trip"]
  expect tab.is_visible("{animal.caution}, wary") and animal.caution >= 100
  expect tab.texts(css(".account span")) == figures_of(animal)
  expect tab.has_text(css(".account"), "Reserves now") and tab.has_text(css(".gain"), "Gain so far")
  expect story(tab) == "The wary hagfish is searching for food."

  tab.press("p")
  wait(8s)
  expect story(tab) == "The wary hagfish is feeding at a whale." and is_centered(tab)
  wait(32s)
  expect story(tab) == "The wary hagfish is moving on."
  expect becomes_true(12s, () => tab.is_visible("Hagfish, resting"))
  wait(1s)
  rested = paused_twin(tab).ledger.animals[id]
  expect tab.texts(css(".followed strong")) == ["Hagfish, resting", "Last trip: paid"]
  expect tab.texts(css(".account span")) == figures_of(rested)
  expect story(tab) == "The wary hagfish rests. Its gamble paid."

  tab.press("g")
  wait(500ms)
  expect not is_following(tab) and tab.count(css(".ring")) == 0
  expect story(tab) == "Amphipods are cleaning the flesh from the humpback whale."
}

test "G follows the animal whose card is showing, which says if it has made no trip" {
  set_time_limit(10m)
  tab = open_sea()
  twin = paused_twin(tab)
  id = List
      .filled_by(64, k => k)
      .min_by(k => (twin.population.bodies[k].at - vec2(30, 60)).length())
    else 0
  point(tab, twin.population.bodies[id].at)
  wait(500ms)
  tab.press("g")
  wait(500ms)
  animal = twin.ledger.animals[id]
  expect tab.texts(css(".followed strong")) == ["Hagfish, resting"] and tab.count(css(".note")) == 0
  expect tab.is_visible("{animal.caution}, {animal.temper().name}")
  expect tab.texts(css(".account")) == ["It has made no trip yet."]

  // Its card stays when the pointer moves on.
  tab.hover("Pause")
  wait(500ms)
  expect is_following(tab)
  tab.click("Follow")
  wait(200ms)
  expect not is_following(tab)
}

test "zooming, turning, lowering and changing pace keep the view on it, and Escape ends following" {
  set_time_limit(10m)
  tab = open_sea(12s)
  tab.click("Follow")
  wait(2s)
  began_with = tab.texts(css(".account span"))[0]
  for button in [
    "Zoom in",
    "Turn the current left",
    "Lower a whale",
    "Pause",
    "Fast forward",
    "Zoom out",
  ] {
    tab.click(button)
    wait(600ms)
    expect is_following(tab) and is_centered(tab)
  }

  expect tab.texts(css(".books .total dd"))[0] == "244,800,000"
  expect tab.texts(css(".account span"))[0] == began_with
  tab.press("escape")
  wait(200ms)
  expect not is_following(tab)
}

test "in a window of any shape, the card is in view, and clear of the controls and the animal" {
  set_time_limit(10m)
  tab = open_sea(12s, has_touch: each(false, true))
  tab.press("g")
  tab.press("p")
  tab.click("Gambles")
  for _ in ["open", "closed"] {
    for width in [320, 380, 568, 759, 760, 1280] {
      for height in [300, 375, 519, 520, 640, 800] {
        tab.resize(width, height)
        boxes = tab.bounding_boxes(css(".glass, .heading > [role=status]"))
        expect boxes.size == 6
        for k, box in boxes {
          expect box.x >= 0.0 and box.x + box.width <= F64(width)
          expect box.y >= 0.0 and box.y + box.height <= F64(height) and box.height > 15.0
          expect not boxes[..k].any(other => other.overlaps(box))
        }

        middle = BoundingBox {
          x: F64(width / 2 - 8),
          y: F64(height / 2 - 8),
          width: 16.0,
          height: 16.0,
        }

        expect not tab.bounding_box(css(".followed")).overlaps(middle)
        expect not tab.overflows_horizontally(css(".followed"))
      }
    }

    tab.click("Where the energy is")
  }
}
