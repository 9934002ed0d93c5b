// These look at the picture. To know where things should be, each runs a twin of the page's world.
import shading { vec2 }
import test_tabs { BrowserTab, css, open_tab, role, wait }
import ./page/colors {
  color, colors_on, is_amphipod, is_blue_skin, is_bone, is_flesh, is_hagfish, is_mud, is_skin,
  is_worm, pixel_color, wash,
}
import ./page/readings { energy_figures, from_whales }
import ./page/viewer { camera_in, click, open_sea, pixel_of, point, skip }
import ./sea/skeleton
import ./sea/whale { Species }
import ./sea/world { World }

with test_tabs

test "the first screen has mud, a whale, a red garden on bones, and resting hagfish" {
  set_time_limit(10m)
  tab = open_sea()
  twin = World.opening()
  expect is_mud(wash(tab, vec2(30, 75)))
  expect is_skin(color(tab, twin.falls[1].whale.at))

  garden = colors_on(tab, twin.falls[0].whale)
  expect garden.count(is_bone) > 5 and garden.count(is_worm) > 5

  // The mud is stained black beside the backbone.
  skeleton = twin.falls[0].whale
  expect wash(tab, skeleton.to_plain(vec2(0.6, 0.1))).g + 10
    < wash(tab, skeleton.to_plain(vec2(0.6, 0.27))).g

  in_the_open = twin.population.spines[..30].filter(backbone => {
    head = backbone.joints[0]
    80 < head.x < 120 and 25 < head.y < 80
  })

  expect in_the_open.size > 2
  for backbone in in_the_open {
    expect backbone.joints[2..8].any(joint => is_hagfish(color(tab, joint)))
  }
}

test "a whale's skin gives way to hagfish, to amphipods on its flesh, and to worms on its bones" {
  set_time_limit(10m)
  tab = open_sea(5s)
  whale = World.opening().falls[1].whale
  fresh = colors_on(tab, whale)
  expect fresh.count(is_skin) > 40 and fresh.count(is_flesh) + fresh.count(is_worm) == 0

  tab.set_frame_rate(5)
  skip(tab, 20s)
  expect colors_on(tab, whale).count(is_hagfish) > 3

  skip(tab, 30s)
  opened = colors_on(tab, whale)
  expect opened.count(is_flesh) > 10 and opened.count(is_amphipod) > 5

  skip(tab, 90s)
  garden = colors_on(tab, whale)
  expect garden.count(is_bone) > 5 and garden.count(is_worm) > 10
}

// A wisp is a thin line that's greener than the water on both sides of it. So is the gap between
// two red animals, which doesn't count.
fn wisps_across(tab: BrowserTab, east: F32) -> Int {
  across =
    List.filled_by(70, k => color(tab, vec2(east, 30 + F32(k) * 0.4))).map(seen => seen.g - seen.r)
  List.filled_by(66, k => k).count(k => {
    min(across[k], across[k + 4]) > 15 and across[k + 2] - max(across[k], across[k + 4]) > 8
  })
}

test "a whale's smell turns the water green downstream, and a drag sends it the other way" {
  set_time_limit(10m)
  tab = open_sea(4s)
  (west, east) = (vec2(20, 42), vec2(80, 42))
  (clean_west, clean_east) = (wash(tab, west).g, wash(tab, east).g)
  skip(tab, 10s)
  expect wash(tab, east).g > clean_east + 12 and wash(tab, west).g < clean_west + 4

  expect [F32(64), 68, 72].sum(x => wisps_across(tab, x)) > 8

  point(tab, pixel_of(vec2(100, 30)))
  tab.pointer_down()
  point(tab, pixel_of(vec2(80, 30)))
  expect tab.count(css(".arrow")) == 1
  tab.pointer_up()
  expect tab.count(css(".arrow")) == 0
  skip(tab, 22s)
  expect wash(tab, west).g > clean_west + 12 and not is_skin(color(tab, vec2(90, 30)))
}

test "a click lowers a whale at that spot, which raises a cloud as it lands" {
  set_time_limit(10m)
  tab = open_sea()
  var twin = World.opening()
  expect twin.lower(:humpback, vec2(105, 25))
  whale = twin.falls[2].whale
  expect whale.at == vec2(105, 25) and not is_skin(color(tab, whale.at))

  click(tab, pixel_of(whale.at))
  beside = whale.to_plain(vec2(0.7, -0.22))
  skip(tab, 4s)
  clear = wash(tab, beside)
  skip(tab, 2500ms)
  expect wash(tab, beside).r > clear.r + 15
  expect colors_on(tab, whale).count(is_skin) > 30
}

test "a blue whale that's taken back is seen to rise, and soon nothing of it is to be seen" {
  set_time_limit(10m)
  tab = open_sea()
  var twin = World.opening()
  expect twin.lower(:blue, vec2(100, 22))
  whale = twin.falls[2].whale
  tab.click("Blue")
  click(tab, pixel_of(vec2(100, 22)))
  skip(tab, 2s)
  tab.press("u")
  skip(tab, 200ms)
  expect is_blue_skin(color(tab, whale.at))

  // It would have landed by the second look, in its pool of light.
  for time in [1800ms, 2s] {
    skip(tab, time)
    for tenths in 1..8 {
      expect is_mud(wash(tab, whale.to_plain(vec2(F32(tenths) / 10, 0))))
    }
  }
}

test "a skeleton that's taken back rises too, and the books keep what was eaten of it" {
  set_time_limit(10m)
  tab = open_sea()
  var twin = World.opening()
  expect twin.lower(:humpback, vec2(50, 76))
  whale = twin.falls[2].whale
  click(tab, pixel_of(vec2(50, 76)))
  tab.set_frame_rate(4)
  tab.press("f")
  wait(20s)
  tab.press("f")
  tab.set_frame_rate(10)
  skip(tab, 500ms)
  expect colors_on(tab, whale).count(is_bone) > 5

  // Halfway up, its skull lies well beyond where its snout did.
  beyond = List.filled_by(40, k => {
    whale.at.mix(whale.to_plain(vec2(0.08 + F32(k) * 0.001, 0)), 1 / 0.68)
  })

  expect beyond.count(place => is_bone(color(tab, place))) < 5
  tab.press("u")
  skip(tab, 800ms)
  expect beyond.count(place => is_bone(color(tab, place))) > 20
  skip(tab, 1200ms)
  expect colors_on(tab, whale).count(is_bone) == 0

  books = energy_figures(tab)
  expect books[..5].sum() == books[5] + books[6]
}

test "a click on a flipper looks closer, and lowers no whale" {
  set_time_limit(10m)
  tab = open_sea(5s)
  whale = World.opening().falls[1].whale
  click(tab, pixel_of(whale.to_plain(skeleton.flipper_point(whale, 1, vec2(0.7, 0)))))
  wait(2s)
  expect from_whales(tab) == "163,200,000"

  // The whale has come to the middle of the window.
  skip(tab, 1s)
  expect is_skin(pixel_color(tab, vec2(400, 250)))
}

test "whales that are lowered in tight places are drawn near the clicks, flippers and all" {
  set_time_limit(10m)
  tab = open_sea(width: 1280, height: 800)
  var twin = World.opening()
  for (species, pixel) in [(Species.humpback, vec2(40, 240)), (Species.blue, vec2(80, 520))] {
    tab.click(species.label)
    click(tab, pixel)
    wait(200ms)
    expect twin.lower(species, pixel / 8)
  }

  skip(tab, 5s)
  expect from_whales(tab) == "391,680,000"
  for fall in twin.falls[2..] {
    back = List.filled_by(20, k => fall.whale.to_plain(vec2(0.1 + F32(k) * 0.025, 0.01)))
    seen = back.map(place => pixel_color(tab, place * 8))
    expect (if fall.whale.species == :blue {
      seen.count(is_blue_skin)
    } else {
      seen.count(is_skin)
    }) > 14

    // A flipper is paler than any mud.
    for side in [F32(1), -1] {
      near_tip = skeleton.flipper_point(fall.whale, side, vec2(0.85, 0)) * vec2(1, side)
      expect pixel_color(tab, fall.whale.to_plain(near_tip) * 8).r > 110
    }
  }
}

test "a click on a skeleton zooms in, where each hagfish track is a groove between pale banks" {
  set_time_limit(10m)
  tab = open_sea()
  twin = World.opening()
  whale = twin.falls[0].whale
  var lens = camera_in()
  lens.look_at(whale.at, 42 * 1.15)
  lens.glide(9)
  click(tab, pixel_of(whale.at))
  skip(tab, 3s)

  marks = twin.tracks.since(0).filter(mark => {
    mark.kind == :hagfish
      and whale.distance_to(mark.from) > 6
      and (mark.from - whale.at).length() < 17
  })

  grooves = marks.count(mark => {
    (middle, aside) =
      (mark.from.mix(mark.to, 0.5), (mark.to - mark.from).normalize_or_zero().perpendicular())
    green =
      [F32(-0.24), 0, 0.24].map(step => pixel_color(tab, lens.pixel_over(middle + aside * step)).g)
    max(green[0], green[2]) > green[1] + 8
  })

  expect marks.size > 10 and grooves > marks.size * 2 / 3
}

test "the world carries on after the GPU is lost" {
  set_time_limit(10m)
  tab = open_sea()
  click(tab, pixel_of(vec2(105, 25)))
  skip(tab, 4s)
  tab.lose_gpu(missing_for: 3s)
  wait(2.5s)
  expect tab.texts(role(:alert)) == ["This page needs a browser that has WebGPU."]
  skip(tab, 3s)
  expect tab.count(role(:alert)) == 0 and is_skin(color(tab, vec2(105, 25)))
}

test "a browser without WebGPU is told so" {
  tab = open_tab("/")
  wait(100ms)
  expect tab.texts(role(:alert)) == ["This page needs a browser that has WebGPU."]
}
