import test_tabs { css, wait }
import ../rules/kinds { Temper }
import ./layout { is_in_window }
import ./viewer { open_sea, twin_of }

with test_tabs

test "a group's share of trips that paid leaves out those under way, and takes in the starved" {
  group = Gamblers {
    kind: :worm,
    temper: :bold,
    set_out: 9,
    under_way: 6,
    paid: 2,
    lost: 0,
    starved: 1,
  }

  expect group.percent_paid() == 67
  expect Gamblers { ..group, set_out: 6, paid: 0, starved: 0 }.percent_paid() is none
}

test "the gambles are folded away at first, and no hagfish has finished one" {
  set_time_limit(10m)
  tab = open_sea()
  expect tab.is_visible("Gambles") and not tab.is_visible("Under way")
  tab.click("Gambles")
  expect tab.is_visible("Under way") and tab.texts(css(".odds.of-hagfish b")) == ["–", "–"]
}

test "the gambles show each group's tally, and each kind's mean caution" {
  set_time_limit(10m)
  tab = open_sea(44s, height: 800)
  tab.click("Pause")
  tab.click("Gambles")
  wait(500ms)
  ledger = twin_of(tab).ledger
  expect tab.texts(css(".gambles th"))[1..] == ["Set out", "Under way", "Paid", "Lost", "Starved"]
  expect tab.texts(css(".gambles .group")) == [
    "Bold hagfish", "Wary hagfish", "Bold amphipods", "Wary amphipods", "Bold bone worms",
    "Wary bone worms",
  ]

  var counts = List<Text>(), odds = List<Text>(), means = List<Text>()
  for kind in Kind.all {
    living = ledger.animals.filter(animal => animal.kind == kind and animal.reserve > 0)
    mean = F64(living.sum(animal => animal.caution)) / F64(living.size)
    means.push("{plural(kind)} {mean.to_fixed(1)}")
    for temper in Temper.all {
      tally = ledger.tallies.of(kind, temper)
      ended = tally.paid + tally.lost + tally.starved
      for count in [tally.set_out, tally.set_out - ended, tally.paid, tally.lost, tally.starved] {
        counts.push("{count}")
      }

      percent = (F64(tally.paid * 100) / F64(ended)).round()
      odds.push(if ended == 0 { "–" } else { "{percent.to_fixed(0)}%" })
    }
  }

  expect tab.texts(css(".gambles td:not(:first-child)")) == counts
  expect tab.texts(css(".odds b")) == odds and tab.texts(css(".cautions span")) == means

  // The bar is as full as the figure says.
  (bar, full) =
    (tab.bounding_boxes(css(".odds .gauge"))[1], tab.bounding_boxes(css(".odds .gauge > div"))[1])
  expect "{(full.width * 100.0 / bar.width).round().to_fixed(0)}%" == odds[1] and odds[1] != "0%"
}

test "the table of gambles fits across the narrowest window, and its end can be reached" {
  set_time_limit(10m)
  tab = open_sea(44s, width: 320, height: 300)
  tab.click("Where the energy is")
  tab.click("Gambles")
  tab.scroll_by(css(".books"), 0.0, 2000.0)
  books = tab.bounding_box(css(".books"))
  expect is_in_window(tab, books)
  for cell in tab.bounding_boxes(css(".gambles td, .cautions span")) {
    expect cell.x >= books.x and cell.x + cell.width <= books.x + books.width
    expect cell.y + cell.height <= books.y + books.height
  }
}
