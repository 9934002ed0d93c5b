// These take one animal through the ledger, as a beat does: it acts, and then it's charged.
import ./carcass { patch_count }
import ./kinds { Caution, Temper }
import ./ledger { Ledger }
import ./tally { Tally }

// An animal in place 0 that a smell has just got up, a vacant place for its young, and a whale
// that's bare down to their layer.
fn setting_out(kind: Kind, caution: Caution, reserve: Reserve) -> Ledger {
  var ledger = Ledger.new([kind, kind])
  ledger.lower(0, 100)
  for patch in 0..patch_count {
    for outer in Kind.all[..Int(kind)] { ledger.rot(0, patch, outer.layer, 10_000_000) }
  }

  ledger.admit(0, caution, reserve)
  ledger.rest(0)
  ledger.sniff(0, 2000)
  ledger
}

fn pass(beats: Int, edit ledger: Ledger) {
  for _ in 0..beats { ledger.burn(0) }
}

// It sits for this many beats, and bites until it has had `food`. Then the food runs out.
fn feed(beats: Int, food: Int, edit ledger: Ledger, has_place: Bool = true) {
  kind = ledger.animals[0].kind
  ledger.arrive(0, 0)
  var wanted = food
  for _ in 0..beats {
    // Its last bite is of a patch that has just enough left.
    patch = if wanted >= kind.mouthful { 0 } else { 1 }
    if patch == 1 {
      ledger.rot(0, 1, kind.layer, ledger.whales[0].patches[1].left(kind.layer) - wanted)
    }

    before = ledger.animals[0].reserve
    ledger.bite(0, patch)
    wanted -= ledger.animals[0].reserve - before
    if ledger.animals[0].can_spawn() {
      ledger.spawn(0, if has_place { 1 } else { none }, ledger.animals[0].caution)
    }

    ledger.burn(0)
  }

  for patch in 0..patch_count { ledger.rot(0, patch, kind.layer, 10_000_000) }
  ledger.reconsider(0)
}

fn trip_of(ledger: Ledger) -> Trip { ledger.animals[0].trip else panic("it has made no trip") }

fn account(ledger: Ledger) -> List<Int> {
  trip = trip_of(ledger)
  [trip.set_out_with, trip.eaten, trip.burned, trip.given, trip.reserve]
}

// The groups that have anything in their tally.
fn counted(ledger: Ledger) -> List<(Kind, Temper, Tally)> {
  Kind.all
    .flat_map(kind => Temper.all.map(temper => (kind, temper, ledger.tallies.of(kind, temper))))
    .filter(group => group.2 != Tally {})
}

test "a hagfish's trip pays, and its account stays as it was once it has lain down" {
  var ledger = setting_out(:hagfish, 99, 300_000)
  pass(100, edit ledger)
  expect account(ledger) == [300_000, 0, 90_000, 0, 210_000] and trip_of(ledger).is_under_way()
  expect counted(ledger) == [(:hagfish, :bold, Tally { set_out: 1 })]
  expect ledger.under_way(:hagfish, :bold) == 1 and ledger.under_way(:hagfish, :wary) == 0

  feed(200, 400_000, edit ledger)
  pass(50, edit ledger)
  ledger.rest(0)
  trip = trip_of(ledger)
  expect account(ledger) == [300_000, 400_000, 235_000, 0, 465_000]
  expect (trip.cost_of_resting(), trip.gain()) == (24_500, 189_500) and trip.verdict == :paid

  pass(10, edit ledger)
  expect ledger.animals[0].reserve == 464_300 and trip_of(ledger) == trip
  expect counted(ledger) == [(:hagfish, :bold, Tally { set_out: 1, paid: 1 })]
  expect ledger.under_way(:hagfish, :bold) == 0
}

test "an amphipod that finds nothing has lost, and its next trip has an account of its own" {
  var ledger = setting_out(:amphipod, 100, 30_000)
  pass(120, edit ledger)
  ledger.rest(0)
  expect account(ledger) == [30_000, 0, 9_600, 0, 20_400]
  expect trip_of(ledger).gain() == -8_640 and trip_of(ledger).verdict == :lost
  expect counted(ledger) == [(:amphipod, :wary, Tally { set_out: 1, lost: 1 })]

  pass(1, edit ledger)
  ledger.sniff(0, 2000)
  expect account(ledger) == [20_392, 0, 0, 0, 20_392] and trip_of(ledger).number == 2
}

test "a larva that only breaks even has lost, and one more crumb would have paid" {
  (food, verdict) = each((210, Verdict.lost), (211, Verdict.paid))
  var ledger = setting_out(:worm, 100, 3_000)
  pass(25, edit ledger)
  feed(10, food, edit ledger)
  pass(15, edit ledger)
  ledger.rest(0)
  expect account(ledger) == [3_000, food, 260, 0, 2_740 + food]
  expect trip_of(ledger).gain() == food - 210 and trip_of(ledger).verdict == verdict
}

test "a parent's trip pays though it comes back thinner, whether or not its young has a place" {
  var ledger = setting_out(:hagfish, 100, 500_000)
  pass(30, edit ledger)
  feed(100, 270_000, edit ledger, has_place: each(true, false))
  pass(30, edit ledger)
  ledger.rest(0)
  expect account(ledger) == [500_000, 270_000, 104_000, 200_000, 466_000]
  expect trip_of(ledger).gain() == 177_200 and trip_of(ledger).verdict == :paid
}

test "a newborn's first outing isn't a trip" {
  var ledger = setting_out(:hagfish, 100, 599_000)
  feed(1, 1_000, edit ledger)
  ledger.lower(1, 10)
  ledger.burn(1)
  ledger.arrive(1, 1)
  ledger.bite(1, 0)
  ledger.burn(1)
  for patch in 0..patch_count { ledger.rot(1, patch, :hide, 10_000_000) }
  ledger.reconsider(1)
  ledger.rest(1)
  young = ledger.animals[1]
  expect young.reserve == 201_400 and young.activity == :resting and young.trip is none
  expect counted(ledger) == [(:hagfish, :wary, Tally { set_out: 1 })]

  ledger.sniff(1, 2000)
  expect ledger.animals[1].trip?.set_out_with == 201_400
  expect counted(ledger) == [(:hagfish, :wary, Tally { set_out: 2 })]
}

test "a hagfish that starves has burned all that it had, and leaves no trip to the next" {
  var ledger = setting_out(:hagfish, 100, 2_000)
  pass(3, edit ledger)
  expect account(ledger) == [2_000, 0, 2_000, 0, 0]
  expect trip_of(ledger).beats == 3 and trip_of(ledger).verdict == :starved
  expect counted(ledger) == [(:hagfish, :wary, Tally { set_out: 1, starved: 1 })]

  ledger.admit(0, 60, 5_000)
  expect ledger.animals[0].trip is none
}

test "a trip that ends in death is starved, whatever its gain" {
  var ledger = setting_out(:hagfish, 100, 900)
  feed(200, 400_000, edit ledger)
  pass(400, edit ledger)
  expect trip_of(ledger).gain() > 0 and trip_of(ledger).verdict == :starved
}

test "starving at rest changes neither the last trip's verdict nor the tally" {
  var ledger = setting_out(:hagfish, 100, 1_000)
  pass(1, edit ledger)
  ledger.rest(0)
  pass(2, edit ledger)
  expect ledger.animals[0].activity == :gone
  expect account(ledger) == [1_000, 0, 900, 0, 100] and trip_of(ledger).verdict == :lost
  expect counted(ledger) == [(:hagfish, :wary, Tally { set_out: 1, lost: 1 })]
}
