# A Whale Comes Down

This is a small world to watch and to play with, in a browser that has WebGPU. It shows how life on
the deep sea floor turns on a gamble. Food is rare there, and swimming toward it can cost more than
waiting, so scavengers lie still until the smell of a fallen whale tempts them. Hagfish open its
hide, amphipods clean its flesh, and bone worms turn its skeleton into a red garden. You lower the
whales, and turn the current that carries their smell.

## Running it

Run this in the project's top folder, and open http://127.0.0.1:8080.

    stet run

A humpback is already coming down on the left, beside an older whale's skeleton. Leave it alone, and
read the line of story under the title. Hagfish are at work after 15 seconds, and amphipods after a
minute. After a minute and a half, bone worms are making a red garden, ringed by the tracks of those
that have moved on. Click it then to stay and watch it fill in, since another whale soon comes down.
F makes it all go five times as fast.

The same world runs without a browser. This command asks for its story at those times:

    stet eval site/src/page/report.stet <<'END'
    fn story_after(seconds: F32) -> Text {
      var world = World.opening()
      world.advance(seconds)
      story(world)
    }
    story_after(each(0, 15, 60, 90))
    END

It prints:

    story_after(each(0, 15, 60, 90))
        0 => "A humpback whale is coming down."
        15 => "Hagfish are opening the humpback whale's hide."
        60 => "Amphipods are cleaning the flesh from the humpback whale."
        90 => "Bone worms are making a red garden of the humpback whale."

On the page, you can do these things:

- Click the mud to lower a minke, a humpback or a blue whale. Take back, or U, sends it up again.
- Drag to turn the current. Only the animals downstream can smell a whale.
- Click any part of a whale to look at it, and again to back away. Scroll or pinch to zoom, and drag
  with two fingers, the right button or Shift to move the view.
- Rest the pointer on an animal, or hold a finger there, to see its reserves and its threshold.
- Hold a press on an animal for a second, or press Follow or G, to see whether its gamble pays.
- Use the keys for all of that. The arrows move a crosshair, which reads animals and moves the view
  at an edge, and C clicks under it. A and D turn the current, by a little with Shift.
- Just watch. The tide turns the current, and after a famine a whale comes down by itself, which is
  a *natural fall*. The field guide (`?`) has a switch for both, and lists the keys.

## The rules

**What's in bold is proved.** Everything else is only tested, and "How it's checked" says how.

The world moves in *beats* of a tenth of a second. Energy is counted in whole numbers, and *the
books* are the panel "Where the energy is". Each whale is divided into 24 *patches*, each with hide,
flesh and bone. A *diner* is an animal that has joined a whale, and its *seat* is where it eats.

### Energy and eating

- **No energy is made or lost. What's in whales, in animals and spent always equals what whales and
  stray animals brought, less what was taken back. What's spent never comes back. The figures for
  the books are those totals, each in its own row.**
- **Nothing eats a covered layer. In each patch, the flesh is whole while any hide is left, and the
  bone is whole while any hide or flesh is.** So amphipods can start at the tail while hagfish are
  still at the head. The picture roughens the patches' edges, and leaves a few rags of hide.
- Microbes slowly burn whatever lies open, and that counts as spent. Otherwise the scraps that no
  diner will stay for would cover the next layer forever.
- **A diner eats only at its seat, from its own kind's layer of the patch under its mouth. A bite is
  its share, or less if it fills up or the layer runs out there. A diner that stays at a seat with
  food takes its bite, unless it's an amphipod that's changing seats. If any seat has food, a diner
  that looks for one finds one.** Every patch has seats, and every diner looks.
- **A share counts every diner of its kind at that whale, and never shrinks because there's more
  food or fewer mouths. Together, the shares never come to more than lies open.**
- The three kinds take their turns until a whale is gone.

### The animals

- **Every living animal takes one turn in each beat, and pays for that beat. Resting costs less than
  anything else, but is never free.**
- **On its turn, a resting animal sets out if, and only if, the smell of its own layer exceeds its
  own threshold. Nothing else gets it up.** Until then its body keeps still. Smell comes from open
  layers, and travels downstream.
- **Hunger never raises a threshold, and an empty animal's is less than a twentieth of a full one's.
  Clean water tempts nobody, and a smell of 2000 tempts anyone.**
- A searcher tries to join a whale once it's within 5 meters of the flank. **It's let in if, and
  only if, its share would be more than the cost of staying. On its turn, a diner leaves if, and
  only if, its share is no more than that cost. Otherwise it stays, unless it starves.** One that
  leaves swims off and lies down.
- A swim can be fatal, so the dead are replaced. A full animal spawns, and **the young are within 10
  of their parent's caution.** Strays keep each kind from dying out, but only come while it's
  scarce, and what they bring has its own line in the books. Both start out swimming.

### Trips

- A trip begins when a smell gets a resting animal up, and ends when it next lies down or starves.
  Its beats are those charged as swimming or feeding. A newborn's or a stray's first outing isn't
  one.
- **Every trip's account balances exactly. The reserves at setting out, plus what's eaten, minus
  what's burned and given to young (lost eggs included), are the animal's reserves now, or when the
  trip ended. The account starts clean, has each of those in its own line, and never changes once
  the trip is over.**
- **A trip's gain is what was eaten, minus what was burned, plus what resting for as many beats
  would have cost. A trip that ends in death is *starved*. Any other has *paid* if its gain is above
  zero, and is *lost* if not, so a trip that finds no food never pays.** A lost gamble costs more
  than waiting.
- **"Gambles", in the books, counts every trip once, with its kind's bold (caution under 100) or
  wary animals. In each of the six rows, those that set out equal those under way, paid, lost and
  starved.** How often a group's trips paid is out of all that have finished, the starved included.
  Each kind's mean caution is that of the living.

### Lowering a whale

A whale is all that's drawn of it on the floor: trunk, flippers and flukes. It keeps that room from
when it starts to sink until its skeleton has gone, or it has risen out of sight.

- No part of a whale lies on another, or beyond the plain's edge. **The search for a place is told
  of every other whale, and the whale lands where the search says.**
- A place is *roomy* if the whale could lie with its middle there, facing some way, with 2 meters to
  spare all round. If the click is on a roomy place, the whale's middle lands on the click.
  Otherwise it lands no more than 5 meters farther from the click than the nearest roomy place. The
  button, its key and natural falls pick a place, which then counts as the click.
- A whale may take a place that's tighter than roomy, but always has a quarter of a meter to spare.
  Each has its own slight curve, and is turned to fit but never bent.
- The plain holds eight whales at most. **A whale is refused only if there are eight already, or the
  search finds nothing, and a refusal adds no energy.** The search misses no roomy place.
- **Once a whale has been refused, the viewer's other requests for whales in that frame are
  dropped,** so a key that's held down can't pile up searches.
- Sinking takes five seconds. **A whale has no diners before it lands, or after it has gone. It's
  whole until it lands, unless it's taken back.**

### Taking a whale back

- **Take back takes the newest whale that the viewer lowered and that's still there, and just that
  one, whether it's sinking, half eaten or bare. It takes none only if the viewer has none left. The
  first screen's whales and natural falls are never taken.** A key that's held down is one press.
  With none to take, the button is disabled and U does nothing.
- **It never moves another whale, or changes what's left of one. "From whales" drops by exactly what
  was left of the one taken, and the books have none of its tissue from then on. Animals keep what
  they ate.** So what has been eaten or has rotted stays in "From whales".
- Its diners leave on their next turn. The smell that it has already given off drifts on.
- It rises and fades for a second and a half of the world's time, from any height, and its room and
  its place among the eight are free at the next beat. **A click goes through a rising whale,** to
  whatever lies below, so it may lower another.
- Taking one back ends a pause. It doesn't move the view or end following.

### Following and looking

- **Starting or ending following changes nothing in the world.** Watched or not, the animals and the
  energy go the same way.
- A still press follows the animal that it came down on, even if that swims off during the second.
  Follow and G take the animal whose card is showing, or else the searcher on a trip that's nearest
  the view's middle, or else the nearest living animal. A mouse puts the card away on its way to the
  button, so use G for an animal that the mouse is resting on.
- The view glides close, and keeps the animal in the middle, even if that shows what's past the
  plain's edge. A mark shows where its trip began, and a line its path on that trip while followed.
  Both stay while it rests, until it next sets out.
- Once the glide is over, nothing covers it but books, Gambles or a field guide that the viewer has
  opened. If the books started open and the window has since become small, following closes them.
- **Once a followed animal is seen to have starved, its record never changes.** Its death is always
  seen. The view and its card keep to that record until following ends, and never pass to another.
- Escape, Follow or G again, moving the view by hand, or clicking a whale ends following. The first
  three leave the view where it is, once the glide is over. Zooming, turning the current, lowering a
  whale, pausing and fast forward don't end it, or take the view off the animal. Two fingers zoom
  until they clearly slide together.
- A view that was left past the plain's edge can't be dragged farther out. It comes back in when
  it's dragged back or pulled back, or goes to a whale.
- A click on a whale looks at it, and backs away only if it's the one being looked at. It stops
  being that when it has gone or is taken back, when the view is pulled back or moved right off it,
  or when an animal is followed. "Lower a whale" and W pull a close view back, even if the whale is
  refused.
- A look fits the whale to the window, but shows it at least a fifth larger than the first screen's
  scale would, even if its ends then leave the window. Backing away goes out to that scale, and
  never comes closer.
- **A natural fall never moves the view while a whale is looked at or an animal is followed.** With
  neither, the view goes to a new whale that's out of sight or nearly so, unless it's zoomed in. The
  slight zoom that a look leaves behind on a phone doesn't count.
- The line of story tells of the followed animal, else of the whale being looked at, else of the
  last one taken back that's still rising, else of the newest.

### What lies where

These hold in every window from 320 by 300 pixels up.

- The books, the controls, the field guide and the followed animal's card fit in the window, and
  that card keeps clear of the controls. Take back has a caption from 900 pixels wide, and Follow
  from 760.
- The card of the animal under the pointer is wholly in the window, with nothing over it. It may lie
  over a panel, but takes no click. It keeps above or below its animal, and lies on a hagfish's tail
  only where the window is too short for both. It waits at the edge if the animal swims out of the
  window. It goes when the field guide opens, or once the pointer has been still for 45 seconds.
- A *notice* says that there's no room for a whale. It's wholly in the window, and never lies on a
  control, a followed animal or its card. From 760 by 800 up, as many as three show above the
  controls. In a smaller window just the newest does, in the title's place. While the field guide is
  open they're at the top left, whatever's behind it.

## How it's checked

`stet prove` proves the rules in bold, for every input, in about a minute. The proofs stop short of
three things:

- They don't reach the screen. It's only tested that a click or a key asks for the right thing, and
  that the books, the cards and the picture show what was worked out.
- They don't reach geometry. It's only tested which patch lies under a mouth, how strong a smell is
  at a place, which whale or animal is under the pointer, and how animals swim and reach a seat.
- They don't rule out a crash. The program checks as it runs that only a full animal spawns, that a
  newcomer never replaces a living animal, that nothing is added to a finished trip, that time runs
  forward and that a click is at a finite place. The world stops if one of those is false.

`stet test` tries the other rules, and also the length of a beat, the pace of rot, the census, the
sums on an animal's card and the turning of the current. It needs Chromium, and takes about twenty
minutes.

- Tests of landing measure the drawn outlines, and compare the search with a slow one that tries a
  grid of places and headings. Tests of taking back compare mixed presses and falls with a plain
  stack. Others compare a watched world with an unwatched one, and hold ten minutes of the plain to
  recorded figures.
- Tests of the layout and the view try windows of fixed and of random sizes. They can't see which of
  two popovers is on top, so that a card stays over a later notice or tooltip was only seen in
  pictures.
- Tests of the picture look for the mud, skin, flesh, bones, each kind of animal, the smell, the
  tracks, the stain and the silt, and find each wound on the patch that was eaten. Their GPU is
  drawn in software, so the frame rate on a real one hasn't been measured.

## Limits

- A share doesn't allow for the swim to a seat. A diner pays for staying while it crosses the whale,
  which can take over 20 seconds, so a thin one can starve with a share that repays it. Some 250 to
  450 amphipods, 200 worms and a few hagfish do in twenty minutes. That's part of the gamble.
- It's made to run for a day. The eddies and the shaders keep time in 32-bit floats. After a day
  they're 6% off, and after six days at 60 frames a second the eddies stand still, or sooner on a
  faster screen. The books aren't affected.
- Below four frames a second, the whole world slows down.
- Placing a whale may cause a short stall, since the search always runs to its end. Timed by hand,
  it takes 5 to 25 ms in a crowd, and about 50 ms on plains that were bred to be slow. Tests hold
  those to 25 and 80 ms, by a count of the work that's the same on any machine. No limit is proved,
  and a phone hasn't been timed.
- Escape goes to a button's tooltip first. While one is showing, it can take two or three presses to
  end following. G always takes one.
- Ending following doesn't stop a glide. In its first second or so, the view goes on closing in on
  where the animal was.
- A press of under half a second is a click, even if an animal's card has just shown. So a finger
  that's lifted then may lower a whale.
- Held keys repeat, apart from U. A held P leaves the pause on or off by chance, and a held A or D
  goes on turning the current after it's let go.
- If the browser takes its GPU away, the page says that it needs WebGPU until that's back. Keys that
  are pressed meanwhile take effect then.

## The code

The code is in site/src, and app.stet puts the page together. site/style.css ends with one block for
each kind of window.

- rules/ is the ledger, with the trips and their tally. It has no places and no floats.
- sea/ has the current, the smell, the whales and the animals' bodies. Start at world.stet. A whale
  gets its place from landing.stet, and sinks and rises in fall.stet. seats.stet has where it's
  eaten, decay.stet its rot and its smell, and depths.stet how far the picture shows it eaten.
- art/ has the shaders, which cut every shape from a formula. Start at scene.stet.
- page/ has the controls and the panels, and session.stet runs the world. focus.stet has what the
  viewer is looking at or following, and camera.stet moves the view. magnifier.stet shows the card
  of the animal under the pointer, and card_spot.stet says where that goes.

The page's tests share four files of helpers in page/. viewer.tests opens a page and points at it,
readings.tests reads its words, colors.tests tells what's in its picture, and layout.tests measures
it. Claims, spec functions, slow models and sea/drawn.tests are kept apart from the code that they
check, even where they look like copies of it, so that one slip can't change both.

The page uses Stet's look, icons, dialog, toasts, tooltips, shortcuts, extra/gestures,
widgets/floating for the card of the animal under the pointer, and extra/data_table for the gambles.
The rest of the books are a short legend and not a table. It leaves extra/zoomable, which scales
finished markup, because the canvas has to be drawn afresh at each zoom and a plain drag turns the
current. It leaves widgets/floating for the followed animal's card, which has to keep clear of the
controls as well as the window's edges.
