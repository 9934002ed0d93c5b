# A Whale Comes Down

The deep sea floor, seen from above and drawn by WebGPU. Scavengers lie still in the dark until the
smell of a fallen whale tempts them to gamble their reserves on a swim. Hagfish open the hide,
amphipods clean the flesh, and bone worms turn the skeleton into a red garden, ringed by the tracks
of those that have moved on. A whale takes about two minutes to reach its bones.

    stet run     # serves it at http://127.0.0.1:8080

- **Click the mud** to lower a minke, a humpback or a blue whale.
- **Press Take back, or U,** to send your newest whale back up.
- **Drag** to turn the current. Only the animals downstream can smell a whale.
- **Click any part of a whale** to look at it, and again to back away. Scroll or pinch to zoom, and
  drag with two fingers, the right button or Shift to move the view.
- **Rest the pointer on an animal,** or hold a finger there, to see its reserves and its threshold.
- **Hold a press on an animal for a second,** or press Follow or G, to follow it and see whether its
  gamble pays. "Gambles", in the books, counts how everyone's have gone.
- **The keys do all of that too.** The arrows move a crosshair, which reads animals and moves the
  view at an edge, and C clicks under it. A and D turn the current, by a little with Shift.
- **Or just watch.** The tide turns the current, and after a famine a whale comes down by itself.
  The field guide (`?`) has a switch for that, and lists the keys.

## Limits

- **A share doesn't allow for the swim to a seat.** A diner pays for staying while it crosses the
  whale, which can take over 20 seconds, so a thin one can starve with a share that repays it. Some
  250 to 450 amphipods, 200 worms and a few hagfish do in twenty minutes. That's part of the gamble.
- **It's made to run for a day.** The eddies and the shaders keep time in 32-bit floats. After a day
  they're 6% off, and after six days at 60 frames a second the eddies stand still, or sooner on a
  faster screen. The books aren't affected.
- **Placing a whale may cause a short stall.** The search always runs to its end, and no limit on it
  is proved.
- **Escape goes to a button's tooltip first.** While one is showing, it can take two or three
  presses to end following. G always takes one.
- **Ending following doesn't stop a glide.** In its first second or so, the view goes on closing in
  on where the animal was.
- **A press of under half a second is a click,** even if an animal's card has just shown. So a
  finger that's lifted then may lower a whale.
- **Held keys repeat,** apart from U. A held P leaves the pause on or off by chance, and a held A or
  D goes on turning the current after it's let go.
- **Keys that are pressed while the GPU is away take effect when it's back.**

## The rules

`stet prove` proves the bold rules in this section, apart from what each says is only tested.
Whatever the later sections add is only tested, unless they say that it's proved.

The world moves in *beats* of a tenth of a second. Energy is counted in whole numbers, and *the
books* are the panel "Where the energy is". Each whale is divided into 24 *patches*, each with hide,
flesh and bone. A *diner* is an animal that has joined a whale, and its *seat* is where it eats.

Two gaps are shared by all the rules:

- The proofs stop short of the screen. It's only tested that a click or a key asks for the right
  thing, that a held U asks just once, and that the books, the cards and the picture show what was
  worked out.
- They stop short of geometry. It's only tested which patch lies under a mouth, how strong a smell
  is at a place, and how animals swim, find a whale and reach a seat.

The rules are:

- **No energy is made or lost.** What's in whales, in animals and spent always equals what whales
  and stray animals brought, less what was taken back. What's spent never comes back. The figures
  for the books are those totals, each in its own row. How fast a whale rots is only tested.
- **Nothing eats a covered layer.** In each patch, the flesh is whole while any hide is left, and
  the bone is whole while any hide or flesh is.
- **A diner eats only at its seat, from its own kind's layer of the patch under its mouth.** A bite
  is its share, or less if it fills up or the layer runs out there. A diner that stays at a seat
  with food takes its bite, unless it's an amphipod that's changing seats. If any seat has food, a
  diner that looks for one finds one. It's only tested that every patch has seats, and that every
  diner looks.
- **A whale has no diners before it lands, or after it has gone.** It's whole until it lands, unless
  it's taken back. That sinking takes five seconds is only tested.
- **Take back takes the viewer's newest whale, and just that one.** It takes none only if the viewer
  has none left. The first screen's whales and natural falls are never taken.
- **Taking a whale back never moves another, or changes what's left of it.** "From whales" drops by
  exactly what was left of the one taken, and the books have none of its tissue from then on.
  Animals keep what they ate. A click goes through a rising whale, so it may lower another.
- **Every living animal takes one turn in each beat, and pays for that beat.** Resting costs less
  than anything else, but is never free. That there are ten beats in a second is only tested. Below
  four frames a second, the whole world slows down.
- **On its turn, a resting animal sets out if, and only if, the smell of its own layer exceeds its
  own threshold.** Nothing else gets it up. Hunger never raises a threshold, and an empty animal's
  is less than a twentieth of a full one's. Clean water tempts nobody, and a smell of 2000 tempts
  anyone. It's only tested that smell comes from open layers and travels downstream, and that a
  resting animal's body keeps still.
- **On its turn, a diner leaves if, and only if, its share is no more than the cost of staying.**
  Otherwise it stays, unless it starves. A newcomer is let in by the same sum. A share counts every
  diner of its kind at that whale, and never shrinks because there's more food or fewer mouths.
  Together, the shares never come to more than lies open. It's only tested that a searcher tries to
  join a whale that it reaches, and that a leaver swims off and lies down.
- **Every trip's account balances exactly,** and agrees with the animal's reserves while the trip is
  under way. It starts clean, has what was eaten, burned and given to young each in its own line,
  and never changes once the trip is over. Its verdict is as set out under Trips, so a trip that
  finds no food never pays.
- **Every trip is counted once,** in its own group and under its own verdict, and each of the six
  rows of Gambles adds up. The percentages and the mean cautions are only tested.
- **The young are within 10 of their parent's caution.**
- **Starting or ending following changes nothing in the world.**
- **A natural fall never moves the view while a whale is looked at or an animal is followed.** It's
  only tested that the story stays too, and that the view goes to a new whale otherwise.
- **Once a followed animal is seen to have starved, its record never changes.** It's only tested
  that its death is always seen, and that the card and the view keep to that record.

These are only tested, too:

- That the three kinds take their turns until a whale is gone, that a lost gamble costs more than
  waiting, and that strays keep each kind from dying out, but only come while it's scarce.
- Where a whale lands, as set out below. Tests measure the drawn outlines, and compare the search
  with a slow one that tries a grid of places and headings.
- The census, the sums on an animal's card, and which whale or animal is under the pointer.
- The rest of following and looking, as set out below: who's picked, what ends it, the view, the
  mark, the line and the story. Tests also compare a watched world with an unwatched one, and hold
  ten minutes of the plain to the figures that it gave before there were trips.
- The rest of taking back, as set out below: the rise, the room that's freed, the button, the pause,
  the view and the story. Tests compare mixed presses and falls with a plain stack, and hold over
  eleven minutes in which nobody takes a whale back to the figures that the plain gave before.
- Where cards and notices lie, as set out below, that nothing hides a followed animal, and how close
  a click on a whale comes. Tests try those in windows of random sizes. They can't see which of two
  popovers is on top, so that a card stays over a later notice or tooltip was only seen in pictures.
- That the current turns the way that it's asked to, and that the books, the controls, the followed
  animal's card and the guide fit in windows from 320 by 300 pixels up.
- The picture. Tests open the page with a GPU and look for the mud, skin, flesh, bones, each kind of
  animal, the smell, the tracks, the stain and the silt, and another finds each wound on the patch
  that was eaten. That GPU is drawn in software, so the frame rate on a real one hasn't been
  measured.

The proofs don't rule out a crash. Some things are checked as the program runs, and the world stops
if one is false: that only a full animal spawns, that a newcomer never replaces a living animal,
that nothing is added to a finished trip, that time runs forward and that a click is at a finite
place.

## Trips

- A trip begins when a smell gets a resting animal up, and ends when it next lies down or starves.
  Its beats are those charged as swimming or feeding. A newborn's or a stray's first outing isn't
  one.
- Every trip has an account, which balances exactly: reserves at setting out, plus eaten, minus
  burned and given to young (lost eggs included), are the reserves now, or when the trip ended.
- Its gain is eaten, minus burned, plus what resting for as many beats would have cost. A trip that
  ends in death is *starved*. Any other has *paid* if its gain is above zero, and is *lost* if not.
- Every trip is counted once, with its kind's bold (caution under 100) or wary animals: those that
  set out equal those under way, paid, lost and starved. How often a group's trips paid is out of
  all that have finished, the starved included.
- The young are within 10 of their parent's caution.

## Cards and notices

These hold in every window from 320 by 300 pixels up.

- The card of the animal under the pointer is wholly in the window, with nothing over it. It may lie
  over a panel, but takes no click. It keeps above or below its animal, and lies on a hagfish's tail
  only where the window is too short for both. It waits at the edge if the animal swims out of the
  window, and goes when the field guide opens.
- A notice is wholly in the window, and never lies on a control, a followed animal or its card. From
  760 by 800 up, as many as three show above the controls. In a smaller window just the newest does,
  in the title's place. While the field guide is open they're at the top left, whatever's behind it.

## Following and looking

- Watching changes nothing. Followed or not, the animals and the energy go the same way.
- A still press follows the animal that it came down on, even if that swims off during the second.
  Follow and G take the animal whose card is showing, or else the searcher on a trip that's nearest
  the view's middle, or else the nearest living animal. A mouse puts the card away on its way to the
  button, so use G for an animal that the mouse is resting on.
- The view glides close, and keeps the animal in the middle, even if that shows what's past the
  plain's edge. A mark shows where its trip began, and a line its path on that trip while followed.
  Both stay while it rests, until it next sets out.
- Once the glide is over, nothing covers it but books, Gambles or a field guide that the viewer has
  opened. If the books started open and the window has since become small, following closes them.
- Its card stays in the window, clear of the controls. If it starves, the view and that card stay
  until following ends, and never pass to another animal.
- Escape, Follow or G again, moving the view by hand, or clicking a whale ends following. The first
  three leave the view where it is, once the glide is over, and Escape may take more than one press
  (see Limits). Zooming, turning the current, lowering a whale, pausing and fast forward don't end
  it, or take the view off the animal. Two fingers zoom until they clearly slide together.
- A view that was left past the plain's edge can't be dragged farther out. It comes back in when
  it's dragged back or pulled back, or goes to a whale.
- A click on a whale looks at it, and backs away only if it's the one being looked at. It stops
  being that when it has gone or is taken back, when the view is pulled back or moved right off it,
  or when an animal is followed. "Lower a whale" and W pull a close view back, even if the whale is
  refused.
- A look fits the whale to the window, but shows it at least a fifth larger than the first screen's
  scale would, even if its ends then leave the window. Backing away goes out to that scale, and
  never comes closer.
- A natural fall leaves the view and the story with an animal that's followed, or a whale that's
  looked at. With neither, the view goes to a new whale that's out of sight or nearly so, unless
  it's zoomed in. The slight zoom that a look leaves behind on a phone doesn't count.
- The line of story tells of the followed animal, else of the whale being looked at, else of the
  last one taken back that's still rising, else of the newest.

## Where a whale lands

A whale is all that's drawn of it on the floor: trunk, flippers and flukes. It keeps that room from
when it starts to sink until its skeleton has gone, or it has risen out of sight.

The rules below are only tested, except where they say otherwise. It's proved that the search for a
place is told of every other whale, and that the whale lands where the search says.

- **No part of a whale lies on another, or beyond the plain's edge.**
- **It lands as near to the click as there's room.** A place is roomy if the whale could lie with
  its middle there, facing some way, with 2 meters to spare all round. If the click is on a roomy
  place, the whale's middle lands on the click. Otherwise it lands no more than 5 meters farther
  from the click than the nearest roomy place.
- **It's refused only if there are eight already, or no place is roomy.** It's proved that a refusal
  adds no energy, and only comes if there are eight or the search finds nothing. That the search
  misses no roomy place is only tested.
- The button, its key and natural falls pick a place, which then counts as the click.
- A whale may take a place that's tighter than roomy, but always has a quarter of a meter to spare.
  Each has its own slight curve, and is turned to fit but never bent.
- Finding a place doesn't stall the picture. Timed by hand, it takes 5 to 25 ms in a crowd, and
  about 50 ms on plains that were bred to be slow. Tests hold those to 25 and 80 ms, by a count of
  the work that's the same on any machine. No limit is proved, and a phone hasn't been timed.
- Once a whale has been refused, the viewer's other requests for whales in that frame are dropped,
  so a key that's held down can't pile up searches. That's proved.

## Taking a whale back

- Each press of Take back or U takes the newest whale that the viewer lowered and that's still
  there, whether it's sinking, half eaten or bare. A key that's held down is one press. The first
  screen's whales and natural falls are never taken. With none to take, the button is disabled and
  U does nothing.
- The books drop what's left of it at once, from the tissues and from "From whales". What has been
  eaten or has rotted stays in "From whales", since it's still in animals or spent, and no energy
  is made or lost.
- Its diners leave on their next turn, as from any whale with no share for them, and keep what they
  ate. The smell that it has already given off drifts on.
- It rises and fades for a second and a half of the world's time, from any height, and its room and
  its place among the eight are free at the next beat. A click on it meanwhile is a click on
  whatever lies below, which may be the mud.
- No other whale is moved or changed. If nobody takes one back, the plain goes as it always did.
- Taking one back ends a pause. It doesn't move the view or end following.
- In a window under 900 pixels wide, the button is an arrow with no caption.

## What the brief left open

- A swim can be fatal, so something has to replace the dead. A full animal spawns young of about its
  own caution, and strays come in while a kind is scarce. What they bring has its own line in the
  books. Both start out swimming, with no smell to wake them.
- A searcher notices a whale from 5 meters off its flank.
- Microbes slowly burn whatever lies open, and that counts as spent. Otherwise the scraps that no
  diner will stay for would cover the next layer forever.
- A layer is covered or open patch by patch, so amphipods can start at the tail while hagfish are
  still at the head. The picture roughens the patches' edges, and leaves a few rags of hide.
- The plain holds eight whales at most.

## The code

It's all in site/src.

- rules/ is the ledger, with the trips and their tally. It has no places and no floats.
- sea/ has the current, the smell, the whales' anatomy and the animals' bodies. Start at world.stet.
  landing.stet finds a whale's place, by trying its footprint on a chart of the room that's left.
- art/ has the shaders, which cut every shape from a formula. Start at scene.stet.
- page/ has the controls and the panels, and session.stet runs the world. focus.stet has what the
  viewer is looking at or following.

The page uses Stet's look, icons, dialog, toasts, tooltips, shortcuts, extra/gestures,
widgets/floating for the card of the animal under the pointer, and extra/data_table for the gambles.
The rest of the books are a short legend and not a table. It leaves extra/zoomable, which scales
finished markup, because the canvas has to be drawn afresh at each zoom and a plain drag turns the
current. It leaves widgets/floating for the followed animal's card, which has to keep clear of the
controls as well as the window's edges.
