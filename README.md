# A Whale Comes Down

The deep sea floor, seen from above and drawn by WebGPU. Scavengers lie still in the dark until the
smell of a fallen whale tempts them to gamble their reserves on a swim. Hagfish open the hide,
amphipods clean the flesh, and bone worms turn the skeleton into a red garden, ringed by the tracks
of those that have moved on. A whale takes about two minutes to reach its bones.

    stet run     # serves it at http://127.0.0.1:8080

- **Click the mud** to lower a minke, a humpback or a blue whale.
- **Drag** to turn the current. Only the animals downstream can smell a whale.
- **Click a whale** to look closer. Scroll or pinch to zoom, and drag with two fingers, the right
  button or Shift to move the view.
- **Rest the pointer on an animal,** or hold a finger there, to see its reserves and its threshold.
- **Or just watch.** The tide turns the current, and after a famine a whale comes down by itself.
  The field guide (`?`) has a switch for that, and lists the keys.

## The rules

All energy is kept in whole numbers, in a `Ledger` (site/src/rules). The rest of the program can
only change it through its methods. `stet prove` proves these of it:

- **No energy is made or lost.** What's in tissues, in animals and in the tally of energy spent
  always equals what came in whales plus what stray animals brought. Those are the only two ways
  in, and the tally never goes down.
- **Nothing eats a covered layer.** In each of a whale's 24 patches, the flesh is whole while any
  hide is left, and the bone is whole while any hide or flesh is. A bite takes exactly the diner's
  share of its own kind's layer, or less if its appetite or that patch runs out.
- **A resting animal sets out if, and only if, the smell that it's given exceeds its own
  threshold.** Nothing else gets it up. Hunger never raises a threshold, an empty animal's is less
  than a twentieth of a full one's, and clean water tempts nobody.
- **A diner that reconsiders leaves if, and only if, its share is no more than the cost of
  staying,** and a newcomer joins by the same sum. The share is worked out from the true number of
  diners, and all the shares together never come to more than lies open.

These are only tested:

- That each animal is given the smell at its own place, that diners reconsider as the food runs out,
  and that an animal only bites with its mouth on the whale.
- That smell travels downstream, that the three kinds take their turns until a whale is gone, that
  a lost gamble costs more than waiting, and that strays keep each kind from dying out.
- Where a whale lands, as set out below. Tests measure the drawn outlines, and compare the search
  with a slow one that tries a grid of places and headings.
- That the figures on the page add up.
- The picture. Tests open the page with a GPU and look for the mud, skin, flesh, bones, each kind of
  animal, the smell, the tracks, the stain and the silt. That GPU is drawn in software, so the frame
  rate on a real one hasn't been measured.

## Where a whale lands

A whale is all that's drawn of it on the floor: trunk, flippers and flukes. It keeps that room from
when it starts to sink until its skeleton has gone.

- **No part of a whale lies on another, or beyond the plain's edge.**
- **It lands as near to the click as there's room.** A place is roomy if the whale could lie with
  its middle there, facing some way, with 2 meters to spare all round. If the click is on a roomy
  place, the whale's middle lands on the click. Otherwise it lands no more than 5 meters farther
  from the click than the nearest roomy place.
- **It's refused only if there are eight already, or no place is roomy.** A refusal adds no energy,
  and that much is proved.
- The button, its key and natural falls pick a place, which then counts as the click.
- A whale may take a place that's tighter than roomy, but always has a quarter of a meter to spare.
  Each has its own slight curve, and is turned to fit but never bent.
- Finding a place doesn't stall the picture. Timed by hand, it takes 5 to 25 ms, even in a crowd.

## What the brief left open

- A swim can be fatal, so something has to replace the dead. A full animal spawns, and strays come
  in while a kind is scarce. What they bring has its own line in the books.
- Microbes slowly burn whatever lies open, and that counts as spent. Otherwise the scraps that no
  diner will stay for would cover the next layer forever.
- A layer is covered or open patch by patch, so amphipods can start at the tail while hagfish are
  still at the head. The picture roughens the patches' edges, and leaves a few rags of hide.
- The plain holds eight whales at most.

## The code

It's all in site/src.

- rules/ is the ledger. It has no places and no floats.
- sea/ has the current, the smell, the whales' anatomy and the animals' bodies. Start at world.stet.
  landing.stet finds a whale's place, by trying its footprint on a chart of the room that's left.
- art/ has the shaders, which cut every shape from a formula. Start at scene.stet.
- page/ has the controls and the panels, and session.stet runs the world.

The page uses Stet's look, icons, dialog, toasts, tooltips, shortcuts and extra/gestures. It leaves
extra/zoomable, which scales finished markup, because the canvas has to be drawn afresh at each
zoom and a plain drag turns the current. It leaves extra/data_table, because the books are a short
fixed legend with nothing to sort or filter.
