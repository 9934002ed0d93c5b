# Reviews

## 2027-01-09, at 2c3b41f

Three bugs were found, all on an upright phone. None touches the energy or the animals' rules.

### What was tried

- Two runs of over 20 simulated minutes, with random lowering, taking back, turning and frame
  lengths. The rules on energy, layers, trips, newest first and overlapping whales all held.
- Half an hour of the world's time on the page, with blue whales, U and G, until "From whales"
  passed 3.5 billion. The books that it printed added up each time.
- The layout at 100 sizes from 320 by 300 up, with a mouse and with touch, following and not.
- Real key and mouse events in Chromium: U held, U with Caps Lock, and keys after the focused Take
  back button is disabled. U and Escape with the guide open were tried in a test's tab.
- No real phone or GPU was tried. "A phone" below is a test's tab of 390 by 844 with a touch screen.

### Bugs, worst first

1. **On a phone, the "no room" notice hides Take back, just when it's needed.**
   - Input: tap Minke, tap "Lower a whale" seven times, and then tap Take back. That's the ticket's
     case 4, without a keyboard.
   - Right: the sixth minke rises. The ticket has a whale taken back at once after a refusal, and
     the button is a phone's only way to do that.
   - Seen: the notice lies over Take back and "Lower a whale", and takes the tap. It stays for five
     seconds unless it's closed. It overlaps them at 412 by 915 and 430 by 932 too.
2. **On a phone, a natural fall takes the view off the whale that's being looked at.**
   - Input: six seconds in, tap the new humpback at (195, 371). Three seconds later press F, and
     touch nothing more for 21 seconds. The test's tab ran at 4 frames a second from F on.
   - Right: the view and the story stay with the humpback, as they did through four natural falls at
     800 by 500. README.md puts the whale being looked at before the newest, and the viewer hasn't
     moved the view.
   - Seen: the view slides to the new whale, the humpback is out of the window, and the story says
     "A blue whale is coming down." It doesn't happen if the new whale lands within the view.
3. **On a phone, looking at a blue whale and backing away are the wrong way round.**
   - Input: three seconds in, tap Blue and "Lower a whale". Once it has landed, tap it, wait three
     seconds, and tap it again.
   - Right: the second tap doesn't come closer. The hint says to click a whale "to look closer", and
     README.md says "again to back away".
   - Seen: the first tap zooms out, so that the whale shrinks by about 30%. The second zooms in.

### For the owner to decide

README.md allows each of these, or is silent, but a viewer could mind.

- **A click on a rising whale lowers another.** Lower a humpback, let it land, press U, and click it
  0.3 seconds later: "From whales" goes up by 81,600,000. The ticket says that it "can't be clicked",
  and is meant to undo stray clicks. Should that click do nothing?
- **"From whales" keeps what was eaten or has rotted of a whale that's taken back.** After a second
  on the floor it reads 163,242,000, and not 163,200,000. After a minute it keeps some 30 million.
  The ticket says "the books stop counting it", but dropping it all would unbalance them.
- **On a phone, a followed animal near the plain's south edge is hidden behind the controls.** Its
  ring lay under a panel in 2 of 20 uses of G. Should the view be able to pass the plain's edge?
- **Holding P flips the pause at each repeat of the key,** so it ends either way by chance. Only U
  treats a held key as one press.
- **Diners starve at a whale whose share repays them.** In twenty minutes left alone, 5 hagfish, 342
  amphipods and 190 worms did, which agrees with README.md's Limits.
- **The eddies stop after six days of the world's time,** as Limits says. A step of a sixtieth of a
  second no longer moves their clock then.

## 2027-01-09, at 387f0a2: a second look

This one looked where the review above didn't. Four more bugs were found, all small, and all in the
cards and the keys. None touches the energy or the animals' rules.

### What was tried

- A day of the world's time left alone, without the page. Nearly 700 whales came, nothing panicked,
  and every kind was alive at each half hour.
- An hour on the page with Gambles open. Its memory stayed at 23 MB, and the picture and the table
  were still readable.
- The story through the whole life of each species, lowered into corners. It never called for a kind
  whose layer was still covered.
- The card of the animal under the pointer, in eight sizes of window, with a mouse or a finger.
- Two and three fingers on one spot, a canceled touch, huge turns of the wheel, windows of 1 by 1
  and 3000 by 2, a hidden tab, a lost GPU, a drag that ends on a button and a tap outside the guide.
- The page was tried in a test's tab, at 10 frames a second, or 4 for the hour. No real phone or GPU
  was tried.

### Bugs, worst first

1. **An animal's card is hidden behind the books or the controls, on a desktop too.**
   - Input: at 1024 by 640, press P a second in, and rest the mouse at (984, 363), on an amphipod
     just below the books.
   - Right: its card can be read. README.md says to rest the pointer on an animal "to see its
     reserves and its threshold".
   - Seen: the whole card lies behind the books, dimmed, with the census printed over its name and
     its reserves. At 1280 by 720 and (1240, 400), over half of it does. At 844 by 390 with a touch
     screen, the controls cover the smell and the threshold. Near the top, the hint runs through it.
2. **Escape can take three presses to end following.**
   - Input: click Follow, rest the mouse on "Zoom out" for a second, and press Escape each second.
   - Right: the first press ends following, as README.md and the field guide say.
   - Seen: the first press swaps that button's tooltip for Follow's, the second hides that, and only
     the third ends following. After G, with the mouse on "Zoom in", it takes two.
3. **In a window 320 wide, an animal's card runs off the side.**
   - Input: at 320 by 568 with a touch screen, press P a second in, and hold a finger at (158, 150)
     for 0.7 seconds.
   - Right: the whole card is in the window, at a width that the page is meant to fit.
   - Seen: it overhangs by 14 pixels, which cuts through the last digit of the smell and of the
     threshold. For an animal just right of the middle, the labels' first letters are cut. No card
     was cut at 360 or 390.
4. **After an early Escape, the view goes on closing in on the animal.**
   - Input: at 800 by 500, twelve seconds in, press P and G, and Escape a tenth of a second later.
   - Right: the view stops. README.md says that Escape leaves it "where it is".
   - Seen: the card and the ring go, but the view finishes its glide, and the humpback leaves the
     window.

Bug 3 of the review above isn't only a phone's. At 1700 by 640, a click on a blue whale zooms out by
a tenth.

### For the owner to decide

- **A finger that reads an animal's card can lower a whale.** The card shows after 0.35 seconds, but
  a press is still a click until 0.5. Held on a hagfish for 0.45, it showed the card, and then
  lowered a humpback and ended the pause. Should a press that has shown a card be a click?
- **A held D goes on turning the current after it's let go, and A doesn't turn it back.** After
  twenty repeats of D and then one A, it swung a further 146 degrees to the right, over two seconds.
- **A refused W still pulls the view back.** With eight whales, click the humpback and press W.
  Nothing is lowered, but the view leaves the humpback, and the story goes to the newest whale.
- **Keys that are pressed while the GPU is away take effect when it's back.** Meanwhile the page
  says only that it "needs a browser that has WebGPU", though it will recover. Three Ws and a `?`
  did nothing, and later brought three humpbacks at once and the guide.
