# Reviews

## 2027-01-09, at 2c3b41f

Three bugs were found, all on an upright phone. None touches the energy or the animals' rules.

### What was tried

- Two runs of over 20 simulated minutes, with random lowering, taking back, turning and frame
  lengths. The rules on energy, layers, trips, newest first and overlapping whales all held.
- Half an hour of the world's time on the page, with blue whales, U and G, until "From whales"
  passed 3.5 billion. The books that it printed added up each time.
- The layout at 100 sizes from 320 by 300 up, with a mouse and with touch, following and not.
- Real key and mouse events in Chromium: U held, U with Caps Lock, and keys after the focused Take
  back button is disabled. U and Escape with the guide open were tried in a test's tab.
- No real phone or GPU was tried. "A phone" below is a test's tab of 390 by 844 with a touch screen.

### Bugs, worst first

1. **On a phone, the "no room" notice hides Take back, just when it's needed.**
   - Input: tap Minke, tap "Lower a whale" seven times, and then tap Take back. That's the ticket's
     case 4, without a keyboard.
   - Right: the sixth minke rises. The ticket has a whale taken back at once after a refusal, and
     the button is a phone's only way to do that.
   - Seen: the notice lies over Take back and "Lower a whale", and takes the tap. It stays for five
     seconds unless it's closed. It overlaps them at 412 by 915 and 430 by 932 too.
2. **On a phone, a natural fall takes the view off the whale that's being looked at.**
   - Input: six seconds in, tap the new humpback at (195, 371). Three seconds later press F, and
     touch nothing more for 21 seconds. The test's tab ran at 4 frames a second from F on.
   - Right: the view and the story stay with the humpback, as they did through four natural falls at
     800 by 500. README.md puts the whale being looked at before the newest, and the viewer hasn't
     moved the view.
   - Seen: the view slides to the new whale, the humpback is out of the window, and the story says
     "A blue whale is coming down." It doesn't happen if the new whale lands within the view.
3. **On a phone, looking at a blue whale and backing away are the wrong way round.**
   - Input: three seconds in, tap Blue and "Lower a whale". Once it has landed, tap it, wait three
     seconds, and tap it again.
   - Right: the second tap doesn't come closer. The hint says to click a whale "to look closer", and
     README.md says "again to back away".
   - Seen: the first tap zooms out, so that the whale shrinks by about 30%. The second zooms in.

### For the owner to decide

README.md allows each of these, or is silent, but a viewer could mind.

- **A click on a rising whale lowers another.** Lower a humpback, let it land, press U, and click it
  0.3 seconds later: "From whales" goes up by 81,600,000. The ticket says that it "can't be clicked",
  and is meant to undo stray clicks. Should that click do nothing?
- **"From whales" keeps what was eaten or has rotted of a whale that's taken back.** After a second
  on the floor it reads 163,242,000, and not 163,200,000. After a minute it keeps some 30 million.
  The ticket says "the books stop counting it", but dropping it all would unbalance them.
- **On a phone, a followed animal near the plain's south edge is hidden behind the controls.** Its
  ring lay under a panel in 2 of 20 uses of G. Should the view be able to pass the plain's edge?
- **Holding P flips the pause at each repeat of the key,** so it ends either way by chance. Only U
  treats a held key as one press.
- **Diners starve at a whale whose share repays them.** In twenty minutes left alone, 5 hagfish, 342
  amphipods and 190 worms did, which agrees with README.md's Limits.
- **The eddies stop after six days of the world's time,** as Limits says. A step of a sixtieth of a
  second no longer moves their clock then.
