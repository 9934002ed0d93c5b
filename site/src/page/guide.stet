// A short field guide, with the keys.
import widgets/dialog
import widgets/shortcuts
import ./dock
import ./session

pub view Guide(on.close) {
  <dialog.Dialog class="guide" aria-label="Field guide" on.close={on.close()}>
    <div class="pages">
      <h2 tabindex="-1" autofocus>"Field guide"</h2>
      <p>
        "Food is rare down here, and swimming costs more than waiting. Each animal lies still until a smell is stronger than its own threshold, which drops as it gets hungrier. Rest the pointer on one to see its sums."
      </p>
      <ul>
        <li class="swatched of-hagfish">
          <b>"Hagfish"</b>
          " are lilac. They follow the "
          <span class="smell">"green smell"</span>
          ", and open the hide."
        </li>
        <li class="swatched of-amphipod">
          <b>"Amphipods"</b>
          " are gold. They follow the "
          <span class="smell">"amber smell"</span>
          ", and clean the flesh."
        </li>
        <li class="swatched of-worm">
          <b>"Bone worms"</b>
          " are red. They follow the "
          <span class="smell">"violet smell"</span>
          ", and root in the bones."
        </li>
      </ul>
      <p>
        "Each leaves when its share no longer repays staying. Only those downstream can smell a whale, so sweep the current around to call in more, or turn it away and strand them."
      </p>
      <h3>"Taking a whale back"</h3>
      <p>
        "Take back, or U, sends up the newest whale that you lowered, however long it has lain there. Press again for the one before. Whales that came by themselves stay. The books drop what's left of it at once, and keep what was eaten or has rotted. Its diners leave, and its room is free once it's out of sight."
      </p>
      <h3>"Following a gamble"</h3>
      <p>
        "Hold a press on an animal for a second to follow it. Follow, or G, takes the one whose card is showing, or else a searcher nearby. A diamond marks where its trip began, and a line its path. To stop, press Follow, G or Escape, move the view, or click a whale."
      </p>
      <p>
        "A trip runs from the smell that gets an animal up until it lies down again. Its gain is what it ate, less what it burned, plus what resting as long would have cost. What it gives to its young doesn't count against it."
      </p>
      <ul class="verdicts">
        <li><b class="verdict-paid">"Paid:"</b>" it lay down with a gain above zero."</li>
        <li>
          <b class="verdict-lost">"Lost:"</b>" it lay down no better off than if it had waited."
        </li>
        <li><b class="verdict-starved">"Starved:"</b>" it died on the way, whatever its gain."</li>
      </ul>
      <p>
        "Gambles, in the books, counts every trip. The bold have a caution under 100, and set out on a fainter smell than the wary. The young take after their parent."
      </p>
      <h3>"Getting around"</h3>
      <p>
        "Scroll or pinch to zoom. Drag with two fingers, the right button or Shift to move the view. The arrow keys bring up a crosshair, which works as the pointer does, and moves the view when it reaches an edge."
      </p>
      <shortcuts.Sheet commands={dock.commands}/>
    </div>
    <footer>
      <label>
        <input
          type="checkbox"
          role="switch"
          checked={session.has_nature}
          on.change={session.set_nature(checked)}
        />
        "Tides and natural falls"
      </label>
      <button class="primary" on.click={on.close()}>"Close"</button>
    </footer>
  </dialog.Dialog>
}
