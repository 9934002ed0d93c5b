// A short field guide, with the keys.
import widgets/dialog
import widgets/shortcuts
import ./dock
import ./session

pub view Guide(on.close) {
  <dialog.Dialog class="guide" aria-label="Field guide" on.close={on.close()}>
    <h2 tabindex="-1" autofocus>"Field guide"</h2>
    <p>
      "Food is rare down here, and swimming costs more than waiting. Each animal lies still until a smell is stronger than its own threshold, which drops as it gets hungrier. Rest the pointer on one to see its sums."
    </p>
    <ul>
      <li class="swatched of-hagfish">
        <b>"Hagfish"</b>" follow the green smell, and open the hide."
      </li>
      <li class="swatched of-amphipod">
        <b>"Amphipods"</b>" follow the amber smell, and clean the flesh."
      </li>
      <li class="swatched of-worm">
        <b>"Bone worms"</b>" follow the violet smell, and root in the bones."
      </li>
    </ul>
    <p>
      "Each leaves when its share no longer repays staying. Only those downstream can smell a whale, so sweep the current around to call in more, or turn it away and strand them."
    </p>
    <p>
      "Scroll or pinch to zoom. Drag with two fingers, the right button or Shift to move the view. The arrow keys bring up a crosshair, which works as the pointer does, and moves the view when it reaches an edge."
    </p>
    <shortcuts.Sheet commands={dock.commands}/>
    <footer>
      <label>
        <input
          type="checkbox"
          role="switch"
          checked={session.has_nature}
          on.change={session.set_nature(checked)}
        />
        "Tides and natural falls"
      </label>
      <button class="primary" on.click={on.close()}>"Close"</button>
    </footer>
  </dialog.Dialog>
}
