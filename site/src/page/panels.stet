// The title and the story so far, and the panel that says where the energy and the animals are.
import shading { Vec2 }
import ./gambles { Gambles }
import ./report { Census, Report, plural }

pub view Heading(story: Str, children: view()) {
  <header class="heading">
    <h1>"A Whale Comes Down"</h1>
    <p role="status">{story}</p>
    <p class="hint">
      "Click the mud to lower a whale, or a whale to look closer. Drag to turn the current."
    </p>
    children()
  </header>
}

// In a narrower window than this, style.css moves the books down to the controls.
pub fn books_fit_beside_title(window: Vec2) -> Bool { window.x >= 760 and window.y >= 440 }

pub view Books(figures: Report, fits_beside_title: Bool, is_following: Bool) {
  var starts_open = fits_beside_title
  var is_viewers_choice = false

  // In a window that has shrunk, books that opened by themselves could hide a followed animal.
  task make_way {
    run while is_following and not fits_beside_title and not @is_viewers_choice

    @starts_open = false
  }

  <details class="books glass" open={@starts_open}>
    <summary on.click={@is_viewers_choice = true}>
      "Where the energy is"<EnergyBar figures={figures}/>
    </summary>
    <dl>
      for balance in figures.balances {
        <div class="swatched of-{balance.store.name}">
          <dt>{balance.store.label}</dt>
          <dd>{balance.energy.with_commas()}</dd>
        </div>
      }
      <div class="total"><dt>"From whales"</dt><dd>{figures.lowered.with_commas()}</dd></div>
      <div><dt>"From stray animals"</dt><dd>{figures.brought.with_commas()}</dd></div>
    </dl>
    <ul>
      for census in figures.census { <Diners census={census}/> }
    </ul>
    <Gambles figures={figures} on.toggle={@is_viewers_choice = true}/>
  </details>
}

// What's spent only ever grows, and would soon crowd out the rest.
view EnergyBar(figures: Report) {
  <span class="bar" aria-hidden="true">
    for balance in figures.balances {
      if balance.store == :spent { continue }
      <span class="of-{balance.store.name}" style.flex-grow={balance.energy}></span>
    }
  </span>
}

view Diners(census: Census) {
  <li class="swatched of-{census.kind.name}">
    <span class="name">{plural(census.kind)}</span>
    <span class="feeding">"{census.feeding} feeding"</span>
    <small>"{census.resting} rest · {census.swimming} swim · {census.starved} starved"</small>
  </li>
}
