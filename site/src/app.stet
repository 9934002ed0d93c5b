// The page: a canvas that fills the window, with the instruments laid over it.
import browser
import ./page/session

view Page() {
  <main class="dark">
    <canvas
      role="img"
      aria-label="The deep sea floor from above, where scavengers gather at fallen whales."
      on.mount={session.draw_on(element)}
    ></canvas>
    if session.lacks_gpu {
      <p class="notice" role="alert">"This page needs a browser that has WebGPU."</p>
    }
  </main>
}
