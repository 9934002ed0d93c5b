// The page: a canvas that fills the window, with the instruments laid over it.
import browser
import shading { vec2 }
import ./page/session

view Page() {
  <main class="dark">
    <canvas
      role="img"
      aria-label="The deep sea floor from above, where scavengers gather at fallen whales."
      on.mount={session.draw_on(element)}
      on.click={session.tap(vec2(F32(event.x / event.width), F32(event.y / event.height)))}
    ></canvas>
    if session.lacks_gpu {
      <p class="notice" role="alert">"This page needs a browser that has WebGPU."</p>
    }
  </main>
}
