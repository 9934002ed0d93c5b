// The page: a canvas that fills the window, with the instruments laid over it.
import ./page/sea_view { SeaView }
import ./page/session

view Page() {
  <main class="dark">
    <SeaView/>
    if session.lacks_gpu {
      <p class="notice" role="alert">"This page needs a browser that has WebGPU."</p>
    }
  </main>
}
