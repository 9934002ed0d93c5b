// The page: a canvas that fills the window, with the instruments laid over it.
import widgets/shortcuts
import widgets/toasts
import widgets/tooltips
import ./page/dock { Dock }
import ./page/panels { Books, Heading }
import ./page/sea_view { SeaView }
import ./page/session

var keys = shortcuts.Listener()

view Page() {
  <main
    class="dark"
    on.keydown={if @keys.press(event, dock.commands) is some(control) { dock.run(control) }}
  >
    <SeaView/>
    if session.lacks_gpu {
      <p class="notice" role="alert">"This page needs a browser that has WebGPU."</p>
    } else if session.figures is some(figures) {
      <Heading story={figures.story}/>
      <Books figures={figures} has_room={session.lens.is_roomy()}/>
      <Dock/>
    }
    <toasts.ToastList/>
    <tooltips.Tooltips/>
  </main>
}
