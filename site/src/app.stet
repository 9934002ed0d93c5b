// The page: a canvas that fills the window, with the instruments laid over it.
import widgets/shortcuts
import widgets/toasts
import widgets/tooltips
import ./page/camera { Camera }
import ./page/dock { Dock }
import ./page/focus { Focus }
import ./page/followed { FollowedCard }
import ./page/panels { Books, Heading }
import ./page/sea_view { SeaView }
import ./page/session
import ./rules/ledger { Ledger }
import ./sea/decay
import ./sea/fall { Fall }
import ./sea/foraging
import ./sea/population { Population }
import ./sea/world { World }

// Nothing on the page goes around the functions that the sea's rules are proved of.
claim never uses Ledger.sniff except [foraging.act]
claim never uses Ledger.bite except [foraging.act]
claim never uses Ledger.reconsider except [foraging.act]
claim never uses Ledger.arrive except [foraging.act, Population.gather]
claim never uses Ledger.rest except [foraging.act, Population.new]
claim never uses Ledger.rot except [decay.rot, decay.strip]
claim never uses foraging.act except [Population.beat]
claim never uses Ledger.burn except [Population.beat]
claim never uses Ledger.lower except [World.lower]
claim never uses Ledger.take_back except [World.take_back]
claim never uses Fall.take_back except [World.take_back]
claim never uses World.take_back except [session.obey]

// The view is only sent to a whale or an animal by way of what the viewer is watching.
claim never uses Camera.bring_into_view except [Focus.go_to_new_whale]
claim never uses Camera.look_at except [Focus.click]
claim never uses Camera.close_in except [Focus.follow]
claim never uses Camera.keep_on except [Focus.keep_up]
claim never uses Camera.zoom_on_followed except [Focus.zoom_by]

// Only the first screen is staged.
claim never uses Population.gather except [World.opening]
claim never uses decay.strip except [World.opening]
claim never uses Fall.skip_ahead except [decay.strip]

var keys = shortcuts.Listener()

view Page() {
  <main
    class="dark"
    on.keydown={
      if @keys.press(event, dock.commands) is some(control) { dock.press(control, event.repeat) }
    }
  >
    <SeaView/>
    if session.lacks_gpu {
      <p class="no-gpu" role="alert">"This page needs a browser that has WebGPU."</p>
    } else if session.figures is some(figures) {
      <Heading story={figures.story}>
        if session.subject is :animal(quarry) { <FollowedCard seen={quarry.seen}/> }
      </Heading>
      <Books
        figures={figures}
        fits_beside_title={panels.books_fit_beside_title(session.lens.window)}
        is_following={session.subject.is_following()}
      />
      <Dock/>
    }
    <toasts.ToastList/>
    <tooltips.Tooltips/>
  </main>
}
