// Cross It Off: run a bistro from its chalkboard alone.
import widgets/toasts
import widgets/tooltips
import ./game
import ./views/briefing { Briefing }
import ./views/chalkboard { Chalkboard }
import ./views/header { Header }
import ./views/report { Report }
import ./views/room { Room }
import ./views/shelves { Shelves }

view Page() {
  <div class="bistro light">
    <Header/>
    <main>
      if game.phase == :closed {
        <Report/>
      } else {
        <Chalkboard/>
        if game.is_open {
          <Room/>
        } else {
          <Briefing/>
        }
        <Shelves/>
      }
    </main>
    <toasts.ToastList/>
    <tooltips.Tooltips/>
  </div>
}
