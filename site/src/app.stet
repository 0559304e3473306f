// Cross It Off: run a bistro from its chalkboard alone.
import widgets/dialog
import widgets/toasts
import widgets/tooltips
import ./game
import ./keys
import ./saves/departures { BrowserNavigations, Navigations }
import ./views/briefing { Briefing }
import ./views/chalkboard { Chalkboard }
import ./views/header { Header }
import ./views/report { Report }
import ./views/room { Room }
import ./views/shelves { Shelves }

with Navigations = BrowserNavigations {}

view Page() {
  <div class="bistro light" class.dealing={game.phase == :dealing} on.keydown={keys.press(event)}>
    <Header/>
    <main>
      if game.phase == :closed {
        <Report/>
      } else {
        <Chalkboard/>
        if game.is_open {
          <Room/>
        } else {
          <Briefing/>
        }
        <Shelves/>
      }
    </main>
    <dialog.ConfirmDialog/>
    <toasts.ToastList/>
    <tooltips.Tooltips/>
  </div>
}
