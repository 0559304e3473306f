// Cross It Off: run a bistro from its chalkboard alone.
import widgets/toasts
import widgets/tooltips
import ./game
import ./views/chalkboard { Chalkboard }
import ./views/header { Header }
import ./views/room { Room }
import ./views/shelves { Shelves }

view Page() {
  <div class="bistro light">
    <Header/>
    <main>
      <Chalkboard/>
      if game.phase == :briefing {
        <button class="primary" on.click={game.open_doors()}>"Open the doors"</button>
      } else {
        <Room/>
      }
      <Shelves/>
    </main>
    <toasts.ToastList/>
    <tooltips.Tooltips/>
  </div>
}
