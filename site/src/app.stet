// Cross It Off: run a bistro from its chalkboard alone.
import widgets/toasts
import ./views/chalkboard { Chalkboard }

view Page() {
  <div class="bistro light">
    <main>
      <Chalkboard/>
    </main>
    <toasts.ToastList/>
  </div>
}
