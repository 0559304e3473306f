// What the closing report and the week's have in common: a receipt, beside a sheet of details.
import ../art/hats { Hats }
import ../game
import ../rules/goals { hats_for }
import ../rules/tally { euros }

pub view ReportFrame(title: Str, has_focus: Bool, receipt: view(), children: view()) {
  <section class="report" aria-label={title}>
    <div class="receipt">
      <h2 tabindex="-1" autofocus={has_focus}>{title}</h2>
      receipt()
    </div>
    <div class="sheet">children()</div>
  </section>
}

// The hats and the review go above the figures, and the way to the next hat below them.
pub view Rating(takings: Int, children: view()) {
  live hats = hats_for(game.play.goals(), takings)

  <Hats count={@hats} class="award"/>
  <blockquote>{review(@hats)}</blockquote>
  children()
  if game.play.goals().get(@hats) is some(goal) {
    <p>"You were {euros(goal - takings)} short of the next hat."</p>
  }
}

table review(hats: Int) -> Str {
  0    => "“A charming room in which to be told what they haven't got.”"
  1    => "“One is fed, if not always with what one came for.”"
  2    => "“A clever little board. We shall be back.”"
  else => "“Whoever holds the chalk here can read minds.”"
}
