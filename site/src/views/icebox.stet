// The briefing's list of leftovers, one of which can be put on ice.
import icons { Icon }
import ../game
import ../rules/pantry { Pantry }
import ./leftovers { Leftover, Leftovers, crates_left }

pub view Icebox(pantry: Pantry) {
  live crates = crates_left(pantry)
  live ice = game.tonight.night.ice

  <Leftovers crates={@crates} class="pickable">
    view item(crate) {
      <button
        class="plain"
        aria-pressed={@ice == crate.ingredient}
        aria-describedby="icebox"
        on.click={game.toggle_ice(crate.ingredient)}
      >
        <Leftover crate={crate}/>
        if @ice == crate.ingredient { <Icon name={icons.snowflake} class="snowflake"/> }
      </button>
    }
  </Leftovers>
  if not @crates.is_empty() {
    <p>
      <span id="icebox">
        "Pick one to put on ice: it stays good all evening, and any left at closing is trash. "
      </span>
      <span class="on-ice" role="status">
        if @ice is some(ice) { "On ice: {ice.name}." } else { "Nothing is on ice." }
      </span>
    </p>
  }
}
