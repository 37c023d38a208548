// The dialog in which a pond is chosen.
import widgets/dialog
import ./events
import ./picture/pad_art { leaf }
import ./picture/tiles { outline }
import ./rules/levels { Level }
import ./rules/pond { pad_radius }
import ./rules/records { Records }
import ./words { clock_text }

pub view PondMenu(records: Records, current: Level, on.choose: Level, on.close) {
  <dialog.Dialog
    class="ponds"
    aria-label="Ponds"
    on.close={on.close()}
    on.keydown={events.key_down_in_menu(event)}
  >
    <h2>"Pick a pond"</h2>
    <div class="choices">
      for level in Level.all {
        <button class="plain" aria-current={level == current} on.click={on.choose(level)}>
          <Thumbnail level={level}/>
          <strong>{level.title}</strong>
          <small>"{level.dozens} dozen froglets"</small>
          <small class="best">
            if records.best(level) is some(best) {
              "Best {clock_text(best)}"
            } else {
              "Still asleep"
            }
          </small>
        </button>
      }
    </div>
    <footer><button on.click={on.close()}>"Back to the game"</button></footer>
  </dialog.Dialog>
}

view Thumbnail(level: Level) {
  bank = outline(level.pond()).map(place => "{place.x.round()},{place.y.round()}").join(" ")
  (tail, head) = (level.caiman().spot(-160, 0), level.caiman().spot(160, 0))

  <svg viewBox="-640 -410 1280 820" aria-hidden="true">
    <polygon points={bank} fill="#84d3bb" stroke="#f9aec2" stroke-width="44"/>
    <line
      x1={tail.x}
      y1={tail.y}
      x2={head.x}
      y2={head.y}
      stroke="#42603b"
      stroke-width="80"
      stroke-linecap="round"
    />
    for pad, middle in level.pond().pads key pad {
      <circle class="pad" cx={middle.x} cy={middle.y} r={pad_radius} fill={leaf}/>
    }
    for index, place in level.froglet_places() key index {
      <circle cx={place.x} cy={place.y} r="15" fill="#ff8a3d"/>
    }
  </svg>
}
