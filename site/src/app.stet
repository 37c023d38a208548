// Frogs on the Caiman. The rules are in rules/, and the painting is in picture/.
import icons { Icon }
import widgets/tooltips
import ./events
import ./play
import ./pond_menu { PondMenu }
import ./rules/lizard { low_breath }
import ./session
import ./setup { UsualSetup, Setup }
import ./sound
import ./stage { Stage }
import ./words { advice_for, clock_text, remark_for }

with Setup = UsualSetup {}

// This leaves time to see the caiman's face first.
const seconds_before_victory = 2.2

view Page() {
  live shows_victory = play.since_win > seconds_before_victory

  <main
    class="dark"
    on.pointerup={sound.allow()}
    on.keydown={events.key_down(event)}
    on.keyup={events.key_up(event)}
    on.focusin={events.move_focus()}
  >
    <Stage/>
    <header>
      <h1>"Frogs on the Caiman" <small>{play.game.level.title}</small></h1>
      <Score/>
      <Tools/>
    </header>
    <p class="advice" role="status" hidden={@shows_victory}>
      {session.lesson?.caption() else advice_for(play.game, session.holds_stale_press)}
    </p>
    if session.lesson is not none { <Welcome/> }
    if @shows_victory { <Victory/> }
    if session.is_choosing_pond {
      <PondMenu
        records={play.records}
        current={session.own_level}
        on.choose={session.start(value)}
        on.close={session.set_choosing_pond(false)}
      />
    }
    <tooltips.Tooltips/>
  </main>
}

view Welcome() {
  <section class="placard welcome" aria-label="Welcome">
    <h2>"He’s fast asleep…"</h2>
    <p>"You’re a basilisk, and you can run on water. Get every froglet onto his back!"</p>
    <div class="row">
      <button class="primary" autofocus on.click={session.end_lesson()}>"My turn"</button>
      <small>"Mouse, finger, or " <kbd>"Space"</kbd> " " <kbd>"←"</kbd> " " <kbd>"→"</kbd></small>
    </div>
  </section>
}

view Victory() {
  live level = play.game.level
  live tenths = play.game.tenths()

  <section class="placard victory" aria-label="Victory">
    <h2>{remark_for(@level.face)}</h2>
    <p>"All {play.game.crowd.froglets.size} aboard in {clock_text(@tenths)}."</p>
    if play.records.best(@level) is some(best) {
      <small>
        if best < @tenths { "Your best is {clock_text(best)}." } else { "That’s your best!" }
      </small>
    }
    if @level.next() is none { <p>"That was the last pond. The prank is complete!"</p> }
    <div class="row">
      if @level.next() is some(next) {
        <button class="primary" autofocus on.click={session.start(next)}>"Next pond"</button>
      } else {
        <button class="primary" autofocus on.click={session.set_choosing_pond(true)}>
          "All the ponds"
        </button>
      }
      <button on.click={session.start(@level)}>"Play again"</button>
    </div>
  </section>
}

view Score() {
  live breath = (play.game.lizard.breath * 100.0).ceil().to_int_clamped(0, 100)

  <dl class="score">
    <div>
      <dt>"Aboard"</dt>
      <dd id="aboard">"{play.game.crowd.count_aboard()} / {play.game.crowd.froglets.size}"</dd>
    </div>
    <div><dt>"Time"</dt><dd id="time">{clock_text(play.game.tenths())}</dd></div>
    <div>
      <dt>"Breath"</dt>
      <dd class.low={play.game.lizard.breath < low_breath}>
        <progress aria-label="Breath" max="100" value="{@breath}"></progress>
      </dd>
    </div>
  </dl>
}

// Space presses a button that has the focus, so a mouse or a finger gives that to the pond instead.
view Tools() {
  <div class="tools" on.mousedown.prevent={Window.focus("pond")}>
    <Tool label="Show me how" on.click={session.begin_lesson()}>
      <Icon name={icons.footprints}/>
    </Tool>
    <Tool label="Pick a pond" on.click={session.set_choosing_pond(true)}>
      <Icon name={icons.layout_grid}/>
    </Tool>
    <Tool label="Start this pond again" on.click={session.start(session.own_level)}>
      <Icon name={icons.rotate_ccw}/>
    </Tool>
    <Tool
      label={if sound.is_muted { "Turn the sound on" } else { "Turn the sound off" }}
      on.click={
        sound.toggle()
        Window.focus("pond")
      }
    >
      <Icon name={if sound.is_muted { icons.volume_x } else { icons.volume_2 }}/>
    </Tool>
  </div>
}

view Tool(label: Str, children: view(), ...button) {
  <button class="icon" aria-label={label} data-tip={label} ...>children()</button>
}
