// Frogs on the Caiman. The rules are in rules/, and the painting is in picture/.
import ./session
import ./stage { Stage }

view Page() {
  <main class="dark" on.keydown={session.hold_key(event)} on.keyup={session.release_key(event)}>
    <Stage/>
  </main>
}
