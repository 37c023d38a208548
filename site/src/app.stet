// Frogs on the Caiman. The rules are in rules/, and the painting is in picture/.
import ./stage { Stage }

view Page() {
  <main class="dark"><Stage/></main>
}
