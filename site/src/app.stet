import ./panel
import ./stage { Stage }

view Page() {
  <main class="desk dark">
    <Stage/>
    <aside>
      <h1>"Sunlight for the Desk"</h1>
      <panel.Pictures/>
      <panel.ClockControls/>
    </aside>
  </main>
}
