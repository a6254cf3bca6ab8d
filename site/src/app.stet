import ./play
import ./stage { Stage }

view Page() {
  <main class="desk dark">
    <div class="stage"><Stage/></div>
    <aside>
      <h1>"Sunlight for the Desk"</h1>
      <output class="match">"{play.matches[0]}%"</output>
    </aside>
  </main>
}
