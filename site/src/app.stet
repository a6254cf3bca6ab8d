import ./stage { Stage }

view Page() {
  <main class="desk dark">
    <div class="stage"><Stage/></div>
    <aside><h1>"Sunlight for the Desk"</h1></aside>
  </main>
}
