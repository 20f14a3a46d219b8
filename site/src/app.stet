import ./stage

view Page() {
  <main class="game dark">
    <stage.Outside/>
  </main>
}
