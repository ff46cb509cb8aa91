import ./stage { Stage }

view Page() {
  <main class="cloth light">
    <div class="field">
      <Stage/>
    </div>
  </main>
}
