import ./board { Board }

view Page() {
  <main class="dig dark">
    <Board/>
  </main>
}
