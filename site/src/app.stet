import ./views/board { Board }

view Page() {
  <main class="page">
    <h1>"Backup Power Priority Board"</h1>
    <Board/>
  </main>
}
