import ./views/board { Board }
import ./views/conditions { Conditions }

view Page() {
  <main class="page">
    <h1>"Backup Power Priority Board"</h1>
    <Conditions/>
    <Board/>
  </main>
}
