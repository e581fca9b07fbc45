import widgets/tooltips
import ./views/board { Board }
import ./views/conditions { Conditions }
import ./views/demotions { Demotions }
import ./views/switching_list { SwitchingList }
import ./views/verdict { Verdict }

view Page() {
  <main class="page">
    <h1>"Backup Power Priority Board"</h1>
    <Verdict/>
    <Conditions/>
    <Board/>
    <Demotions/>
    <SwitchingList/>
    <tooltips.Tooltips/>
  </main>
}
