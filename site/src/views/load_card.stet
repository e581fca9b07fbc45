// One load on the board.
import ../rules/load { Load }
import ../words
import ./kinds { KindIcon }

pub view LoadCard(load: Load) {
  <article class="load" id="load-{load.id}">
    <h4><KindIcon kind={load.kind}/><span>{load.name}</span></h4>
    <p class="facts"><span>{words.draw(load)}</span><span>{words.timing(load)}</span></p>
  </article>
}
