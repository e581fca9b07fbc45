// One load on the board.
import icons { Icon }
import ../outlook
import ../rules/estate/load { Load }
import ../rules/reports/endurance { Demotion }
import ../state
import ../words
import ./kinds { KindIcon }
import ./strip { Strip }

pub view LoadCard(load: Load, on.edit) {
  <article class="load" id="load-{load.id}" tabindex="-1" aria-label={load.name}>
    <header>
      <KindIcon kind={load.kind}/>
      <h4>{load.name}</h4>
      <button class="ghost icon small" aria-label="Edit {load.name}" on.click={on.edit()}>
        <Icon name={icons.pencil}/>
      </button>
    </header>
    <p class="facts"><span>{words.draw(load)}</span><span>{words.timing(load)}</span></p>
    if load.priority is not :off and outlook.track_by_id.get(load.id) is some(track) {
      <Strip track={track}/>
      <footer>
        <p class="fate" class.short={track.main_reason() is not none}>{words.fate(track)}</p>
        if outlook.demotion_by_id.get(load.id) is some(demotion) { <Demote demotion={demotion}/> }
      </footer>
    }
  </article>
}

view Demote(demotion: Demotion) {
  Demotion { load, to, before, after } = demotion

  <button
    class="small demote"
    aria-label="Demote {load.name} to {to.label}: {words.gain(demotion)}"
    data-tip="Move to {to.label}. {words.carried(load.priority)}: {words.endurance(after)} instead of {words.endurance(before)}."
    on.click={
      state.move_load(load.id, to, none)
      Window.focus("load-{load.id}")
    }
  >
    {words.gain(demotion)}<Icon name={icons.arrow_right}/>
  </button>
}
