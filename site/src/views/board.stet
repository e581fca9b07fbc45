// The four columns that loads are dragged between.
import icons { Icon }
import extra/sortable
import ../outlook
import ../rules/estate/load { Priority }
import ../state
import ../words
import ./load_card { LoadCard }
import ./load_form { LoadForm, Subject }

table promise(priority: Priority) -> Str {
  :essential => "Energy is reserved for these first."
  :important => "These get what the essentials can spare."
  :comfort   => "These get whatever is left."
  :off       => "These stay off until the grid is back."
}

pub view Board() {
  var editing: Subject? = none
  live columns = Priority.all.map(priority => state.estate.column(priority))
  live board = sortable.board(
    @columns,
    load => load.id,
    load => load.name,
    on.move: state.move_load(value.id, Priority.all[value.to.list], value.before),
  )

  <section id="board" class="screen-only" aria-labelledby="board-title">
    <div class="section-head">
      <h2 id="board-title">"Priority board"</h2>
      <p>
        "Drag each load to its column. Higher in a column goes first, and each arrow shows the time that a demotion would buy."
      </p>
    </div>
    <div class="board">
      for index, priority in Priority.all key priority {
        // The column takes the focus if Undo or another tab takes away the card that had it.
        <div class="column" id="column-{priority.name}" data-tone={priority} tabindex="-1">
          <header>
            <h3>{priority.label}</h3>
            <Lasts priority={priority}/>
            <p class="promise">{promise(priority)}</p>
          </header>
          <sortable.Column board={@board} index={index} label={priority.label} class="cards">
            view row(load) {
              <LoadCard load={load} on.edit={@editing = :existing(load)}/>
            }
          </sortable.Column>
          <button
            id="add-to-{priority.name}"
            class="ghost add"
            aria-label="Add a load to {priority.label}"
            on.click={@editing = :new(priority)}
          >
            <Icon name={icons.plus}/>"Add a load"
          </button>
        </div>
      }
    </div>
    if @editing is some(subject) { <LoadForm subject={subject} on.close={@editing = none}/> }
  </section>
}

// The verdict's figure again, since that has often scrolled away by the time a card is dropped.
view Lasts(priority: Priority) {
  reach = outlook.reaches.first_where(it => it.through == priority) else return

  <span
    class="lasts"
    class.short={reach.is_short()}
    data-tip="{words.carried(priority)}: how long the fuel and battery could carry them"
  >
    "enough for {words.reach(reach, outlook.plan.outage)}"
  </span>
}
