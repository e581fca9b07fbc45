// Every demotion in one table, with the best buy first.
import fields
import extra/data_table
import ../outlook
import ../rules/estate/load { Priority }
import ../rules/reports/endurance { Demotion }
import ../state
import ../words

// What the table sorts by. Its cells are drawn from the demotion that has this id.
data Row { id: Int, name: Text, column: Priority, before: Int, after: Int, gain: Int }
Row is fields.Fields

fn Row.new(demotion: Demotion) -> Row {
  Demotion { load, before, after, .. } = demotion
  Row {
    id: load.id,
    name: load.name,
    column: load.priority,
    before: before.slots,
    after: after.slots,
    gain: demotion.gain(),
  }
}

pub view Demotions() {
  live columns = [
    data_table.column("name", "Load"),
    data_table.column("column", "Move", cell_class: "wide-only"),
    data_table.column("before", "Column lasts", cell_class: "wide-only"),
    data_table.column("after", "Would last", cell_class: "wide-only"),
    data_table.column("gain", "Buys"),
    data_table.actions_column("Demote", width: 112),
  ]
  live rows = outlook.demotions.map(demotion => Row(demotion))
  live table = data_table.table(@rows, row => "{row.id}", @columns, default_sort: "-gain")

  <section id="demotions" class="screen-only" aria-labelledby="demotions-title">
    <div class="section-head">
      <h2 id="demotions-title">"What each demotion buys"</h2>
      <p>
        "How much longer the supply could carry the column that a load leaves, with those to its left. "
        "The times for Important and Comfort are estimates."
      </p>
    </div>
    <div class="panel">
      <data_table.Table
        table={@table}
        label="Demotions"
        empty="There's nothing left to demote."
        class="demotions"
      >
        view cell(row, field) {
          if outlook.demotion_by_id.get(row.id) is some(demotion) {
            <Cell demotion={demotion} field={field}/>
          }
        }
      </data_table.Table>
      if @table.page_count > 1 or @table.page_size != 25 { <data_table.Footer table={@table}/> }
    </div>
  </section>
}

view Cell(demotion: Demotion, field: Str) {
  Demotion { load, to, before, after } = demotion

  match field {
    "name" => "{load.name}"
    "column" => <span class="move" data-tone={load.priority}>
      "{load.priority.label} → {to.label}"
    </span>
    "before" => "{words.endurance(before)}"
    "after" => "{words.endurance(after)}"
    "gain" => <strong>{words.gain(demotion)}</strong>
    else => <button
      class="small"
      aria-label="Demote {load.name}"
      on.click={state.move_load(load.id, to, none)}
    >
      "Demote"
    </button>
  }
}
