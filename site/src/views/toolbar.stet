// The top of the page: the estate's name, Undo, and the file menu.
import browser
import icons { Icon }
import json
import uploads
import widgets/dialog
import widgets/menus
import widgets/toasts
import ../example { example_estate }
import ../rules/estate/estate { Estate }
import ../state

fn save_file() {
  Files.download(File([json.encode(state.estate)], "power-board.json"))
}

action open_file(file: File) {
  queue if running

  text = await Files.read_text(file)
  if json.try_decode<Estate>(text else "") is some(estate) {
    await replace_board(estate, "Opened {estate.name}.")
  } else {
    toasts.show("That file isn't a saved board, so nothing has changed.", kind: :error)
  }
}

fn replace_board(estate: Estate, news: Str) {
  is_wanted = await dialog.confirm(
    "Replace this board?",
    detail: "Undo can only bring it back until this page is closed or reloaded. To keep it, save it to a file first.",
    accept: "Replace",
    is_destructive: true,
  )
  if not is_wanted { return }
  state.replace_estate(estate)
  toasts.show("{news} Undo brings back what you had.")
}

pub view Toolbar() {
  <header class="toolbar">
    <img src="/icon.svg" alt="" width="36" height="36"/>
    <hgroup><h1>"Backup Power Priority Board"</h1><p>{state.estate.name}</p></hgroup>
    <nav class="screen-only" aria-label="Sections">
      <a href="#board">"Board"</a>
      <a href="#timeline">"Timeline"</a>
      <a href="#demotions">"Demotions"</a>
      <a href="#switching">"Switching list"</a>
    </nav>
    <div class="tools screen-only">
      <button
        class="ghost icon"
        aria-label="Undo"
        data-tip="Undo"
        disabled={not state.can_undo}
        on.click={state.undo()}
      >
        <Icon name={icons.undo_2}/>
      </button>
      <button
        class="ghost icon"
        aria-label="Redo"
        data-tip="Redo"
        disabled={not state.can_redo}
        on.click={state.redo()}
      >
        <Icon name={icons.redo_2}/>
      </button>
      <uploads.FileButton
        class="ghost icon"
        aria-label="Open a saved board"
        data-tip="Open a saved board"
        accept=".json"
        multiple={false}
        on.files={for file in value { open_file(file) }}
      >
        <Icon name={icons.folder_open}/>
      </uploads.FileButton>
      <More/>
    </div>
  </header>
  if state.is_unreadable {
    <p class="alert warning" role="alert">
      "The board that was saved in this browser couldn't be read, so this is the example."
    </p>
  }
}

view More() {
  <menus.Menu class="ghost icon" aria-label="More">
    view label() { <Icon name={icons.ellipsis}/> }
    <menus.MenuItem on.click={save_file()}>"Save to a file"</menus.MenuItem>
    <menus.MenuItem
      on.click={
        await replace_board(
          Estate { ..state.estate, name: "My estate", loads: [] },
          "The board is empty.",
        )
      }
    >
      "Start an empty board"
    </menus.MenuItem>
    <menus.MenuItem on.click={await replace_board(example_estate(), "This is the example.")}>
      "Show the example"
    </menus.MenuItem>
  </menus.Menu>
}
