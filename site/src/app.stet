// A board on which a caretaker ranks an estate's loads, and sees how they'd fare in an outage.
import widgets/dialog
import widgets/shortcuts
import widgets/toasts
import widgets/tooltips
import ./state
import ./views/board { Board }
import ./views/conditions { Conditions }
import ./views/demotions { Demotions }
import ./views/player { Player }
import ./views/switching_list { SwitchingList }
import ./views/timeline { Timeline }
import ./views/toolbar { Toolbar }
import ./views/verdict { Verdict }

// Undo doesn't outlast the visit, so nothing on the page replaces the whole board without asking.
claim before state.replace_estate(_) { dialog.confirm returned true }

type Shortcut = undo | redo

const commands = [
  shortcuts.Command { id: Shortcut.undo, label: "Undo", keys: "mod+z" },
  shortcuts.Command { id: Shortcut.redo, label: "Redo", keys: "mod+shift+z" },
]

view Page() {
  var listener = shortcuts.Listener()

  <div
    class="page"
    on.keydown={
      shortcut = @listener.press(event, commands) else return
      match shortcut {
        :undo => state.undo()
        :redo => state.redo()
      }
    }
  >
    <Toolbar/>
    <main>
      <Verdict/>
      <Player/>
      <Conditions/>
      <Board/>
      <Timeline/>
      <Demotions/>
      <SwitchingList/>
    </main>
    <dialog.ConfirmDialog/>
    <toasts.ToastList/>
    <tooltips.Tooltips/>
  </div>
}
