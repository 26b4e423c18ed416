// The page, and its keyboard shortcuts.
import widgets/shortcuts { Command }
import widgets/toasts
import widgets/tooltips
import ./page/aim
import ./page/foresight
import ./page/game
import ./page/hands
import ./page/panel { Panel }
import ./page/stage { Stage }
import ./page/toolbar { Toolbar }
import ./page/toolbox
import ./tools { Tool }

type Shortcut = choose(Tool) | undo | pause | hurry | look_ahead | stop_tracing

fn commands() -> List<Command<Shortcut>> {
  Tool.all.map(tool => Command {
    id: Shortcut.choose(tool),
    label: tool.label,
    keys: "{Int(tool) + 1}",
  })
    + [
      Command { id: Shortcut.undo, label: "Undo", keys: "z" },
      Command { id: Shortcut.undo, label: "Undo", keys: "mod+z" },
      Command { id: Shortcut.pause, label: "Pause", keys: "p" },
      Command { id: Shortcut.hurry, label: "Hurry", keys: "h" },
      Command { id: Shortcut.look_ahead, label: "Look ahead", keys: "l" },
      Command { id: Shortcut.stop_tracing, label: "Stop tracing", keys: "escape" },
    ]
}

fn run(shortcut: Shortcut) {
  match shortcut {
    :choose(tool) => toolbox.choose(tool)
    :undo => hands.undo()
    :pause => game.toggle_pause()
    :hurry => game.toggle_hurry()
    :look_ahead => foresight.toggle()
    :stop_tracing => toolbox.stop_tracing()
  }
}

view Page() {
  var listener = shortcuts.Listener()

  <main
    class="dark"
    on.pointerdown={hands.watch_for_pinch(event)}
    // With on.pointermove as well, this element would capture every press.
    on.mousemove={aim.watch_mouse(event)}
    on.keydown={
      if @listener.press(event, commands()) is some(shortcut) and not event.repeat { run(shortcut) }
    }
  >
    <Stage/>
    <Toolbar/>
    if game.latest is some(latest) { <Panel latest={latest} found={game.found}/> }
    <toasts.ToastList/>
    <tooltips.Tooltips/>
  </main>
}
