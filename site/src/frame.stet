// What's around every board: the masthead, and the keys that work the dropper.
import widgets/shortcuts
import widgets/tooltips

import ./keys
import ./masthead { Masthead }
import ./workbench { workbench }

// This has to be the page's outermost element, to hear keys when nothing has the focus.
pub view Frame(bench: workbench, children: view()) {
  var listener = shortcuts.Listener()

  <div
    class="kitchen"
    on.keydown={
      move = @listener.press(event, keys.commands) else return
      if move.repeats() or not event.repeat { keys.perform(bench, move) }
    }
  >
    <Masthead/>
    <main>children()</main>
    <tooltips.Tooltips/>
  </div>
}
