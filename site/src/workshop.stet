// A board with no pattern to match, where someone can move the pegs, pour freely, and send what
// they make to a friend as a puzzle.
import browser
import icons { Icon }
import router
import widgets/toasts

import ./card { Card }
import ./controls { Controls }
import ./designs { Design }
import ./flight { center_of }
import ./frame { Frame }
import ./order { Order }
import ./pegboard { Hole, Pegboard }
import ./pouring { Drop }
import ./puzzles { Puzzle }
import ./saved_draft
import ./scenery
import ./stage { Picture }
import ./tray { Tray }
import ./wording
import ./workbench { workbench }

const holes = pegboard.all_holes()

pub view Workshop() {
  var is_moving_pegs = false

  // This shows the saved draft itself, since a copy would miss what's done in another tab.
  live design = saved_draft.design
  live bench = workbench(@design.board, @design.pours(), none, on.change: keep_drops(value.drops))
  live can_send = Puzzle.of(@design.board, @design.drops) is not none

  fn keep_drops(drops: [Drop]) { saved_draft.keep(Design { ..@design, drops }) }

  fn toggle_peg(hole: Hole) {
    @bench.end_fall()
    var changed = copy @design
    changed.board.toggle(hole)
    saved_draft.keep(changed)
  }

  <Frame bench={@bench}>
    <Card series="Free play" title="Make your own">
      <p role="status">
        if @is_moving_pegs {
          "Press a hole to add a peg, or a peg to pull it out. The cups follow as you go."
          if @bench.can_bring_back { " {wording.undo_offer}" }
        } else if @bench.can_bring_back {
          "{wording.undo_offer} Once you pour another, they're gone for good."
        } else if @design.drops.is_empty() {
          "Move the pegs, pour up to {puzzles.max_par} drops, and dare a friend to match your colors."
        } else if @can_send {
          "Your friend will get these pegs and these colors, and has to find the drops."
        } else {
          "Everything has canceled out. A puzzle needs at least one cup that isn't purple."
        }
      </p>
    </Card>
    <div class="stage">
      <div class="layers">
        <Picture bench={@bench}/>
        if @is_moving_pegs {
          <HoleButtons board={@design.board} on.toggle={toggle_peg(value)}/>
        }
      </div>
      <Order pattern={puzzles.pattern_of(@bench.cups)} cups={none}/>
    </div>
    <section class="controls panel">
      <Controls bench={@bench}/>
      <Tray bench={@bench} has_spare={false}/>
      <div class="tools">
        <button aria-pressed={@is_moving_pegs} on.click={@is_moving_pegs = not @is_moving_pegs}>
          <Icon name={icons.grip}/>"Move pegs"
        </button>
        <Sending code={@design.code()} can_send={@can_send}/>
      </div>
    </section>
    <toasts.ToastList/>
  </Frame>
}

view HoleButtons(board: Pegboard, on.toggle: Hole) {
  for i, hole in holes key i {
    <button
      class="plain socket"
      aria-label="Peg in row {hole.row + 1}, hole {hole.column + 1}"
      aria-pressed={board.has_peg(hole)}
      style.left="{center_of(hole).x * 100.0 / F64(pegboard.width)}%"
      style.top="{center_of(hole).y * 100.0 / F64(scenery.height)}%"
      on.click={on.toggle(hole)}
    ></button>
  }
}

view Sending(code: Str, can_send: Bool) {
  action copy_link() {
    skip if running

    if await Clipboard.write("{window.location.origin}{window.location.pathname}?puzzle={code}") {
      toasts.show("The link is copied. Send it to a friend!", kind: :success)
    } else {
      toasts.show(
        "This browser wouldn't copy it. Press “Try it”, and copy the page's address.",
        kind: :error,
      )
    }
  }

  <button disabled={not can_send} on.click={router.push("?puzzle={code}")}>
    <Icon name={icons.play}/>"Try it"
  </button>
  <button disabled={not can_send} on.click={copy_link()}>
    <Icon name={icons.link}/>"Copy link"
  </button>
}
