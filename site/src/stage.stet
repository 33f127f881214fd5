// The whole picture, across which the dropper is dragged.
import ./dropper { DragCue, Dropper, Forecast, Ruler, Streams }
import ./flight { Flight }
import ./pegboard
import ./pouring { Mark, first_mark, last_mark, mark_spacing }
import ./scenery
import ./splashes { Falling, Fizz }
import ./wording
import ./workbench { workbench }

// The pointer that's aiming, and where the dropper was before it came down.
data Grip { pointer: Int, mark: Mark }

pub view Picture(bench: workbench) {
  var grip: Grip? = none

  fn take_hold(event: PointerEvent) {
    if event.button != 0 or @grip is not none { return }
    @grip = Grip { pointer: event.id, mark: bench.loaded.mark }
    follow(event)
  }

  fn follow(event: PointerEvent) {
    if @grip?.pointer != event.id { return }
    x = event.x * F64(pegboard.width) / event.width
    bench.aim((x / F64(mark_spacing)).round().to_int_clamped())
  }

  fn let_go(event: PointerEvent) {
    if @grip?.pointer == event.id { @grip = none }
  }

  // A finger that turns out to be scrolling the page wasn't aiming, so the dropper goes back.
  fn cancel(event: PointerEvent) {
    if @grip is some(grip) and grip.pointer == event.id { bench.aim(grip.mark) }
    let_go(event)
  }

  <svg
    id="picture"
    viewBox="0 0 {pegboard.width} {scenery.height}"
    role="slider"
    tabindex="0"
    aria-label="Aim"
    aria-valuemin={first_mark}
    aria-valuemax={last_mark}
    aria-valuenow={bench.loaded.mark}
    aria-valuetext={wording.describe_aim(bench.board, bench.loaded)}
    on.keydown.space.prevent={if not event.repeat { bench.pour() }}
    on.pointerdown={take_hold(event)}
    on.pointermove={follow(event)}
    on.pointerup={let_go(event)}
    on.pointercancel={cancel(event)}
  >
    <scenery.Backboard/>
    <Ruler/>
    if bench.can_pour { <Streams flight={Flight(bench.board, bench.loaded)}/> }
    <scenery.Pegs board={bench.board}/>
    <Dropper drop={bench.loaded} is_loaded={bench.can_pour}/>
    if bench.can_pour and not bench.has_aimed { <DragCue drop={bench.loaded}/> }
    if bench.fall is some(fall) { <Falling fall={fall}/> }
    if bench.is_solved { <Fizz cups={bench.cups}/> }
    <scenery.Shelf cups={bench.cups}/>
    if bench.can_pour {
      <Forecast board={bench.board} drop={bench.loaded} cups={bench.cups}/>
    }
  </svg>
}
