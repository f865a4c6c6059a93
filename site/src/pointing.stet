// What the pointer and the keys do in the drawings.
import extra/gestures
import ./camera
import ./cursors { Cursor }
import ./ledger { Stretch }
import ./state

// A cursor that's being dragged. `offset` is the pixels from the pointer to it, and `before` is
// where to put the cursors back if the drag is broken off.
data Grip { pointer: Int, cursor: Cursor, offset: F64, before: Stretch }

var pointers = gestures.Pointers.new()
var grip: Grip? = none
var touched: Cursor? = none

// Where the pointer is resting, or where the keys have taken the card. `x` is in pixels from the
// left of the drawings.
pub data Hover { x: F64, is_high: Bool }

pub var hovered: Hover? = none

// A cursor's handle calls this, just before the same event reaches `press`.
pub fn touch(cursor: Cursor) { @touched = cursor }

pub fn press(event: PointerEvent) {
  handle = @touched.take()
  if event.button != 0 or @grip is not none { return }

  @hovered = none
  if handle is some(cursor) {
    offset = camera.across.at(cursors.position(cursor)).clamp(0.0, camera.width) - event.x
    @grip = Grip { pointer: event.id, cursor, offset, before: cursors.stretch }
  } else {
    @pointers.press(event)
  }
}

pub fn move(event: PointerEvent) {
  if @grip is some(held) {
    if held.pointer != event.id { return }
    at = camera.chainage_at((event.x + held.offset).clamp(0.0, camera.width))
    cursors.set(at, if held.cursor == :from { held.before.to } else { held.before.from })
  } else if @pointers.move(event) is some(motion) {
    camera.follow(motion)
  } else if @pointers.count() == 0 {
    @hovered = Hover { x: event.x.clamp(0.0, camera.width), is_high: event.y < event.height * 0.6 }
  }
}

pub fn lift(event: PointerEvent) {
  if @grip?.pointer == event.id { @grip = none }
  if @pointers.lift(event) { pick_work(camera.chainage_at(event.x)) }
}

pub fn cancel(event: PointerEvent) {
  if @grip?.pointer == event.id { let_go() }
  @pointers.cancel(event)
}

pub fn leave() { @hovered = none }

// A plain turn of the wheel is left to scroll the page.
pub fn turn_wheel(event: PointerEvent) {
  if not (event.ctrl or event.meta or event.dx.abs() > event.dy.abs()) { return }
  event.prevent_default()
  camera.follow(gestures.wheel(event))
}

pub fn press_key(event: KeyEvent) {
  match event.key {
    "Escape" => {
      let_go()
      leave()
      return
    }
    "ArrowLeft" if event.shift => step_card(-1.0)
    "ArrowRight" if event.shift => step_card(1.0)
    "Enter" => if @hovered is some(hover) { pick_work(camera.chainage_at(hover.x)) }
    else => {
      motion = gestures.key(event, camera.width, 1.0) else return
      if motion.dy != 0.0 { return }
      camera.follow(motion)
    }
  }

  event.prevent_default()
}

// The card first appears in the middle, and then moves by hundredths of the view.
fn step_card(steps: F64) {
  x = @hovered.map(hover => hover.x + steps * camera.width / 100.0) else camera.width / 2.0
  @hovered = Hover { x: x.clamp(0.0, camera.width), is_high: true }
}

fn let_go() {
  if @grip.take() is some(held) { cursors.set(held.before.from, held.before.to) }
}

// A click puts the cursors round a cutting or an embankment, and a second one takes them off again.
fn pick_work(at: Int) {
  work =
    (state.work_under(state.cuttings, at) else state.work_under(state.embankments, at)) else return
  if work.stretch == cursors.stretch {
    cursors.reset()
  } else {
    cursors.set(work.stretch.from, work.stretch.to)
  }
}
