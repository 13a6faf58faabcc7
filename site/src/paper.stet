// The sheet of paper where the bends are drawn.
import extra/gestures
import ./coast { Segment }
import ./desk
import ./drawing { Bend, reach, width }
import ./focus
import ./input
import ./journey
import ./point { Point }

const margin = 14
const sheet_width = width + 2 * margin
const sheet_height = 2 * reach + 2 * margin
const nudge = 5.0 / F64(width)

fn place_of(event: PointerEvent) -> Point {
  scale = F64(sheet_width) / event.width
  Point { x: event.x * scale - F64(margin), y: F64(reach + margin) - event.y * scale } / F64(width)
}

pub fn svg_points(points: [Point]) -> Text {
  scaled = points.map(point => point * F64(width))
  scaled.map(point => "{point.x.to_fixed(1)},{(0.0 - point.y).to_fixed(1)}").join(" ")
}

pub view Paper() {
  // A second finger is ignored, so that it can't take over the first one's gesture.
  var pointer: Int? = none
  var contact = gestures.Pointers.new()
  var taps = gestures.Taps.new()

  live corners = journey.drawing.corners()
  live parts = Segment { start: Point {}, span: Point { x: 1.0 } }.split(@corners)
  live copies = [Point {}] + @parts.flat_map(part => part.split(@corners)).map(part => part.end())

  fn press(event: PointerEvent) {
    focus.take_back_arrows()
    if event.button != 0 or (desk.gesture is not none and @pointer != event.id) { return }
    @pointer = event.id

    // A finger whose gesture was abandoned may still be down, and mustn't make this a pinch.
    @contact = gestures.Pointers.new()
    @contact.press(event)
    desk.cancel()
    desk.press(place_of(event))
  }

  fn drag(event: PointerEvent) {
    if @contact.move(event) is not none { desk.drag(place_of(event)) }
  }

  fn lift(event: PointerEvent) {
    if @pointer != event.id { return }
    if @contact.lift(event) and desk.gesture is some(:dragging(index, _, _)) {
      if @taps.is_double(event) { desk.remove_bend(index) }
    }

    desk.finish()
  }

  <svg
    id="paper"
    class.sketching={desk.gesture is some(:sketching(_))}
    viewBox="{-margin} {-reach - margin} {sheet_width} {sheet_height}"
    role="group"
    aria-label="Your drawing"
    on.pointerdown={input.timed(event, press)}
    on.pointermove={input.timed(event, drag)}
    on.pointerup={input.timed(event, lift)}
    on.pointercancel={if @pointer == event.id { desk.cancel() }}
  >
    <polygon class="ground" points="-20,200 -20,0 {svg_points(@copies)} 320,0 320,200"/>
    <line x1="0" x2={width}/>
    <polyline class="shape" points={svg_points(@corners)}/>
    <circle class="pin" r="3.5"/>
    <circle class="pin" cx={width} r="3.5"/>
    for index, bend in journey.drawing.bends key index { <Handle index={index} bend={bend}/> }
    if desk.gesture is some(:sketching(stroke)) {
      <polyline class="stroke" points={svg_points(stroke)}/>
    }
  </svg>
}

view Handle(index: Size, bend: Bend) {
  fn press_key(event: KeyEvent) {
    if event.key.starts_with("Arrow") and not focus.keeps_arrows() { return }
    match event.key {
      "ArrowLeft" => desk.nudge_bend(index, Point { x: -nudge })
      "ArrowRight" => desk.nudge_bend(index, Point { x: nudge })
      "ArrowUp" => desk.nudge_bend(index, Point { y: nudge })
      "ArrowDown" => desk.nudge_bend(index, Point { y: -nudge })
      "Delete" | "Backspace" => desk.remove_bend(index)
      else => return
    }

    event.prevent_default()
    event.stop_propagation()
  }

  <circle
    class="handle"
    cx={bend.x}
    cy={-bend.y}
    r="7.5"
    role="button"
    tabindex="0"
    aria-label="Bend {index + 1}"
    aria-description="Arrow keys move it, and Delete removes it."
    on.keydown={input.timed_key(event, press_key)}
  />
}
