// The state of the drawing desk: the gesture that's under way, and the history for Undo.
import extra/undo
import ./drawing { Drawing, Flaw }
import ./editing
import ./journey
import ./point { Point }
import ./sketch

// These are in widths of the drawing.
const grab_distance = 0.06
const longest_tap = 0.025

pub type Gesture =
  | dragging(index: Size, grip: Point, before: Drawing)
  | sketching(stroke: List<Point>)

pub var gesture: Gesture? = none
pub var history = undo.History<Drawing>.new()

// Why the last change couldn't be made in full.
pub var complaint: Text? = none

table explain(flaw: Flaw) -> Str {
  :too_few   => "A coast needs at least two bends."
  :too_many  => "Seven bends is the most. Remove one to add another."
  :too_close => "Two corners can't be that close together."
  :too_long  => "That segment would be too long. Each copy has to be well short of the whole."
  :too_wild  => "Any wilder, and the coast would all but fill the map."
}

pub fn press(place: Point) {
  journey.take_over()
  @complaint = none
  @gesture = match editing.bend_near(journey.drawing, place, grab_distance) {
    some(index) => :dragging(index, journey.drawing.bends[index].point() - place, journey.drawing)
    none => :sketching([place])
  }
}

pub fn drag(place: Point) {
  if edit @gesture is some(:sketching(stroke)) { stroke.push(place) }
  if @gesture is some(:dragging(index, grip, _)) { move_bend(index, place + grip) }
}

pub fn finish() {
  match @gesture.take() {
    some(:dragging(_, _, before)) => keep_for_undo(before)
    some(:sketching(stroke)) => finish_stroke(stroke)
    none => {}
  }
}

fn finish_stroke(stroke: [Point]) {
  if stroke.all(point => (point - stroke[0]).length() < longest_tap) {
    attempt(drawing => editing.with_bend_at(drawing, stroke[0]))
  } else if sketch.drawing_from(stroke) is some(drawing) {
    choose(drawing)
  } else {
    @complaint = "Draw one line across the paper, with its ends well apart."
  }
}

pub fn cancel() {
  if @gesture.take() is some(:dragging(_, _, before)) { journey.redraw(before) }
  @complaint = none
}

pub fn nudge_bend(index: Size, offset: Point) {
  cancel()
  journey.take_over()
  before = journey.drawing
  if not has_bend(index) { return }
  move_bend(index, before.bends[index].point() + offset)
  keep_for_undo(before)
}

// A replay may have taken a bend away since the paper was last drawn.
fn has_bend(index: Size) -> Bool { index < journey.drawing.bends.size }

fn move_bend(index: Size, target: Point) {
  (moved, obstacle) = editing.with_bend_moved(journey.drawing, index, target)
  journey.redraw(moved)
  @complaint = obstacle.map(explain)
}

pub fn add_bend() { attempt(drawing => editing.with_extra_bend(drawing)) }

pub fn remove_bend(index: Size) {
  attempt(drawing => if has_bend(index) { editing.without_bend(drawing, index) } else { drawing })
}

pub fn choose(drawing: Drawing) { attempt(_ => drawing) }

// Every change cancels a drag first, since the bend that's held may not be there afterward.
fn attempt(change: fn(Drawing) -> Drawing fails Flaw) {
  cancel()
  journey.take_over()
  before = journey.drawing
  journey.redraw(change(before)) catch flaw { @complaint = explain(flaw) }
  keep_for_undo(before)
}

pub fn keep_for_undo(before: Drawing) {
  if journey.drawing != before { @history.record(before) }
}

pub fn undo_change() {
  cancel()
  if @history.can_undo() { journey.take_over() }
  var drawing = copy journey.drawing
  if @history.undo(edit drawing) { journey.redraw(drawing) }
}

pub fn redo_change() {
  cancel()

  // Taking over from a replay would be a new change, and leave nothing to redo.
  if @history.can_redo() { journey.stop_replay() }
  var drawing = copy journey.drawing
  if @history.redo(edit drawing) { journey.redraw(drawing) }
}
