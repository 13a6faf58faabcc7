// A take as text, for the browser to keep and for a link. It ends with a checksum.
import codec
import crc
import cursor { Cursor }
import leb128
import ./course { Aim, Course, Move, deepest_aim }
import ./drawing { Bend, Drawing, most_bends, reach, width }
import ./roles { Zoom }
import ./takes { Take, Timed, longest_take }
import ./traveler { Traveler, wheel_count }

// Old takes have to keep their sound, so a version also stands for the way that course.stet moves.
// A move's kind shares a number with the ticks since the move before.
table Version | number: u8 | kind_count: Int {
  plain       | 1          | 8
  tuned       | 2          | 9
}

// A take that has no use for the In tune switch is written as before, so an old link still fits.
fn version_for(kept: Take) -> Version {
  if kept.start.is_in_tune or kept.moves.any(timed => timed.move is :tune(_)) {
    :tuned
  } else {
    :plain
  }
}

type Damaged {}

// Aims and drawings are written as changes from the ones before, which are mostly small.
data Latest { aim: Aim, bends: List<Bend> = [] }

pub fn pack(kept: Take) -> Text {
  version = version_for(kept)
  var out: List<u8> = [version.number], latest = Latest { aim: kept.start.aim }, tick = 0
  put_start(edit out, edit latest, kept.start)
  if version == :tuned { put_flag(edit out, kept.start.is_in_tune) }
  put_number(edit out, kept.ticks)
  put_number(edit out, kept.moves.size)
  for timed in kept.moves {
    put_number(edit out, (timed.tick - tick) * version.kind_count + kind_of(timed.move))
    put_details(edit out, edit latest, timed.move)
    tick = timed.tick
  }

  out.put_le32(crc.crc32(0, out))
  codec.base64_url(out)
}

// This is none unless the text is whole.
pub fn unpack(text: Str) -> Take? {
  bytes = try codec.from_base64_exact(text, codec.base64_url_safe)
  if bytes.size < 4 { return none }
  body = bytes[..bytes.size - 4]
  if bytes.le32(body.size) != crc.crc32(0, body) { return none }
  read_take(body) catch _ { return none }
}

fn read_take(body: [u8]) -> Take {
  var input = cursor.new(body), latest = Latest { aim: 0 }
  number = input.u8()
  version = Version.all.first_where(it => it.number == number) else fail Damaged {}
  var start = read_start(edit input, edit latest)
  if version == :tuned { start.is_in_tune = read_flag(edit input) }
  ticks = read_number(edit input, longest_take)
  var moves = List<Timed>(), tick = 0
  for _ in 0..read_number(edit input, body.size) {
    head = read_number(edit input, longest_take * version.kind_count)
    tick += head / version.kind_count
    moves.push(Timed { tick, move: read_move(edit input, edit latest, head % version.kind_count) })
  }

  if not input.is_at_end() { fail Damaged {} }
  Take.of(start, moves, ticks) else fail Damaged {}
}

fn put_start(edit out: List<u8>, edit latest: Latest, start: Course) {
  put_drawing(edit out, edit latest, start.traveler.drawing)
  put_number(edit out, start.traveler.side)

  // Every wheel is needed, since the take's listener can take over and zoom on to any depth.
  for level in 1..=wheel_count by 2 {
    out.push(u8(16 * start.traveler.segment(level) + start.traveler.segment(level + 1)))
  }

  out.put_le64(start.zoom.bits())
  for number in [start.aim, start.semitones, start.first_level - 1] { put_number(edit out, number) }
  put_flag(edit out, start.is_diving)
}

fn read_start(edit input: Cursor, edit latest: Latest) -> Course {
  drawing = read_drawing(edit input, edit latest)
  side = Int(input.u8())
  wheels = input.bytes(wheel_count / 2).flat_map(pair => [Int(pair) / 16, Int(pair) % 16])
  zoom = Zoom.of(F64.from_bits(input.le64())) else fail Damaged {}
  latest.aim = read_number(edit input, deepest_aim)
  Course {
    traveler: Traveler.at(drawing, side, wheels) else fail Damaged {},
    zoom,
    aim: latest.aim,
    semitones: read_number(edit input, 12),
    first_level: 1 + read_number(edit input, wheel_count),
    is_walking: true,
    is_diving: read_flag(edit input),
  }
}

table kind_of(move: Move) -> Int {
  :walk(_)   => 0
  :rest      => 1
  :dive      => 2
  :level_off => 3
  :aim(_)    => 4
  :fly_to(_) => 5
  :follow(_) => 6
  :redraw(_) => 7
  :tune(_)   => 8
}

fn put_details(edit out: List<u8>, edit latest: Latest, move: Move) {
  match move {
    :walk(semitones) => put_number(edit out, semitones)
    :rest | :dive | :level_off => {}
    :aim(aim) | :fly_to(aim) => leb128.put_zigzag(edit out, aim - replace(edit latest.aim, aim))
    :follow(level) => put_number(edit out, level - 1)
    :redraw(drawing) => put_drawing(edit out, edit latest, drawing)
    :tune(is_on) => put_flag(edit out, is_on)
  }
}

fn read_move(edit input: Cursor, edit latest: Latest, kind: Int) -> Move {
  match kind {
    0 => :walk(read_number(edit input, 12))
    1 => :rest
    2 => :dive
    3 => :level_off
    4 | 5 => {
      latest.aim = read_change(edit input, latest.aim, 0, deepest_aim)
      if kind == 4 { :aim(latest.aim) } else { :fly_to(latest.aim) }
    }
    6 => :follow(1 + read_number(edit input, wheel_count))
    7 => :redraw(read_drawing(edit input, edit latest))
    else => :tune(read_flag(edit input))
  }
}

fn Latest.bend(self, index: Int) -> Bend { @bends.get(index) else Bend { x: 0, y: 0 } }

// A drag moves one bend at a time, so a byte has a bit for each bend that has moved.
fn put_drawing(edit out: List<u8>, edit latest: Latest, drawing: Drawing) {
  var moved = 0, changes = List<u8>()
  for index, bend in drawing.bends {
    if bend == latest.bend(index) { continue }
    moved += 1 << index
    leb128.put_zigzag(edit changes, bend.x - latest.bend(index).x)
    leb128.put_zigzag(edit changes, bend.y - latest.bend(index).y)
  }

  out.extend([u8(drawing.bends.size), u8(moved)])
  out.extend(changes)
  latest.bends = drawing.bends
}

fn read_drawing(edit input: Cursor, edit latest: Latest) -> Drawing {
  count = read_number(edit input, most_bends)
  moved = Int(input.u8())
  var bends = List.filled_by(count, index => latest.bend(index))
  for index in 0..count {
    if (moved >> index) % 2 == 0 { continue }
    x = read_change(edit input, bends[index].x, 0, width)
    bends[index] = Bend { x, y: read_change(edit input, bends[index].y, -reach, reach) }
  }

  latest.bends = bends
  Drawing(bends)
}

fn put_number(edit out: List<u8>, number: Int) { leb128.put(edit out, u64(number)) }

fn read_number(edit input: Cursor, most: Size) -> Size {
  number = input.varint_size()
  if number > most { fail Damaged {} }
  number
}

fn put_flag(edit out: List<u8>, flag: Bool) {
  out.push(if flag { 1 } else { 0 })
}

fn read_flag(edit input: Cursor) -> Bool { read_number(edit input, 1) == 1 }

fn read_change(edit input: Cursor, from: Int, least: Int, most: Int) -> Int {
  change = input.zigzag_varint()
  if not (least - from <= change <= most - from) { fail Damaged {} }
  from + change
}
