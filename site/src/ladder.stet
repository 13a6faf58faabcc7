// The levels, along an axis of their rates. Zooming slides them all from role to role.
import browser
import ./journey
import ./labels { Label, with_room }
import ./roles { Level, Role, fade_begins, main_role, melody_begins, rhythm_begins, tone_begins }
import ./scope { Scope }
import ./second_finger { TapButton }
import ./wording { count_text, rate_text }

const slowest_octave = -8.0
const fastest_octave = 16.0

// ladder.css fades out this much of the rail at each end.
const faded_percent = 1.0

// These are in pixels. Where the levels are crowded, their circles shrink to keep this gap.
const widest_circle = 25.6
const circle_gap = 3.0

// Two roles' bands meet in the middle of their handover.
table octaves_in(role: Role) -> F64 {
  :too_slow => melody_begins - slowest_octave
  :melody   => rhythm_begins + 0.5 - melody_begins
  :rhythm   => tone_begins - rhythm_begins
  :tone     => fade_begins + 0.5 - tone_begins
  :too_fast => fastest_octave - (fade_begins + 1.0)
}

fn percent_of_axis(octaves: F64) -> F64 { 100.0 * octaves / (fastest_octave - slowest_octave) }

live levels = journey.pace.levels_between(slowest_octave, fastest_octave)

fn is_heard(level: Level) -> Bool {
  level >= journey.score.first_level
    and main_role(journey.pace.octave(level)) is :melody | :rhythm | :tone
}

// The room that something this wide needs at a level, measured from where the rail stops fading.
fn room_at(level: Level, rail_width: F64, width: F64) -> Label {
  percent = percent_of_axis(journey.pace.octave(level) - slowest_octave) - faded_percent
  middle = percent * rail_width / 100.0
  Label { level, left: middle - width / 2.0, right: middle + width / 2.0 }
}

fn unfaded(rail_width: F64) -> F64 { (100.0 - 2.0 * faded_percent) * rail_width / 100.0 }

// The levels that show their figures. Those that are heard get first pick, from the largest down.
fn labeled_levels(rail_width: F64, label_width: F64) -> List<Level> {
  wanted = @levels.sorted_by(level => not is_heard(level))
  shown = with_room(wanted.map(it => room_at(it, rail_width, label_width)), unfaded(rail_width))
  shown.map(label => label.level)
}

pub view Ladder() {
  var rail_width = 0.0
  var label_width = 0.0

  live labeled = labeled_levels(@rail_width, @label_width)
  live spacing = percent_of_axis(F64(journey.pace.in_drawing).log2()) * @rail_width / 100.0
  live circle = (@spacing - circle_gap).clamp(0.0, widest_circle)

  fn is_circle_whole(level: Level) -> Bool {
    room = room_at(level, @rail_width, @circle)
    0.0 <= room.left and room.right <= unfaded(@rail_width)
  }

  fn watch_rail(rail: HTMLElement) {
    ResizeObserver(_ => @rail_width = rail.get_bounding_client_rect().width).observe(rail)
  }

  fn watch_gauge(gauge: HTMLElement) {
    ResizeObserver(_ => @label_width = gauge.get_bounding_client_rect().width).observe(gauge)
  }

  <div class="ladder">
    <div class="bands">
      for role in Role.all {
        <div class="band {role.name}" style.width="{percent_of_axis(octaves_in(role))}%">
          <h2>{role.label}</h2>
          if role is :melody | :rhythm | :tone { <Scope role={role}/> }
        </div>
      }
    </div>
    <div class="legend" aria-hidden="true">
      <b>"Level"</b><small>"Repeats"</small><small>"Segments"</small>
    </div>
    <div
      class="rail"
      role="group"
      aria-label="Levels"
      style.--circle="{@circle}px"
      style.--apart="{@spacing}px"
      on.mount={watch_rail(element)}
    >
      for level in @levels {
        <Rung level={level} has_circle={is_circle_whole(level)} has_room={@labeled.has(level)}/>
      }

      // These are never seen. They're as wide as figures get, in whatever font the browser has.
      <div class="gauge" on.mount={watch_gauge(element)}>
        <small>"0.00 kHz"</small><small>"0,000,000"</small>
      </div>
    </div>
  </div>
}

table tip(role: Role, restores_all: Bool) -> Str {
  :too_slow | _     => "Too slow to steer the melody"
  :too_fast | _     => "Too fast to hear, so it's dropped"
  _         | true  => "Hear every level"
  _         | false => "Follow this level, and silence the larger ones"
}

view Rung(level: Level, has_circle: Bool, has_room: Bool) {
  live octave = journey.pace.octave(level)
  live role = main_role(@octave)
  live is_followed = level > 1 and level == journey.score.first_level
  live count = count_text(journey.pace.in_drawing, level)

  <TapButton
    class="plain rung {@role.name}"
    class.silenced={level < journey.score.first_level}
    style.left="{percent_of_axis(@octave - slowest_octave)}%"
    aria-pressed={@is_followed}
    disabled={@role is :too_slow | :too_fast}
    data-tip={tip(@role, @is_followed or level == 1)}
    on.press={journey.follow(if @is_followed { 1 } else { level })}
  >
    if has_circle {
      <b class.long={level >= 100}>
        <span class="sr-only">"Level "</span><span class="digits">"{level}"</span>
      </b>
    } else {
      <span class="sr-only">"Level {level}"</span>
    }
    <span class="sr-only">{@role.label}</span>
    if has_room {
      <small>{rate_text(@octave)}</small>
      <small>{@count}<span class="sr-only">" segments"</span></small>
    } else {
      <span class="sr-only">"{rate_text(@octave)} {@count} segments"</span>
    }
  </TapButton>
}
