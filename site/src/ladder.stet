// The levels, along an axis of their rates. Zooming slides them all from role to role.
import ./journey
import ./roles { Level, Role, fade_begins, main_role, melody_begins, rhythm_begins, tone_begins }
import ./scope { Scope }
import ./wording { count_text, rate_text }

const slowest_octave = -8.0
const fastest_octave = 16.0

// Two roles' bands meet in the middle of their handover.
table octaves_in(role: Role) -> F64 {
  :too_slow => melody_begins - slowest_octave
  :melody   => rhythm_begins + 0.5 - melody_begins
  :rhythm   => tone_begins - rhythm_begins
  :tone     => fade_begins + 0.5 - tone_begins
  :too_fast => fastest_octave - (fade_begins + 1.0)
}

fn percent_of_axis(octaves: F64) -> F64 { 100.0 * octaves / (fastest_octave - slowest_octave) }

pub view Ladder() {
  <div class="ladder">
    <div class="bands">
      for role in Role.all {
        <div class="band {role.name}" style.width="{percent_of_axis(octaves_in(role))}%">
          <h2>{role.label}</h2>
          if role is :melody | :rhythm | :tone { <Scope role={role}/> }
        </div>
      }
    </div>
    <div class="legend" aria-hidden="true">
      <b>"Level"</b><small>"Repeats"</small><small>"Segments"</small>
    </div>
    <div class="rail" role="group" aria-label="Levels">
      for level in journey.pace.levels_between(slowest_octave, fastest_octave) {
        <Rung level={level}/>
      }
    </div>
  </div>
}

table tip(role: Role, restores_all: Bool) -> Str {
  :too_slow | _     => "Too slow to steer the melody"
  :too_fast | _     => "Too fast to hear, so it's dropped"
  _         | true  => "Hear every level"
  _         | false => "Follow this level, and silence the larger ones"
}

view Rung(level: Level) {
  live octave = journey.pace.octave(level)
  live role = main_role(@octave)
  live is_followed = level > 1 and level == journey.score.first_level

  <button
    class="plain rung {@role.name}"
    class.silenced={level < journey.score.first_level}
    style.left="{percent_of_axis(@octave - slowest_octave)}%"
    aria-pressed={@is_followed}
    disabled={@role is :too_slow | :too_fast}
    data-tip={tip(@role, @is_followed or level == 1)}
    on.click={journey.follow(if @is_followed { 1 } else { level })}
  >
    <b><span class="sr-only">"Level "</span>"{level}"</b>
    <span class="sr-only">{@role.label}</span>
    <small>{rate_text(@octave)}</small>
    <small>
      {count_text(journey.pace.in_drawing, level)}<span class="sr-only">" segments"</span>
    </small>
  </button>
}
