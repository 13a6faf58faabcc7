# Zoom Along the Coast

Draw a few bends, and the page makes an island of them, by replacing each segment with a smaller copy of the whole. Hold a key, and a traveler walks its coast: large bends steer a melody, smaller ones pulse the loudness, and the finest form the waveform. Zoom in as you play, and a buzz slows into a beat and opens out into a tune, over and over.

It's written in Stet, whose pages are experimental. It has only been tried in Chromium.

    stet run --watch    # serves the page, with Node 22.15 or later
    stet prove          # proves the claims
    stet test           # runs the tests, some of them in Chromium
    stet release        # writes the site to site/dist, which needs https for its sound

## Playing it

- **Walk** by holding Space, a letter or the map. The keys from A to K raise the pace up a major scale. "Play it for me" walks and zooms by itself, and Escape stops it.
- **Zoom** by scrolling, dragging or pinching the map, or with the up and down arrows. Up zooms in, which shrinks the traveler's ruler and so slows them down.
- **Draw** by sketching a line across the paper, or dragging its dots. A tap adds a dot and a double tap removes one, and the arrow keys and Delete work on one that has the focus. Ctrl+Z undoes.
- **Follow a level** by clicking its number. That silences the larger ones, so you can hear it change roles.
- **Share** a coast by its link. The drawing is kept in the address, and nowhere else.

A drawing has two to seven bends, and can't be so wild that its coast would nearly fill the plane. The island starts as a triangle, 1,000 km on a side. The walk never ends, and the zoom ends after 1,000 halvings of the speed, which is over 300 levels down.

## The rules that it keeps

**Each level has the previous level's segment count times the number in the drawing.**
- Proved: a whole level, as the small pictures draw it, has exactly that many segments. The count that's written for a level is that number too, up to seven digits.
- Only tested: that the segments are true copies and join up, that longer counts are written as the right power, and the map, which only builds the segments that show.

**A level's role is chosen by its rate, with smooth handovers.** Its rate is how many of its copies of the drawing go by in a second. Each segment of a copy takes the same time, so the rate is steady.

| Rate | Role |
|-|-|
| From once in 32 seconds to 0.7 Hz | Melody: a corner's height is a note of a pentatonic scale |
| 1.4 to 16 Hz | Rhythm: a corner's height is how hard it strikes |
| 32 Hz to 8 kHz | Tone: the heights are the waveform |

- Proved: at those rates a level has just that role, and it has none once it's an octave past either end. Between two roles, its shares add up to the whole. No share ever jumps: a hundredth of an octave moves it by a hundredth at most. The last two allow a billionth for rounding.
- Only tested: working out each level's rate, turning the shares into notes and loudness, and that a zoom through the handovers makes no click.

**Detail that's too fast to hear is dropped before it can cause false tones.** The tone is a sum of sine waves.
- Proved: the synthesizer never starts on a sine at or above half the sample rate. A level's harmonics stop short of 16 kHz, and none of its 24 is left out unless it reaches that, or 45% of the sample rate.
- Only tested: that a harmonic fades before it's dropped, that the samples of a steady buzz hold nothing but its harmonics, and that they don't clip. The pulses and the glides between notes add faint sidebands, which the proof doesn't cover.

It's also proved that every copy is smaller than the whole, and that the traveler is always on a real segment of every level.

The controls, the figures, the graphs and the map are tested in a browser. Those tests don't run the audio thread, so the wiring from the synthesizer to the speakers, with its echo, has no automatic test.

## The code

It's all in site/src.

| Part | Files |
|-|-|
| The shape | drawing, editing, sketch, presets, link, coast, measures, point |
| The music | roles, traveler, score, timbre, oscillator, synth, reverb |
| What to show | survey, outline, traces, wording |
| State | journey, desk, speaker, sharing |
| Views | app, map, painting, glow, guide, keys, ruler, ladder, scope, panel, paper, thumbnail |

The first three parts have no vars or views. Of Stet's own parts, the page uses the look, icons, tooltips, toasts, shortcuts, extra/gestures and extra/undo. It leaves these:

- extra/zoomable enlarges a finished picture, and this coast is rebuilt at each zoom.
- extra/data_table has fixed rows, and the levels slide along an axis.
- widgets/shortcuts only hears presses, so the keys for walking and zooming have their own handlers.
