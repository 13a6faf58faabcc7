# Zoom Along the Coast

Draw a few bends, and the page makes an island of them, by replacing each segment with a smaller copy of the whole. Hold a key, and a traveler walks its coast: large bends steer a melody, smaller ones pulse the loudness, and the finest form the waveform. Zoom in as you play, and a buzz slows into a beat and opens out into a tune, over and over.

It's written in Stet, whose pages are experimental. It has only been tried in Chromium.

    stet run --watch     # serves the page, with Node 22.15 or later
    stet prove           # proves the claims
    stet test            # runs the tests, some of them in Chromium
    stet test --scripts  # also plays the built page in Chromium, and listens to it
    stet release         # writes the site to site/dist, which needs https for its sound

## Playing it

- **Walk** by holding Space, a letter key or the map. On a button that was tabbed to, Space presses it instead. The keys from A to K raise the pace up a major scale. The keys on the screen have QWERTY's letters, and stand for those places on the home row in any layout. "Play it for me" walks and zooms by itself, and one press of Escape stops any walk, even if it also closes a tip.
- **Zoom** by scrolling, dragging or pinching the map, or with the up and down arrows. Up zooms in, which shrinks the traveler's ruler and so slows them down. A dot or the volume that was reached by Tab keeps the arrows for itself. After either is used by mouse or touch, Up and Down zoom, and no arrow changes it.
- **Draw** by sketching a line across the paper, or dragging its dots. A tap adds a dot and a double tap removes one, as Delete does to one that has the focus. The arrows move a dot that was reached by Tab. Ctrl+Z undoes.
- **Follow a level** by clicking its number. That silences the larger ones, so you can hear it change roles.
- **In tune** bends the pitch to match other instruments, and shows the keynote. It's off when the plain address or a coast's link is opened. A second finger can change it while the first is walking, and once it's been tabbed to, so can Enter or Space.
- **A second finger** can tap the five zoom buttons, the levels, the presets, Record and Finish while the first holds a key or the map. It presses as it lifts, unless it has slid away.
- **Share** a coast by its link. Your drawing is kept in the address, and nowhere else. A change goes there as soon as it's finished, or within 0.4 s if it follows some 20 quick ones. One limit is that "Copy a link to this coast" puts the coast in the address in place of a shared take, so a reload then loses that take.

The sound is loaded at the first key or click. If that fails, the caption says to check the connection, and the next walk, Replay or other click tries again. It only blames a browser that can't make the sound, as on a page with no https.

On a phone, the map stays in view as the page scrolls, and the paper comes soon after it, or beside it if the phone is on its side.

A drawing has two to seven bends, and can't be so wild that its coast would nearly fill the plane. The island starts as a triangle, 1,000 km on a side. The walk never ends, and the zoom ends after 1,000 halvings of the speed, which is over 300 levels down.

## Takes

- **Record** waits for a walk, and the take starts there. It holds the drawing, the place, the zoom, the followed level and the In tune switch, and every change to them, but not the volume. "Finish", Escape or two minutes ends it, and a rest at its end is dropped. After Record is pressed, Space walks until Tab is next pressed. A press of that button within half a second of the last one that counted does nothing, by mouse, touch or keyboard. Escape finishes at any time.
- **There's one take,** which the browser keeps, or else the page says that it can't. Only a new take with a walk in it replaces it.
- **Replay** plays it on the whole page. When it ends, or is stopped by its button, Escape or leaving the window, your own drawing, place, zoom, followed level and switch come back. Recording and replaying never run together.
- **A replay waits** for as long as the sound is loading, says so, and then starts from its first moment. Meanwhile your own walk has stopped, and Record is disabled. Whatever stops a replay or takes over from one ends the wait for good, and leaves you on your own drawing. If the sound fails to load, or the browser holds it back for two seconds, the replay is shown in silence, and starts over if the sound comes before it ends.
- **Take over** from a replay by walking, zooming, following, drawing or changing the switch. The drawing that's showing becomes yours, and Undo brings back your earlier one. Undo itself counts as drawing. Redo stops the replay first, since taking over would leave nothing to redo.
- **Save sound** downloads a WAV file: stereo, 16 bits, 48 kHz, with the echo and two more seconds. One gain puts its peak 1 dB under full scale. A silent take gives no file. The longest needs some 20 seconds, and meanwhile the button shows its progress and cancels it.
- **Copy a link to this take** gives all of it in 8,000 characters at most, or says that it won't fit. The link opens on the take's first moment, silent, with the switch as it was then. Until the visitor first walks or replays, the caption says that someone sent a take, and points to Replay. On a phone, a link's take has its buttons just under the caption. Its take is offered until the visitor records one or leaves, and isn't kept in place of their own. A damaged link is refused whole, in a notice that stays until it's dismissed or another address is opened.
- **A take's link** opens on the take's own drawing, even if the address names a coast too. That coast is shown if the take is refused. A link that arrives without a reload finishes any recording, which is kept as your own take.

## Limits

- Enter finishes a recording only while Finish has the focus.
- Only the keys in the places of QWERTY's letters count as letters, so M on AZERTY doesn't walk.
- A followed level at the very top of the tone can be silent, as Headland's level 4 is at Buzz.
- A link that loads the page afresh drops an unfinished recording. A take's link does that whenever the address has a coast, as it has after any change to the drawing.
- With no coast in the address, any stray fragment is called a damaged take.

## The rules that it keeps

The proofs about rates and tuning allow for rounding, and hold down to level 1,000, which no zoom reaches. They're about the rates that the page works out, as logarithms. Turning those into the pitch that you hear, or into the traveler's speed, is only tested.

**A take is what was played.** Every replay, file and link has the same notes and beats, within 50 ms of when they were played, at any depth and however slowly the map paints. The walk moves on in ticks of 10 ms, and a move counts from when its key or pointer was used, even if the page hears of it up to two seconds late. The map, the speakers and the file each work the walk out from those moves, so a change to how course.stet moves needs a new version in packing.stet. A take that uses In tune is version 2, and any other is still version 1, which plays with the switch off. The zoom that's wanted is a whole number of thousandths of an octave.
- Proved: a take starts with a walk, lasts two minutes at most, and has its moves in order. No link to one is over 8,000 characters.
- Only tested: that a take comes to exactly the same place as its walk at every tick, whatever the frames did, and reads back the same from its link. That a link which is cut short or changed in one place is refused. That the takes which should fit do, and that the rules on clicks and false tones hold for replays and files, which use the same synthesizer.
- slow/longest_take.mjs records two minutes at five frames a second, and compares the walk and its replay with the file.
- While the page is busy painting, a key is heard late as it's played, and on time in the take. Escape and leaving the window count from when the page hears of them.

**Listening to a take never loses your drawing or your own take.** Opening a take's link does put its drawing in place of yours, and the browser's Back returns to yours.
- Proved: a replay puts your drawing, place, zoom and switch aside unchanged, and they come back when it's stopped or runs out. Taking over hands back your earlier drawing just when it differs. Neither a recording nor a replay can start during the other. Only finishing a recording writes to the browser's storage.
- Only tested: that the drawing which is handed back goes to Undo, that the address stays yours, that the followed level comes back too, and that a recording with no walk keeps the old take. No proof covers what opening a link does to them.

**A take's link either opens or is refused in words, whatever the page was doing.**
- Proved: opening an address never calls the router's `replace`, which is how the page changes it.
- Only tested: that the take does open or is refused, with or without a coast before it, during a recording, a replay, a walk, a drag or a save, and when it's the address that was there already.

**One double click never replaces a finished take, or the one that it finishes, with a scrap.** That's only tested, on runs of presses by mouse, touch and keyboard.

**A replay that's heard has all of its take's notes, however long the sound took to load.**
- Proved: stopping or taking over ends the wait, and a replay can't start unless it's being waited for or is already playing. One that's started without sound gives the speakers nothing. The synthesizer starts any replay that it's given at its first moment.
- Only tested: that the page waits until the sound is ready, that each control does end the wait, and that a replay starts over when its sound comes midway. That a replay which reaches the speakers up to half a second late is heard whole, to its last note.
- Its sound then trails the map by as much. On a device that falls further behind than that, it skips ahead.

**A saved file never clips.**
- Proved: once the gain is applied, no sample is louder than 1 dB under full scale.
- Only tested: that the peak does reach that, that those samples are the ones written to the file, and that its echo is the speakers'.

**Each level has the previous level's segment count times the number in the drawing.**
- Proved: a whole level, as the small pictures draw it, has exactly that many segments. The count that's written for a level is that number too, up to seven digits.
- Only tested: that the segments are true copies and join up, that longer counts are written as the right power, and the map, which only builds the segments that show.

**A level's role is chosen by its rate, with smooth handovers.** Its rate is how many of its copies of the drawing go by in a second. Each segment of a copy takes the same time, so the rate is steady.

| Rate | Role |
|-|-|
| From once in 32 seconds to 0.7 Hz | Melody: a corner's height is a note of a pentatonic scale |
| 1.4 to 16 Hz | Rhythm: a corner's height is how hard it strikes |
| 32 Hz to 8 kHz | Tone: the heights are the waveform |

- Proved:
  - Each level's rate is the one before times the number in the drawing. Level 1 starts at 128 Hz, and the zoom and the keys scale every rate alike.
  - At the rates above a level has just that role, and it has none once it's an octave past either end. Between two roles, its shares add up to the whole. No share ever jumps: a hundredth of an octave moves it by a hundredth at most.
  - The note, the loudness and the waves each read every level that has a share in them, and no other. Following a level leaves out the larger ones.
  - The role that's chosen as a level's name is one that it plays at least as much as any other.
  - A level that has left the tone is set to fade to nothing. One that's sounding never leaps by more than a twentieth of an octave, not counting the melody's note and In tune's bend.
- Only tested:
  - How much say each level gets. Through a handover, no level's part of the note skips a step of the scale, and neither the loudness nor a level's tone jumps. A handover keeps to the scale, even when two levels take their steps at once, which on the presets moves the note by up to five semitones. Strikes merge into a swell between 16 and 32 a second.
  - That scrolling slows a playing sound from a buzz to a beat to a tune, that its pitch keeps up with the map, that a faded level does fall silent, and that no zoom, new key or new coast makes a click.
  - That one such change starts no pile of oscillators, and that nothing of a walk is heard again after a rest.

The sound zooms by 30 octaves a second at most. It fades across a leap of more than six, as it does from one key to another.

**With In tune on and the zoom settled, the tuned level's steady notes are within 3 cents of equal-tempered ones.** The tuned level is the largest that's heard and repeats at least 80 times a second, at the present key's pace, or in a rest at the last key's. The keynote is the note nearest to that rate, with A at 440 Hz, and a tie goes up. The whole sound is bent by the gap, and the melody steps from the keynote. The other levels keep their ratios to the tuned one, so they can fall between notes. Nothing but the pitch changes, and with the switch off nothing does.
- Proved: the tuned level is the largest that reaches 80 Hz and that following hasn't silenced. Once the zoom has settled, the bend that's worked out puts that level's rate on the nearest equal-tempered note. The bend is never over half a semitone, and with the switch off there's none.
- Only tested: that a zoom does settle, and that the synthesizer plays that bend, to within a cent, on every level alike and under the melody's notes. That a tie goes up, and the keynote's name. That the walk, the beat and the figures are as they are with the switch off, and that a file with it off is just what it was before there was a switch. That the switch makes no click, that a bent sound doesn't clip, and that the dive still leaves the gaps between harmonics empty.

A moving zoom still slides the pitch smoothly. The bend comes in over the zoom's last half semitone, so "Play it for me", which never settles, is only bent as it sets off. Stepping from note to note on the way would add false tones.

In tune has three more limits, which are accepted:
- A small scroll can first move the pitch the wrong way, as the bend lets go and comes back.
- The keynote's name keeps changing during "Play it for me", though that isn't in tune.
- A drawing that repeats itself, such as three even bumps, can sound higher than its keynote.

**Detail that's too fast to hear is dropped before it can cause false tones.** The tone is a sum of sine waves.
- Proved: the synthesizer never makes a sine at or above half the sample rate. A level's harmonics stop short of 16 kHz, and none of its 24 is left out unless it reaches that, or 45% of the sample rate. The waves are made in steps of 1.5 ms at most, and their loudness is applied in stretches of 0.2 ms at most, or of one sample. None of this says how strong a harmonic is.
- Only tested: that a harmonic fades as it nears that limit, that a steady buzz of any drawing holds nothing but its harmonics, and that a zoom at the dive's speed leaves the gaps between them empty. A harmonic that a glide pushes over the limit fades out at its old pitch.
- The loudness is worked out once a stretch, so a beat does have faint false tones, which no proof covers. Tests hold them at least 75 dB under the sound for the presets, and 55 dB for generated drawings. The worst that a search found are 61 dB under it, which is accepted.
- A change of note glides, and gets most of the way in 12 ms. The pitch moves once a step, so a glide has brief false tones too, which grow with its leap. Tests compare its first 30 ms with a model whose pitch moves at every sample. They hold the false tones at least 40 dB under the sound for Headland's first notes at Tune, 33 dB for every preset at Tune, and 20 dB for generated drawings, which can leap two octaves. None of that is proved.

**The sound doesn't clip.** That's only tested, with and without the echo, on generated drawings and on the loudest that a search found. That one reaches about 0.8 of full scale. The echo is tested to be as loud at every sample rate from 3 to 96 kHz. By choice, there's no limiter.

**Land and sea keep their colors through a zoom or a walk.** A new drawing, or the start or end of a replay, is shaded as if the map had zoomed in from the whole island. After that, each frame is shaded whichever way agrees with most of the frame before. That's only tested, on the presets and on generated drawings. The rule has limits on a coast that crosses itself:
- Which side is land is a guess, and a later visit may guess differently. After a deep zoom, a very tangled coast can even come back as a lake, until its drawing is changed.
- Where the shore that's drawn changes, the color beside it does too. A tangled coast gains bends and strands as the map zooms. One that's folded almost flat on itself can be too crowded to trace, and then its shore jumps across the whole map and takes the color with it.

**A level's rate and count are shown whole and clear of their neighbors, or not at all.** Each level needs room for the widest figure that any could have. Those that are heard get first pick, from the largest down. A screen reader gets them all.
- Proved: of the spaces that the levels ask for, those that are given out are within the width that's allowed, and at least 4 pixels apart. The first is given out if it fits, and so is any other that fits and is clear of those.
- Only tested, at the browser's usual text size: that those spaces are where the figures are really drawn, at widths from 360 up. That the followed level always shows both figures, or else the largest that's heard, and that at 1280 wide, every level that's heard does.

**The levels' circles are clear of each other, and a number is whole or hidden.** They shrink where the levels are crowded, and one that the rail's end would cut is hidden. Every level that can be followed has one. That's only tested, at widths from 360 up.

It's also proved that every copy is smaller than the whole, by a formula for length that's only tested, that the traveler is always on a real segment of every level, and that lighting a level never splits more than 700 segments at once. Which drawings are accepted is only tested. The ranges of the zoom, the keys, the volume and the sample rate are in their types, and are checked at run time wherever the compiler can't prove them.

Otherwise the controls, the figures, the graphs and the map are only tested, in a browser, and so is the page's giving the right drawing, zoom and key to the rules. Those tests have no audio thread, so test/speakers.mjs plays the built page and listens to what it sends to the speakers: a held key, a higher one, In tune, the volume, scrolling, the echo, the silence after letting go, the loudest drawing, holding the map by mouse and by touch, a take whose keys came late, its replay, and the silence while it's saved. The other scripts in test/ listen to it with a dropped connection, a slow one and a second finger.

## The code

It's all in site/src.

| Part | Files |
|-|-|
| The shape | drawing, editing, sketch, presets, link, coast, measures, point |
| The music | stairs, roles, traveler, course, tuning, score, timbre, oscillator, synth, performer, reverb |
| Takes | takes, session, packing, mixdown, convolver, wav |
| What to show | survey, outline, shading, traces, labels, wording |
| State | journey, desk, speaker, sharing, recorder, saving |
| Views | app, map, painting, glow, guide, keys, tuner, ruler, deck, ladder, scope, panel, paper, thumbnail, tap_button |

The first four parts have no vars or views. Of Stet's own parts, the page uses the look and its switch, icons, tooltips, toasts, shortcuts, storage, worker, extra/gestures and extra/undo. It leaves these:

- extra/zoomable enlarges a finished picture, and this coast is rebuilt at each zoom.
- extra/gestures tells a tap from a drag by following the pointer's moves, which would have a button take a click that's let go outside it. So tap_button.stet measures its own taps.
- extra/data_table has fixed rows, and the levels slide along an axis.
- widgets/shortcuts only hears presses, so the keys for walking and zooming have their own handlers. So does Escape, which it can't hear while a tip shows.
