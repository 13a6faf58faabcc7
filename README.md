# Zoom Along the Coast

This page lets you hear a fractal. You draw a few bends, and it makes an island of them, by replacing each segment with a smaller copy of the whole. Each round of copies is a *level*. While you hold a key, a traveler walks the coast: large bends steer a melody, smaller ones pulse the loudness, and the finest form the waveform. Zoom in as you play, and a buzz slows into a beat and opens out into a tune, over and over. You can record a walk as a *take*, and then replay it, save its sound or send it as a link.

## Try it

You need Stet, and Node 22.15 or later. Run this in the project's folder:

    stet run

1. Open http://127.0.0.1:8080 in Chromium, with your sound on.
2. Press **Play it for me**, and you hear a buzz.
3. Keep listening. After about 6 seconds the buzz has slowed into a beat, and after about 18 the beat has opened out into a tune.
4. Press Escape to stop.

To do the same by hand, click **Buzz** and hold Space. Keep it down, and click **Beat** and then **Tune**. Drag a dot on the paper to change what you hear.

## What is proved, and what is only tested

A proof covers every input, and a test covers those that it tries. These things are proved:

- **The counts are exact.** A whole level, as the small pictures draw it, has the previous level's segment count times the number in the drawing. So does the count that's written for it, up to seven digits.
- **A level's rate chooses its role.** Each level goes as many times faster than the last as the drawing has segments, and the zoom and the keys scale all the rates alike. A level's share in a role never jumps.
- **Detail that's too fast is dropped.** The synthesizer never makes a sine wave at or above half the sample rate.
- **In tune finds the nearest note.** Once the zoom has settled, the bend that's worked out puts the tuned level on an equal-tempered note. It's never over half a semitone, and with the switch off there's none.
- **A take is well formed.** It starts with a walk, lasts two minutes at most, and has its moves in order. No link to one is over 8,000 characters.
- **A replay keeps what's yours.** Your drawing, place, zoom and switch come back unchanged when it's stopped or runs out. Neither a recording nor a replay can start during the other, and only finishing a recording writes to the browser's storage.
- **A link isn't overwritten as it opens.** Opening an address never calls the router's `replace`, which is how the page changes it.
- **A saved file's gain can't make it clip.** Once it's applied, no sample is louder than 1 dB under full scale.

What you really hear and see is only tested. That includes the pitch, the absence of clicks, clipping and other false tones, a take's sounding as it was played, and what opening a link does to your drawing and your take. It also includes every control, figure and graph, the map, and the page's giving the right drawing, zoom and key to the proved rules. [More about the checks](#more-about-the-checks) has the rest.

    stet prove           # proves the claims
    stet test            # runs the tests, some of them in Chromium
    stet test --scripts  # also plays the built page in Chromium, and listens to it

## The details

### Playing

- **Walk** by holding Space, a letter, a key on the screen or the map. The keys from A to K raise the pace up a major scale, and stand for those places on the home row in any layout. "Play it for me" walks and zooms by itself. One press of Escape stops any walk, even if it also closes a tip, and so does leaving the window.
- **Zoom** by scrolling, dragging or pinching the map, or with Up and Down, or `+`, `=` and `-`. Up zooms in, which shrinks the traveler's ruler and so slows them down.
- **Draw** by sketching a line across the paper, or by dragging its dots. A tap adds a dot and a double tap removes one, as Delete or Backspace does to one that has the focus. Ctrl+Z undoes. The island starts as a triangle, 1,000 km on a side.
- **Follow a level** by clicking its number. That silences the larger ones, so you can hear it change roles.
- **Tab to a control** to give it the keys. Space then presses a button, Space or Enter changes the switch, and the arrows move a dot or the volume. After a mouse or a finger has used a dot or the volume, Up and Down zoom, and no arrow changes it. After any click, or a press of Record, Space walks until Tab is next pressed.
- **Use a second finger** while the first holds a key or the map. It changes In tune as it lands. It presses a zoom button, a level, a preset, Record or Finish as it lifts, unless it has slid away.

On a phone, the map stays in view as the page scrolls. The paper comes soon after it, or beside it if the phone is on its side.

### Takes

- **Record** waits for a walk, and the take starts there. It holds the drawing, the place, the zoom, the followed level and the In tune switch, and every change to them, but not the volume. Finish, Escape or two minutes ends it, and a rest at its end is dropped. So that a double click can't leave a scrap, Record and Finish ignore any press within half a second of the last one that counted. Escape finishes at any time.
- **There's one take,** which the browser keeps, or else the page says that it can't. Only a new take with a walk in it replaces it.
- **A take is what was played.** Every replay, file and link has the same notes and beats, within 50 ms of when they were played, at any depth and however slowly the map paints. A move counts from when its key or pointer was used, even if the page hears of it up to two seconds late.
- **Replay** plays it on the whole page, and leaves the address alone. When it ends, or is stopped by its button, Escape or leaving the window, your own drawing, place, zoom, followed level and switch come back.
- **Take over** from a replay by walking, zooming, following, drawing or changing the switch. The drawing that's showing becomes yours, and Undo brings back your earlier one. Undo itself counts as drawing. Redo stops the replay first, since taking over would leave nothing to redo.
- **A replay waits** while the sound is loading, says so, and then starts from its first moment, so no note is missed. Meanwhile your own walk has stopped, and Record is disabled. Stopping or taking over ends the wait for good, and leaves you on your own drawing. If the sound fails to load, or the browser holds it back for two seconds, the replay is shown in silence, and starts over if the sound comes before it ends.
- **Save sound** downloads a WAV file in stereo, at 16 bits and 48 kHz, with the echo and two more seconds. One gain puts its peak 1 dB under full scale. A silent take gives no file. The longest needs some 20 seconds, and meanwhile the button shows its progress and cancels it.

### Links

- **Your drawing is kept in the address,** and nowhere else, so a link shares it. A change goes there as soon as it's finished, or within 0.4 s if it follows some 20 quick ones.
- **Copy a link to this take** gives all of the take, or says that it won't fit.
- **A take's link either opens or is refused in words,** whatever the page was doing. If it arrives without a reload, it finishes any recording, which is kept as your own take.
- **It opens** in silence on the take's first moment, with the take's drawing and switch in place of yours, even if the address names a coast too. The browser's Back returns to your drawing. Until you first walk or replay, the caption says that someone sent a take, and points to Replay, which on a phone is just under it. That take is offered until you record one or leave, and is never kept in place of your own.
- **A damaged link is refused whole,** in a notice that stays until it's dismissed or another address is opened. If the address names a coast, that's shown.

### The sound

The sound is loaded at the first key or click. If that fails, the caption says to check the connection, and the next walk, Replay or other click tries again. It only blames a browser that can't make the sound, as on a page with no https.

A level's *rate* is how many of its copies of the drawing go by in a second. Each segment of a copy takes the same time, so the rate is steady. At Buzz, level 1 goes at 128 Hz.

| Rate | Role |
|-|-|
| From once in 32 seconds to 0.7 Hz | Melody: a corner's height is a note of a pentatonic scale |
| 1.4 to 16 Hz | Rhythm: a corner's height is how hard it strikes |
| 32 Hz to 8 kHz | Tone: the heights are the waveform, as a sum of sine waves |

Between two roles, a level is handed over with no jump in the loudness or the tone, and its part of the note never skips a step of the scale. Strikes merge into a swell between 16 and 32 a second. A change of note glides, and gets most of the way in 12 ms. The pitch keeps up with the map, by 30 octaves a second at most. The sound fades across a leap of more than six, as it does from one key to another. A harmonic fades as it nears the top of hearing, and one that a glide pushes over it fades out at its old pitch. The sound never clicks or clips, and nothing of a walk is heard again after a rest.

**In tune** bends the pitch to match other instruments, and changes nothing else. It's off when the plain address or a coast's link is opened. The *tuned level* is the largest that's heard and repeats at least 80 times a second, at the present key's pace, or in a rest at the last key's. The switch shows the *keynote*, which is the note nearest to that rate, with A at 440 Hz, and a tie goes up. The whole sound is bent by the gap, and the melody steps from the keynote. Once the zoom has settled, the tuned level's steady notes are within 3 cents of equal-tempered ones. A moving zoom slides the pitch smoothly, since steps would add false tones, and the bend comes in over its last half semitone.

### The map and the levels

- **Land and sea keep their colors** through a zoom or a walk. A new drawing, or the start or end of a replay, is shaded as if the map had zoomed in from the whole island. After that, each frame is shaded whichever way agrees with most of the frame before.
- **A level's rate and count are shown whole and clear of their neighbors, or not at all.** Each level needs room for the widest figure that any could have. Those that are heard get first pick, from the largest down, so the followed level always shows both, or else the largest that's heard does. At 1280 pixels wide, every level that's heard does. A screen reader gets them all.
- **The levels' circles are clear of each other, and a number is whole or hidden.** They shrink where the levels are crowded, and one that the rail's end would cut is hidden. Every level that can be followed has one.

## Limits

Stet's pages are experimental, and this one has only been tried in Chromium.

**Playing**
- A drawing has two to seven bends, and can't be so wild that its coast would nearly fill the plane.
- The walk never ends, but the zoom does, after 1,000 halvings of the speed. That's over 300 levels down.
- Only the keys in the places of QWERTY's letters count as letters, so M on AZERTY doesn't walk. The keys on the screen always show QWERTY's letters.

**Takes and links**
- Enter finishes a recording only while Finish has the focus.
- While the page is busy painting, a key is heard late as it's played, though it's on time in the take. Escape, Replay, leaving the window, the first move of a dot's drag and the browser's canceling a drag all count from when the page hears of them.
- A replay's sound can trail the map by up to half a second. On a device that falls further behind, it skips ahead.
- A link that loads the page afresh drops an unfinished recording. A take's link does that whenever the address has a coast, as it has after any change to the drawing.
- With no coast in the address, any stray fragment is called a damaged take.
- "Copy a link to this coast" puts the coast in the address in place of a shared take, so a reload then loses that take.

**The sound**
- A followed level at the very top of the tone can be silent, as Headland's level 4 is at Buzz.
- Two levels can take their steps at once in a handover, which on the presets moves the note by up to five semitones.
- A beat has faint false tones, since its loudness isn't worked out at every sample. The worst that a search found are 61 dB under the sound. A glide has brief ones too, which grow with its leap.
- By choice, there's no limiter. The loudest drawing that a search found reaches about 0.8 of full scale.

**In tune**
- The other levels keep their ratios to the tuned one, so they can fall between notes.
- A small scroll can first move the pitch the wrong way, as the bend lets go and comes back.
- "Play it for me" never settles, so it's only bent as it sets off, though the keynote's name keeps changing.
- A drawing that repeats itself, such as three even bumps, can sound higher than its keynote.

**A coast that crosses itself**
- Which side is land is a guess, and a later visit may guess differently. After a deep zoom, a very tangled coast can even come back as a lake, until its drawing is changed.
- A tangled coast gains bends and strands as the map zooms, and the color beside them changes. One that's folded almost flat can be too crowded to trace, and then its shore jumps across the map and takes the color with it.

## More about the checks

The proofs about rates and tuning allow for rounding, and hold down to level 1,000, which no zoom reaches. They're about the rates that the page works out, as logarithms, so turning those into a pitch or a speed is only tested. The ranges of the zoom, the keys, the volume and the sample rate are checked at run time wherever they aren't proved.

These things are proved too. Any rule in this file that isn't called proved is only tested.

- **The coast.** Every copy is smaller than the whole, by a formula for length that's only tested. The traveler is always on a real segment of every level, and lighting a level never splits more than 700 segments at once. It's only tested that the segments are true copies and join up, and which drawings are accepted.
- **The roles.** With no zoom, level 1 is at 128 Hz. At the rates in the table a level has just that role, and it has none once it's an octave past either end. Between two roles its shares add up to the whole, and a hundredth of an octave moves one by a hundredth at most. It's named for a role that it plays at least as much as any other. The note, the loudness and the waves each read every level that has a share in them and isn't above the followed one, and no other. How much say each level gets is only tested.
- **The tone.** A level that has left the tone is set to fade to nothing, and one that's sounding never leaps by more than a twentieth of an octave, apart from the melody's note and In tune's bend. Its harmonics stop short of 16 kHz, and none of its 24 is left out unless it reaches that, or 45% of the sample rate. The waves are made in steps of 1.5 ms at most, and their loudness is read every 0.2 ms or sooner, or else at every sample. How strong a harmonic is, and that a faded level does fall silent, are only tested.
- **In tune.** The tuned level is the largest that reaches 80 Hz and that following hasn't silenced. It's only tested that a zoom does settle, and that the synthesizer plays the bend, to within a cent.
- **Replays.** Taking over hands back your earlier drawing just when it differs. Stopping or taking over ends a wait for the sound, and a replay can't start unless it's being waited for or is already playing. One that's started without sound gives the speakers nothing, and the synthesizer starts any that it's given at its first moment. It's only tested that the page waits for the sound, that the drawing goes to Undo, and that the followed level comes back.
- **The figures.** The spaces that are given to the levels' figures are within the allowed width, and at least 4 pixels apart. The first that's asked for is given if it fits, and so is any other that fits and is clear of those. That the figures are drawn there is only tested, at the usual text size and at widths from 360 up.

The tests hold the sound to these bounds:

- A steady buzz has nothing but its harmonics, and a zoom at the speed of "Play it for me" leaves the gaps between them empty. No single change starts a pile of oscillators.
- A beat's false tones are at least 75 dB under the sound for the presets, and 55 dB for generated drawings.
- A glide's first 30 ms are compared with a model whose pitch moves at every sample. Its false tones are at least 40 dB under the sound for Headland's first notes at Tune, 33 dB for every preset there, and 20 dB for generated drawings, which can leap two octaves.
- The echo is as loud at every sample rate from 3 to 96 kHz, and a file's echo is the speakers'.
- A take comes to exactly the same place as its walk at every tick, and reads back the same from its link. A link that's cut short or changed in one place is refused.

A page test has no audio thread and no late events. So the scripts in test/ play the built page and listen to it, and try it with late events, a second finger, a slow or dropped connection and a refused clipboard. One more takes five minutes, and is run by hand. It records two minutes at five frames a second, and compares the walk and its replay with the file:

    stet build && SITE=site/tmp/site slow/longest_take.mjs

## The code

`stet run --watch` rebuilds the page as you edit it. `stet release` writes the site to site/dist, which needs https for its sound. The code is all in site/src, and the first four parts have no vars or views.

| Part | Files |
|-|-|
| The shape | drawing, editing, sketch, presets, link, coast, measures, point |
| The music | stairs, roles, traveler, course, tuning, score, timbre, oscillator, synth, performer, reverb |
| Takes | takes, session, packing, mixdown, convolver, wav |
| What to show | survey, outline, shading, traces, labels, wording |
| State | journey, desk, speaker, address, recorder, sharing, saving |
| Input | input, focus, second_finger, keys |
| Views | app, map, painting, glow, guide, tuner, ruler, volume, deck, ladder, scope, panel, paper, thumbnail |

The walk moves on in *ticks* of 10 ms, and the zoom that's wanted is a whole number of thousandths of an octave. The map, the speakers and the file each work the walk out from its moves, so a change to how course.stet moves needs a new version in packing.stet. A take that uses In tune is version 2. Any other is version 1, which plays with the switch off.

Of Stet's own parts, the page uses the look and its switch, icons, tooltips, toasts, shortcuts, storage, worker, extra/gestures and extra/undo. It leaves these:

- extra/zoomable enlarges a finished picture, and this coast is rebuilt at each zoom.
- extra/gestures tells a tap from a drag by following the pointer's moves, which would have a button take a click that's let go outside it. So second_finger.stet measures its own taps.
- extra/data_table has fixed rows, and the levels slide along an axis.
- widgets/shortcuts only hears presses, so the keys for walking and zooming have their own handlers. So does Escape, which it can't hear while a tip shows.
