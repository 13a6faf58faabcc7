# Reviews

## 2027-01-08, of beaeae0

I drove the built page in headless Chromium, with real keys, mouse and touch, and measured its sound. Nobody listened by ear, and I tried no real phone and no other browser.

These all held:
- The pitches and names of the ticket's cases 1, 2, 4 and 5, and 36 more against my own arithmetic: three to eight segments, every key, and zooms down to the deepest. The worst was 0.1 cents off.
- The switch by Tab, Space, Enter and a second finger. A shared take's caption and buttons at 360 by 640, 640 by 360 and 900 by 600.
- Back, Forward and a reload around links, two tabs that share a take, and a saved file's peak.
- 3,000 random clicks, keys, scrolls and drags. There was no panic, stuck key or lingering sound, and the address kept up with the drawing.
- Ten coasts, most of them folded or extreme, at the deepest zoom. No frame took a second.

### Bugs

**1. A take's link that's opened during a recording is thrown away without a word.**
- Input: open the plain address, press Record, and hold Space for a second. Without pressing Finish, go to a take's link in the same tab, as by pasting it in the address bar.
- Right answer: the link opens on the take's first moment, with the caption "A shared take", as README.md says and as it does when nothing is being recorded. The recording is kept as the visitor's own take.
- What it did: it kept the recording, but never opened the link. The page stayed on Headland, with "Hold Space", "Your take 0:01.1" and no message, so Replay offers the visitor's own walk. The address became `?coast=62_34_132_68_178_14_226_-30`, and Back and Forward don't bring the link back.

**2. Enter doesn't finish a recording once anything else has been clicked.** This one is small.
- Input: click Record, hold Space for half a second, click In tune, and press Enter.
- Right answer: the take is finished. README.md says that after Record is pressed, "Enter finishes", and gives Enter to the switch only "once it's been tabbed to".
- What it did: it turned the switch off again, and went on recording. It also goes on recording after a click on Buzz or on the map.

### For the owner to decide

- **While one finger holds a key, another's tap on Buzz, Zoom in or Finish does nothing.** The switch beside them does take it.
- **A small scroll sends a tuned note the wrong way for a moment.** On Fjords at Tune with the switch on, follow level 5, hold A and scroll in by 10 pixels. The G♯ rises by 35 cents, and is back within 3 after half a second. Zooming in should lower a pitch, and README.md says that it slides smoothly.
- **"Play it for me" isn't in tune,** as README.md says, but the switch goes on showing a run of note names as if it were.
- **A buzz's lowest note can be well out with the switch on.** On Fjords at Buzz, press Up twice and hold A. The switch shows A and level 2 is at 440 Hz, but level 1 is at 62.86 Hz, a B that's 31 cents sharp. That's what the ticket asks for, but it may still clash with a piano.

## 2027-01-08, of 0eb5358

A second review of the same code, where the first didn't look. I drove the built page in headless Chromium and measured its sound. Nobody listened by ear, and the slow processor, the bad connection and the keyboard layouts were all emulated. I didn't retry the two bugs above.

These all held:
- A take of two minutes' dragging. It's kept, is refused as a link, saves in 19 s, and its replay keeps step with its file to the end, but for bug 1.
- Ten saves that were cancelled, which left no worker or file. Full storage, three kinds of damaged storage, and a new take after each of those three.
- The page in a subfolder, and Back to a cached page after recording on a link's.
- Nine awkward sketches, Delete down to two bends and Undo, a pinch down to no gap, a held Enter, and a held key whose level slides away.
- Windows from 600 by 40 to 3840 by 2160, with no panic.

### Bugs

All five are small, and none loses a take or a drawing.

**1. On a slow processor, the replay of a take with a lot of dragging loses its first note.**
- Input: choose Ramparts and Buzz, and press Record. Tap A, G and K for 80 ms each, 0.9 s apart. Then hold A and drag the third dot in circles for 115 s, and press Escape. Set DevTools' CPU throttling to 4×, and press Replay.
- Right answer: all three taps, as the saved file has. README.md says that every replay has the same notes, within 50 ms.
- What it did: in two replays of three, the A was never heard, and the other lost 60 ms of it. With taps of 150 ms, it lost 90 to 160 ms of the opening. Unthrottled, it lost 20 to 50 ms. A take that's as long, with no dragging, lost 10 ms at most even when throttled.

**2. If the connection is down at the first key, there's no sound until a reload, and the page blames the browser.**
- Input: load the page, cut the connection, and hold Space. Restore it, wait 30 s, and press "Play it for me".
- Right answer: sound, or at least a message about the connection. Save sound says "Check the connection" in the same case, and works once it's back.
- What it did: it stayed silent, and went on saying "This browser won't let the page make sound". A reload cures it, but nothing suggests one.

**3. On the first coast at Buzz, following level 4 silences the page, which still calls it a tone.**
- Input: on a fresh page, choose Buzz, click level 4, and hold A.
- Right answer: either a sound, or a level that's marked too fast and can't be followed. It shows 16.0 kHz, and README.md says that a level has no role once it's an octave past 8 kHz.
- What it did: the level is lit as a tone, and the caption says "A buzz", but every sample is zero. Save sound refuses a take of it as silent.

**4. A whole link is called damaged, if a damaged one came before it.**
- Input: open a take's link with its last 20 characters cut off. Then paste the whole link in the same tab, as someone would who had asked for it again.
- Right answer: the take opens, and the warning goes.
- What it did: the take opened, but "That link's take is damaged or cut short, so it wasn't opened" stayed on the screen beside "A shared take". It doesn't time out.

**5. Some letters don't walk on other keyboard layouts.**
- Input: hold M on AZERTY, or S, W, V or Z on Dvorak. Those are where QWERTY has `;` `,` `.` and `/`.
- Right answer: a walk. README.md says to walk by holding "Space, a letter or the map".
- What it did: nothing.

### For the owner to decide

- **A double click on Finish can cost the take that it finished.** Press Record and "Play it for me", wait 5 s, double-click Finish, and press Escape to stop the sound. "Your take 0:05.2" becomes "Your take 0:00.3" for good, since the second click began a new recording. That's within README.md's rule, but only a reload gets out of a recording with a walk in it and keeps the old take.
- **On a slow connection, a shared take's first replay starts without its sound.** With the sound's script held up for 4 s, the first two seconds of a three-second take were silent, with no message. A delay of 1 s lost nothing.
- **The switch can name a note that isn't sounding.** Open three even bumps, `?coast=50_40_100_0_150_40_200_0_250_40`, choose Buzz, turn In tune on, and hold A. It shows C, but the pitch is a G at 392 Hz, with nothing at 131 Hz, because the shape repeats three times in each copy. With uneven bumps, the C was still 20 dB under the G. That's the ticket's rule, but it would give a pianist the wrong key.
- **"Copy a link to this coast" takes a shared take out of the address,** even if nothing was changed. After a reload the take is gone.
