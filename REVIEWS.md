# Reviews

## 2027-01-08, of beaeae0

I drove the built page in headless Chromium, with real keys, mouse and touch, and measured its sound. Nobody listened by ear, and I tried no real phone and no other browser.

These all held:
- The pitches and names of the ticket's cases 1, 2, 4 and 5, and 36 more against my own arithmetic: three to eight segments, every key, and zooms down to the deepest. The worst was 0.1 cents off.
- The switch by Tab, Space, Enter and a second finger. A shared take's caption and buttons at 360 by 640, 640 by 360 and 900 by 600.
- Back, Forward and a reload around links, two tabs that share a take, and a saved file's peak.
- 3,000 random clicks, keys, scrolls and drags. There was no panic, stuck key or lingering sound, and the address kept up with the drawing.
- Ten coasts, most of them folded or extreme, at the deepest zoom. No frame took a second.

### Bugs

**1. A take's link that's opened during a recording is thrown away without a word.**
- Input: open the plain address, press Record, and hold Space for a second. Without pressing Finish, go to a take's link in the same tab, as by pasting it in the address bar.
- Right answer: the link opens on the take's first moment, with the caption "A shared take", as README.md says and as it does when nothing is being recorded. The recording is kept as the visitor's own take.
- What it did: it kept the recording, but never opened the link. The page stayed on Headland, with "Hold Space", "Your take 0:01.1" and no message, so Replay offers the visitor's own walk. The address became `?coast=62_34_132_68_178_14_226_-30`, and Back and Forward don't bring the link back.

**2. Enter doesn't finish a recording once anything else has been clicked.** This one is small.
- Input: click Record, hold Space for half a second, click In tune, and press Enter.
- Right answer: the take is finished. README.md says that after Record is pressed, "Enter finishes", and gives Enter to the switch only "once it's been tabbed to".
- What it did: it turned the switch off again, and went on recording. It also goes on recording after a click on Buzz or on the map.

### For the owner to decide

- **While one finger holds a key, another's tap on Buzz, Zoom in or Finish does nothing.** The switch beside them does take it.
- **A small scroll sends a tuned note the wrong way for a moment.** On Fjords at Tune with the switch on, follow level 5, hold A and scroll in by 10 pixels. The G♯ rises by 35 cents, and is back within 3 after half a second. Zooming in should lower a pitch, and README.md says that it slides smoothly.
- **"Play it for me" isn't in tune,** as README.md says, but the switch goes on showing a run of note names as if it were.
- **A buzz's lowest note can be well out with the switch on.** On Fjords at Buzz, press Up twice and hold A. The switch shows A and level 2 is at 440 Hz, but level 1 is at 62.86 Hz, a B that's 31 cents sharp. That's what the ticket asks for, but it may still clash with a piano.
