# Reviews

## 2027-01-09, at cec51e8

Points are in grid steps from the planet's center, with y downward.

**What I tried.** I drove the built site in Chromium with a mouse, keys and emulated fingers, in windows from
320 to 1,920 pixels wide. That covered held keys, double taps on Reveal, the focus after a button is
disabled, reloads, Back and Forward, ten rounds in one tab, mangled addresses, and all 14 observations. In
1,050 random actions, the marked bar always had the largest number, and neither O nor a reload changed a bar,
the message or a description. In 1,200 random fields, no trace doubled back or had more than 199 points. No
planet of one or two magnets opens with everything fitting. I had no real phone or screen reader.

### Bugs

**1. On a narrow phone, the page jumps during a drag, and the magnet can land on the wrong point.**
- *Input:* On a touch screen 360 by 740, open `?magnets=1&planet=1`. Tap "Turn right" four times, and tap
  Storm. Scroll to the very bottom, where your planet and the bars are both in view. Drag the magnet straight
  down from (0, 0) to where (0, 2) was when the finger landed, in 8 or 24 equal moves, and let go.
- *Right answer:* The planet keeps still, the magnet ends at (0, 2), and the page says "All 4 observations
  fit". Dragging a magnet to a point is how the game is played, and this point is the answer.
- *What it did:* As the magnet reached (0, 2), the whole page jumped down 23 pixels, which is 0.8 of a grid
  step. At the next move the magnet went back to (0, 1) and the page jumped up again, and so on at every
  move. The magnet ended at (0, 1), with "Your planet fits 1 of 4 observations". With 10, 12 or 20 moves it
  flickered in the same way, and happened to end at (0, 2).
- It also flickers at widths of 320 and 344. This drag is steady at 375 and 390, and at 360 when the page is
  scrolled 40 pixels short of the bottom. The widths may differ with a phone's own font.

**2. After the reveal, the page says that the magnets are hidden.**
- *Input:* At 1280 by 900, open `?magnets=1&planet=1`. Press Down twice and R four times, and click Reveal.
  Once the cover has opened, click the magnet that's showing in the mystery planet, at (0, 2).
- *Right answer:* Nothing says that they're hidden, since the cover has gone and they're in plain view.
- *What it did:* Beside "You found the magnet!", a notice said "The magnets in there are hidden. Tap the sky
  around the planet to look for them." It covered "Try 2 magnets" for about five seconds.

### For the owner to decide

README.md allows the first three. I saw each of these.

- **"Worst fit" can point at empty sky.** On 1 magnet, planet 1, select Puff 1 and press O. The ring and the
  flag stay where Compass A is left out, just under Puff 1's pink aurora, so they seem to mean that aurora.
  A tap in the ring releases a new puff. SPEC.md wants the marker always, and the ticket wants the others'
  marks left out.
- **"Just one" can move a puff that the visitor can't see.** On 4 magnets, planet 77, press S, P six times
  and C four times. Select Compass D, press O, and tap (5, -5). Puff 1 is taken from where it lay, and its
  81° reading is replaced by 103°. Undo puts it back.
- **Where the page scrolls, one finger can lock out another.** On a touch screen 1024 by 600, slide a finger
  over the sky and keep it down. A second finger then can't drag a magnet. At 1280 by 900 it can.
- **With both a mouse and a touch screen, a button ends the other person's drag.** Hold a magnet with the
  mouse while a finger taps Storm, or the other way round. The magnet stays where it was, and stops following.
- **A hint isn't counted as work.** On 3 magnets, planet 9, press Hint and then "New planet". It leaves
  without asking.
- **The words after a loss can be out of date.** Copy the magnets after the reveal, and the page still says
  "Outlines in your planet show what's still missing", though there are none.
