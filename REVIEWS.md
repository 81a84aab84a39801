# Reviews

Bugs 1 to 4 below have been fixed, and so has "Worst fit" pointing at empty sky. The other points stand.

## 2027-01-09, at cec51e8

Points are in grid steps from the planet's center, with y downward.

**What I tried.** I drove the built site in Chromium with a mouse, keys and emulated fingers, in windows from
320 to 1,920 pixels wide. That covered held keys, double taps on Reveal, the focus after a button is
disabled, reloads, Back and Forward, ten rounds in one tab, mangled addresses, and all 14 observations. In
1,050 random actions, the marked bar always had the largest number, and neither O nor a reload changed a bar,
the message or a description. In 1,200 random fields, no trace doubled back or had more than 199 points. No
planet of one or two magnets opens with everything fitting. I had no real phone or screen reader.

### Bugs

**1. On a narrow phone, the page jumps during a drag, and the magnet can land on the wrong point.**
- *Input:* On a touch screen 360 by 740, open `?magnets=1&planet=1`. Tap "Turn right" four times, and tap
  Storm. Scroll to the very bottom, where your planet and the bars are both in view. Drag the magnet straight
  down from (0, 0) to where (0, 2) was when the finger landed, in 8 or 24 equal moves, and let go.
- *Right answer:* The planet keeps still, the magnet ends at (0, 2), and the page says "All 4 observations
  fit". Dragging a magnet to a point is how the game is played, and this point is the answer.
- *What it did:* As the magnet reached (0, 2), the whole page jumped down 23 pixels, which is 0.8 of a grid
  step. At the next move the magnet went back to (0, 1) and the page jumped up again, and so on at every
  move. The magnet ended at (0, 1), with "Your planet fits 1 of 4 observations". With 10, 12 or 20 moves it
  flickered in the same way, and happened to end at (0, 2).
- It also flickers at widths of 320 and 344. This drag is steady at 375 and 390, and at 360 when the page is
  scrolled 40 pixels short of the bottom. The widths may differ with a phone's own font.

**2. After the reveal, the page says that the magnets are hidden.**
- *Input:* At 1280 by 900, open `?magnets=1&planet=1`. Press Down twice and R four times, and click Reveal.
  Once the cover has opened, click the magnet that's showing in the mystery planet, at (0, 2).
- *Right answer:* Nothing says that they're hidden, since the cover has gone and they're in plain view.
- *What it did:* Beside "You found the magnet!", a notice said "The magnets in there are hidden. Tap the sky
  around the planet to look for them." It covered "Try 2 magnets" for about five seconds.

### For the owner to decide

README.md allows the first three. I saw each of these.

- **"Worst fit" can point at empty sky.** On 1 magnet, planet 1, select Puff 1 and press O. The ring and the
  flag stay where Compass A is left out, just under Puff 1's pink aurora, so they seem to mean that aurora.
  A tap in the ring releases a new puff. SPEC.md wants the marker always, and the ticket wants the others'
  marks left out.
- **"Just one" can move a puff that the visitor can't see.** On 4 magnets, planet 77, press S, P six times
  and C four times. Select Compass D, press O, and tap (5, -5). Puff 1 is taken from where it lay, and its
  81° reading is replaced by 103°. Undo puts it back.
- **Where the page scrolls, one finger can lock out another.** On a touch screen 1024 by 600, slide a finger
  over the sky and keep it down. A second finger then can't drag a magnet. At 1280 by 900 it can.
- **With both a mouse and a touch screen, a button ends the other person's drag.** Hold a magnet with the
  mouse while a finger taps Storm, or the other way round. The magnet stays where it was, and stops following.
- **A hint isn't counted as work.** On 3 magnets, planet 9, press Hint and then "New planet". It leaves
  without asking.
- **The words after a loss can be out of date.** Copy the magnets after the reveal, and the page still says
  "Outlines in your planet show what's still missing", though there are none.

## 2027-01-09, a second look, at b198140

The code is the same as above, so those two bugs are still there.

**What I tried.** I drove the built site in Chromium, where the first review hadn't: one planet twice in a tab's
history, large fonts, high contrast, low and sideways windows up to 3,840 pixels wide, a pen, Caps Lock, keys
and double taps in each dialog, and a drag that leaves the canvas or meets a reload, a second mouse button or a
turn of the screen. Memory barely grew over 18,000 frames or 100 rounds, and with 14 observations no move after the
reveal held the page for more than 60 ms. No planet of three or four magnets opens with everything fitting,
which finishes the first review's check. I had no real phone or screen reader either.

### Bugs

**3. Back can show an old copy of a round, and the next move then wipes out the newer work.**
- *Input:* In one tab, open `?magnets=1&planet=1`, then `?magnets=2&planet=2`, then `?magnets=1&planet=1` again,
  as when a friend's link is followed twice. Press Down twice, R four times and P twice, and click Reveal. The
  page says "You found the magnet!", with five bars. Go Back twice, press R, and reload.
- *Right answer:* After Back and after the reload, planet 1 is won, with five bars and the magnet at (0, 2).
  README.md says that "after a reload or Back you carry on where you were", and that work isn't lost by accident.
- *What it did:* Back showed planet 1 untouched: covered, with three bars and the magnet at (0, 0). After R and
  the reload, the guess, both new puffs and the win were gone for good, with no warning. Undo before the reload
  didn't save them. Going Forward twice still showed the win, but a reload there lost it too.
- It also happens when the page in between isn't a planet. With Chromium's back/forward cache turned off, which
  isn't the default, the answer is right.

**4. With large text, the planets' headings and instructions are cut off.**
- *Input:* Set the browser's default font size to 24 pixels, which is Chromium's "Very large", and open
  `?magnets=4&planet=77` at 1366 by 657, or on a touch screen 390 by 844.
- *Right answer:* "Mystery planet 77", "Your planet" and the line under each can be read. They alone say which
  planet is which, and this is the setting for people who can't read small text.
- *What it did:* At 1366, "Mystery planet 77" couldn't be seen at all, the top of "Your planet" was cut off, and
  both instructions lost half of their last line behind the sky. At 390, both headings were gone, and the second
  instruction stopped at "Drag and turn magnets to match the". At 20 pixels ("Large"), "Your planet" loses 10
  of its 25 pixels on the phone. The game can still be played.

### For the owner to decide

README.md allows the first. I saw each of these.

- **With four magnets, a visitor can do as the help says, and lose.** On 4 magnets, planet 3, put magnets at
  (2, 1) and (-1, 2) facing up and right, (-2, -1) facing up and left, and (0, -2) facing right. The page says
  "All 3 observations fit", Reveal doesn't ask, and the verdict is 3 of 4. It does say "Test somewhere new to be
  sure". Of the first 300 planets of each level, the opening probes fit a guess with just one wrong magnet on
  30 with four magnets, on one with three, and on none with fewer. The storm fitted none of those guesses.
- **Part of the knob can belong to the next magnet.** On 3 magnets, planet 1, press R twice. The knob is drawn
  on top of the magnet at (1, 0). A drag from (0.93, 0), which is on the white knob, moves that magnet in place
  of turning the selected one. From the knob's middle it works.
- **The worst bar can be out of view.** On a touch screen 1280 by 720, or with a mouse at 1280 by 585, open 4
  magnets, planet 77, and press S, P six times and C four times. The list has to be scrolled to reach Compass D's
  bar, so no bar in view is marked. The marker on the planets and the message are right.
- **In high contrast, most bars are empty.** With forced colors, only the selected bar shows its length. All the
  numbers can still be read.
