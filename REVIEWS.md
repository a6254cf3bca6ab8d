# Reviews

## 2027-01-09, at 9fbe214

One bug was found. The program wasn't changed.

### Bug: in a small window that's wider than it's tall, nothing in the room can be dragged

- **Input:** with nothing saved, open `/` on a touch screen at 360 by 340, or at 390 by 370. That's
  about what a phone gives a page in split screen. Try to drag Kite's patch, its knob or its shard.
- **Right answer:** the room is drawn in proportion, and a drag aims or spins the shard. README.md
  says that you aim by dragging, and that Kite's patch and knob start in view "on any screen from
  360 pixels wide".
- **What it did:** the panel takes nearly all of the window, and the room is squeezed sideways into
  a strip 64 or 94 pixels wide, where the knob is a sliver. Of 308 and 496 drags, from spots all
  over that strip, none moved the shard. If the window shrinks from 360 by 740 instead, a drag on
  the target or the bare wall turns it. At 412 by 380 the room is in proportion, but the frame is
  only 74 pixels wide.

### For the owner to decide

Each of these was seen, and is either described in README.md or not ruled out by it.

1. **A link that loses its last digit or two opens another picture, with no warning.** That happens
   when the picture uses shard 7. `/?picture=43200_x_x_x_x_x_x_-900.-2000.300` without its last 0
   opens a puzzle whose patch is spun to 30°. Other cuts are called damaged.
2. **A replaced Studio picture is soon gone for good.** Press "Change this picture", "Replace it",
   "Try it" and Back, and Undo is empty. The question doesn't say how briefly Undo will work.
3. **A picture that's made by the clock alone is replaced without a question.** In a new Studio, set
   12:20 and press "Try it", which gives a puzzle of two shards. Win a sent puzzle and press "Change
   this picture". It doesn't ask, though Undo brings that picture back.
4. **Back from "Try it" can open a level, and not the Studio.** Press "Try it", open Cat in a second
   tab, and go Back in the first, which shows Cat. The Studio's picture is kept.
5. **A spare shard isn't always beside the frame,** where the ticket asks for it. After "Change this
   picture" on `/?picture=43200_-1075.2434.112_x_x_x_x_x_x`, shard 2 is turned off the wall so that
   it won't block the picture. Of 91,731 generated pictures, 154 had such a spare, and in 26 a spare
   lit some of the frame.

### What was tried, and held

- **The proved optics and score.** A ray tracer, written for this review, was given 110 random links
  from 8:00 to 16:00. It agreed with the page's match on all 83 that opened, 12 of them with some
  light blocked, and it found a blocked patch in each of the 27 that were refused.
- **"Change this picture".** All of those 91,731 pictures, half of them within an hour of 8:00 or
  16:00, left the Studio giving the link that was sent. It also worked with storage full, and with
  Back to a Studio page that the browser had kept from before.
- **About 2,800 random steps in Chromium,** at a desktop's size and a phone's, over levels, Endless,
  the Studio and links. They mixed drags, keys in mid-drag, the wheel, the dials' and the clock's
  ends, Back, reloads and Undo. Nothing panicked, and each reload and Undo that was checked gave the
  right mirrors.
- Keys and the wheel behind a dialog, a drag let go off the canvas, and links with other text added.

The sound, other browsers and a real phone weren't tried, and only a sample of Endless was opened.

## 2027-01-09, a second review, at 2fdff1c

One more bug was found. The program wasn't changed, so the bug above is still there too.

### Bug: on a touch screen, scrolling the panel turns a mirror, and that's saved

- **Input:** with nothing saved, open `/` on a touch screen at 390 by 800, where Undo and the clock
  have to be scrolled to. Put a finger down at 100, 704, which is on the Tilt dial's track and well
  clear of its handle, and swipe straight up by 80 pixels.
- **Right answer:** the panel scrolls, and no mirror moves. The player only scrolled, and the page
  itself takes the gesture for a scroll.
- **What it did:** the panel scrolled, and Tilt went from -9.8° to -51.8°, which threw Kite's patch
  off the wall. The same swipe on Lean took a shard out of a Studio picture, from 22.4° to 53.4°.
  Undo takes it back, but after a reload the mirror is still turned and Undo is empty. Two swipes
  took a won Easy 1 to 84%. With the panel scrolled to its end, 7 of 15 swipes from evenly spaced
  heights changed a mirror or the clock, and 6 of 14 at 360 by 740.
- This was seen in Chromium with emulated touch, where a bare slider jumps in the same way.

### For the owner to decide

Each of these was seen, and README.md doesn't rule it out.

1. **The clock can show a picture's hour while the page says that it's the wrong one.** Open
   `/?picture=48630_x_-810.40.40_x_-1190.-1530.200_x_-800.-2890.310_x`, and slide the clock away and
   back to 13:30. The notice says "The picture is due at 13:30". The link's hour has 30 seconds
   that aren't shown, and that the slider can't reach. "Go to 13:30" does reach them.
2. **Forward is lost if the first address had a tag on it,** as links from social sites do. Open
   `/?fbclid=1`, choose Easy in Levels, and go Back and then Forward. Kite stays, where from `/`
   Easy 1 returns.
3. **A hint's outline can stay on a finished picture.** Win Easy 1, and press "Start over", Hint and
   Undo. It's won again, with shard 1 still outlined in blue.
4. **With a mouse, a shard's number on the sill can't be pressed.** In Easy 1 at 1280 by 800, a
   click on the 3 under its stand selects nothing. On a phone, a tap there selects shard 3.
5. **Chimes that the browser held back are played late.** Open a puzzle that's one spin from won,
   and win it with the wheel before any click or key. It's silent, and those notes are still waiting
   to be played along with the next chime.

### What was tried, and held

- **All 2,997 endless puzzles, in Chromium.** Each was given the solution that the rules work out
  outside the browser, and showed 100%, every shard in place and the right hour. "Next puzzle" led
  through each grade and from 999 to 1, in 0.7 seconds at worst. With all of them saved as won,
  Levels counted 999 in each grade and opened at once.
- **Two million random moves,** outside the browser, on the sills of the levels, the Studio and
  Endless. They took in the dials' ends, parallel mirrors and hours from 8:00 to 16:00. Nothing
  panicked in working out the patches, their overlaps or the ring.
- **A press on a shard's glass,** at every pixel, at the start of each level and the Studio, at a
  desktop's size and a phone's. It took that shard, apart from two pixels in Hat trick on the phone.
- The notes that a win schedules, and that there are none with the sound off. Nobody listened.
- Keys with the focus on a dial or after a button is disabled, held keys, double presses on "Start
  over" and on a level, the small views after "Next puzzle", reduced motion and a very tall window.

Other browsers and a real phone weren't tried.
