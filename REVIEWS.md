# Reviews

## 2027-01-09, at 9fbe214

One bug was found. The program wasn't changed.

### Bug: in a small window that's wider than it's tall, nothing in the room can be dragged

- **Input:** with nothing saved, open `/` on a touch screen at 360 by 340, or at 390 by 370. That's
  about what a phone gives a page in split screen. Try to drag Kite's patch, its knob or its shard.
- **Right answer:** the room is drawn in proportion, and a drag aims or spins the shard. README.md
  says that you aim by dragging, and that Kite's patch and knob start in view "on any screen from
  360 pixels wide".
- **What it did:** the panel takes nearly all of the window, and the room is squeezed sideways into
  a strip 64 or 94 pixels wide, where the knob is a sliver. Of 308 and 496 drags, from spots all
  over that strip, none moved the shard. If the window shrinks from 360 by 740 instead, a drag on
  the target or the bare wall turns it. At 412 by 380 the room is in proportion, but the frame is
  only 74 pixels wide.

### For the owner to decide

Each of these was seen, and is either described in README.md or not ruled out by it.

1. **A link that loses its last digit or two opens another picture, with no warning.** That happens
   when the picture uses shard 7. `/?picture=43200_x_x_x_x_x_x_-900.-2000.300` without its last 0
   opens a puzzle whose patch is spun to 30°. Other cuts are called damaged.
2. **A replaced Studio picture is soon gone for good.** Press "Change this picture", "Replace it",
   "Try it" and Back, and Undo is empty. The question doesn't say how briefly Undo will work.
3. **A picture that's made by the clock alone is replaced without a question.** In a new Studio, set
   12:20 and press "Try it", which gives a puzzle of two shards. Win a sent puzzle and press "Change
   this picture". It doesn't ask, though Undo brings that picture back.
4. **Back from "Try it" can open a level, and not the Studio.** Press "Try it", open Cat in a second
   tab, and go Back in the first, which shows Cat. The Studio's picture is kept.
5. **A spare shard isn't always beside the frame,** where the ticket asks for it. After "Change this
   picture" on `/?picture=43200_-1075.2434.112_x_x_x_x_x_x`, shard 2 is turned off the wall so that
   it won't block the picture. Of 91,731 generated pictures, 154 had such a spare, and in 26 a spare
   lit some of the frame.

### What was tried, and held

- **The proved optics and score.** A ray tracer, written for this review, was given 110 random links
  from 8:00 to 16:00. It agreed with the page's match on all 83 that opened, 12 of them with some
  light blocked, and it found a blocked patch in each of the 27 that were refused.
- **"Change this picture".** All of those 91,731 pictures, half of them within an hour of 8:00 or
  16:00, left the Studio giving the link that was sent. It also worked with storage full, and with
  Back to a Studio page that the browser had kept from before.
- **About 2,800 random steps in Chromium,** at a desktop's size and a phone's, over levels, Endless,
  the Studio and links. They mixed drags, keys in mid-drag, the wheel, the dials' and the clock's
  ends, Back, reloads and Undo. Nothing panicked, and each reload and Undo that was checked gave the
  right mirrors.
- Keys and the wheel behind a dialog, a drag let go off the canvas, and links with other text added.

The sound, other browsers and a real phone weren't tried, and only a sample of Endless was opened.
