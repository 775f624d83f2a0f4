# Reviews

Nothing in the two reviews of 2027-01-09 is still open. Both bugs are fixed, as are the lost beats
and the arm that swung the long way. The owner chose to leave the other things as they are.

## 2027-01-09, a second look after "Hold until frame N"

**Two bugs found.** Neither loses work.

### Bugs, worst first

1. **Save GIF all but stops while she's in another tab.**
   - Input: in the example, type 240 under Timed route's Frames, press Replace trail, press Save GIF,
     and at once switch to another browser tab.
   - Right answer: the GIF is saved in seconds, as it is when she watches, which takes 1.6. Looking
     at something else is the usual way to wait for an export, and nothing says that she has to stay.
   - What it did: after 12 minutes there was no file, and the button said "Drawing… 31%". It finished
     within a second of her coming back. A trail of 1,440 frames, which takes 9 seconds in front, was
     at 5% after 12 minutes. Even the opening trail's 36 frames took 34 seconds.
2. **Half of the Shoulders dot turns the head instead.**
   - Input: under Poses, edit Stand. With a mouse, press on the middle or the upper half of the blue
     dot at her shoulders, and drag 30 pixels to the right.
   - Right answer: she leans forward, as she does from the dot's lower half. The editor says "Drag the
     blue joints", this one is in plain sight, and it's the only one that bends her back.
   - What it did: her back stayed straight, and her head swung 80° to 90°, to face the floor. In all 14 of the
     example's poses, only 53% or 54% of that dot takes hold of the shoulders. A touch on its middle
     did bend her back.

### What was tried

All of it was on the released page, in Chromium, and nothing else went wrong.

- 90 random sketchbooks, against a new model of what the last review left out: the wheel's cards and
  their frame counts, "Out of reach", dead ends and rescues, the nearest lengths, and where editing a
  clip cuts the trail.
- About 23,000 random clicks, keys and entries across two tabs, at a laptop's and a phone's width,
  looking for a panic, or a strip or a player that disagreed with what was saved.
- Dragging joints by mouse and by touch, and off the sheet. Shortcuts behind an open editor. A hold
  that's typed and then left by pressing each of 12 buttons. Double clicks and taps on Delete.
- A hidden tab, Back after another tab's change, plain HTTP, blocked storage, an unreadable
  sketchbook, opening one file twice, Undo's 100 steps, the pace at each frame rate, and dark mode.

### For the owner to decide

1. **A typed hold isn't kept until she presses Enter or leaves the box.** Type 12 beside the first
   drawing. The strip doesn't change, and a reload drops the 12 without asking.
2. **Escape can stop working on "Throw away your changes?"** Move a joint, and press Escape again and
   again. The question opens, closes and opens, and then Escape no longer closes it. "Keep editing"
   still does, and the drawing is kept.
3. **In a dark high-contrast theme, the figures on the wheel and the strip are nearly invisible,** as
   their paper turns black and the pencil stays dark. This was seen with Chromium's emulation of
   forced colors. The player is fine.

## 2027-01-09, after "Hold until frame N"

**No bug found.**

### What was tried

All of it was on the released page, in Chromium.

- 210 random sketchbooks, against a model written for this review. It compared the strip, 405
  presses of "Hold until" and their messages, Hit and Missed, routes through the beats, the beat in
  the way and its offers, timed routes with and without holds, the map's count, and the best
  suggestion once saved. Nothing differed.
- Doing things twice, by double click, double tap and a held key. Undoing and redoing 69 mixed
  changes. Replacing the sketchbook and getting it back. A reload, a killed browser, full storage
  and two tabs.
- Odd holds and pose names. Files that are empty, cut short or doubled, or that break a rule, all of
  which were refused. GIFs of up to 1,035 frames, decoded and counted.
- 100 poses, 300 clips and routes of 1,440 frames, where no step took over 2.5 seconds. Widths from
  320 to 1,366.
- The gaps that README.md names. Two tabs that saved at the same moment lost one change, 10 times of
  10, which the owner has already accepted. A file edited to hold for 500 million frames hung or
  crashed the tab, and her earlier sketchbook was still there after a restart.

### For the owner to decide

1. **Retiming a clip loses beats without a word.** In the example, add Run on 18 and Hero landing on
   30, which are both Hit. Under Clips, change Say hi from 6 frames to 7. The page says only "Saved
   Say hi.", and both beats are now Missed, which shows only under Beats. "Hold until" warns of the
   same loss. Should this?
2. **An arm can swing almost a full circle between two poses that look the same.** Draw a new pose
   from Stand, and press the left arrow 28 times on Near elbow, so that the arm points up and back.
   Trace another from it, press the left arrow once more, and link the two. They're 5° apart, and
   the clip swings the arm 355° the other way, in the player. It looks deliberate, so that arms go
   up by the front, but README.md doesn't say so, and she can't choose the way round.
3. **"Hold until" treats a turn differently at the trail's end,** as README.md says. Clear, and add
   Turn. Stand on 1 offers "Hold until frame 4". Pressing it leaves her facing right where she faced
   left, and the message doesn't mention that. Add Duck (mirrored) instead of pressing, and the
   button goes, though Stand comes up again. The ticket doesn't mention facing.
4. **A hold over 999 can't be trimmed a little.** After the ticket's case 6, typing 1008 over 1009
   is refused. That follows the accepted limit, but one press now makes such a hold.
5. **Two things get covered.** On a phone, the scissors hide half of the last digit of a span such
   as 1010–1030. And the messages after "Hold until" can lie over the strip on a phone, and over
   Save GIF at 1366×900, until they go.
