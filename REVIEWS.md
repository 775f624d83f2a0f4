# Reviews

## 2027-01-09, after "Hold until frame N"

**No bug found.**

### What was tried

All of it was on the released page, in Chromium.

- 210 random sketchbooks, against a model written for this review. It compared the strip, 405
  presses of "Hold until" and their messages, Hit and Missed, routes through the beats, the beat in
  the way and its offers, timed routes with and without holds, the map's count, and the best
  suggestion once saved. Nothing differed.
- Doing things twice, by double click, double tap and a held key. Undoing and redoing 69 mixed
  changes. Replacing the sketchbook and getting it back. A reload, a killed browser, full storage
  and two tabs.
- Odd holds and pose names. Files that are empty, cut short or doubled, or that break a rule, all of
  which were refused. GIFs of up to 1,035 frames, decoded and counted.
- 100 poses, 300 clips and routes of 1,440 frames, where no step took over 2.5 seconds. Widths from
  320 to 1,366.
- The gaps that README.md names. Two tabs that saved at the same moment lost one change, 10 times of
  10, which the owner has already accepted. A file edited to hold for 500 million frames hung or
  crashed the tab, and her earlier sketchbook was still there after a restart.

### For the owner to decide

1. **Retiming a clip loses beats without a word.** In the example, add Run on 18 and Hero landing on
   30, which are both Hit. Under Clips, change Say hi from 6 frames to 7. The page says only "Saved
   Say hi.", and both beats are now Missed, which shows only under Beats. "Hold until" warns of the
   same loss. Should this?
2. **An arm can swing almost a full circle between two poses that look the same.** Draw a new pose
   from Stand, and press the left arrow 28 times on Near elbow, so that the arm points up and back.
   Trace another from it, press the left arrow once more, and link the two. They're 5° apart, and
   the clip swings the arm 355° the other way, in the player. It looks deliberate, so that arms go
   up by the front, but README.md doesn't say so, and she can't choose the way round.
3. **"Hold until" treats a turn differently at the trail's end,** as README.md says. Clear, and add
   Turn. Stand on 1 offers "Hold until frame 4". Pressing it leaves her facing right where she faced
   left, and the message doesn't mention that. Add Duck (mirrored) instead of pressing, and the
   button goes, though Stand comes up again. The ticket doesn't mention facing.
4. **A hold over 999 can't be trimmed a little.** After the ticket's case 6, typing 1008 over 1009
   is refused. That follows the accepted limit, but one press now makes such a hold.
5. **Two things get covered.** On a phone, the scissors hide half of the last digit of a span such
   as 1010–1030. And the messages after "Hold until" can lie over the strip on a phone, and over
   Save GIF at 1366×900, until they go.
