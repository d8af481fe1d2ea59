# Notes

## Rules that must always hold
1. No planned view's real picture shows any part of a private area, at any pan, tilt or zoom. Nor
   does a plan enter an area's margin, even in the distance that a change of course, an ease-out or
   steering takes to slow down.
2. A stop request goes ahead of every waiting command, and of every inquiry, however often it's
   repeated.
3. Each completion is matched to the command that occupied its slot.
4. A saved view is always approached from the left and below, however much the move is slowed, and
   whatever it takes over from.
5. A move starts and ends gently, its axes finish together however much it's slowed and whatever it
   takes over from, and it turns more slowly when zoomed in. When a recall takes over, though, a
   lens that's too near its goal for a last nudge may end early.
6. The planned picture never jerks. A plan begins where the camera is, or at the view and speed of
   the plan that it replaces, and its speed changes no more sharply than in a move from rest at that
   pace. Only a stop, a fault or changed areas may cut it short.
7. A move's plan ends at the view that was asked for.
8. Nothing that arrives on the line crashes the driver.
9. Nothing starts a motor unless a move, an ease-out, steering or a calibration is under way.
10. A stick that's held through a stop, or as something else ends its steering, never moves the
    camera until it has been let go.
11. Repeating a recall that's under way never changes the motion.
12. A recall that leaves the camera still is only reported as arrived if the camera is on that view.
13. Pressing Stop never hides a fault from the app.
14. A calibration that leaves a private area in the picture always ends as a fault. That includes an
    area that was there from the start, or that's marked there before the camera is ready again.
15. Calibrating again never loses a step from an axis whose speeds haven't changed.

## Other rules
These are the ones that neither SPEC.md nor README.md gives. README.md explains the terms.

**The camera and the line**
- The driver speaks to one camera, at address 1.
- Only pan and tilt have slack, so the zoom has no run-up. A step is taken to be equally fast in
  both directions.
- A camera is sluggish by as much as its lag and 24 bytes on its line exceed 60 ms, its head's
  completions come over 80 ms after a command, or its lens's over 125 ms, whichever is most. A
  `Pace`'s crossing, zoom and ease times are raised to at least 35, 70 and 8 times that, up to a
  minute. Speeds that give no completion times count as prompt.
- After a lost message, the driver clears the camera's slots and sends its latest commands again. It
  stops the move after a refusal, three unanswered clears in a row, or seven clears that lead to no
  position or no confirmed stop.
- A stop is sent even if the camera can't be heard, and is repeated until it's confirmed. A clear
  could wipe it out, so the next one waits for the `Line`'s `reply_limit`.
- If no command completes within two `reply_limit`s and two round trips of a stop, which is 850 ms
  on the usual line, the outcome is `no_answer`, or `refused` if the camera refused one meanwhile.

**Private areas**
- A margin is room for the head to be off in tilt too, which widens the picture. With the sample
  lens at its widest, that adds about 0.7° beside a level goal.
- A picture that includes straight up or down, or is tilted past it, is taken to cover every pan.
- The part of an area that's marked past straight up or down also lies on the far side, as far as
  the camera could have looked over the top. Tilt doesn't go all the way round.
- A camera that's already within an area's margin may leave it, as long as it doesn't show that area
  or enter another's margin. The same goes for one that's outside its travel. It only tries a few
  short, straight ways out, and if they're blocked there's no route.
- Saved views are kept when the areas change, and are checked again when they're recalled.

**Moves**
- A route is straight if it can be. Otherwise it goes around, and may zoom in to pass through a gap.
- An axis that moves at all keeps a little motion for a route's last leg. Beside an area, it may go
  a little past its goal and come back to do so.
- Privacy comes before finishing together. If areas leave an axis no room to keep back any motion,
  the move is still made, and that axis finishes early. So does one whose last stretch is cut to
  less than the slack by rounding a bend.
- A sluggish camera's lens doesn't move at all for a few dozen counts, if its briefest nudge would
  end further from the goal.
- A move only counts as arrived by a position that the camera reported after it began. So if a
  remote control has just moved the camera by more than the leeway, the move ends as off course, and
  can be asked for again.

**Recalls**
- A recall that comes from the right or above goes a little past the view, and eases back. A view
  with no room for that can't be saved.
- A recall leaves a ready camera still, at any pace and under any name, if it's on the view and came
  there from the left and below. It's on the view if it reports a pan and a tilt within 0.08° of it,
  and a zoom within 60 counts. It came that way if its reports show pan and tilt each gaining the
  slack, since the driver started and since they were last driven the other way, seen to be turned
  by the remote control, or off course. Otherwise it makes its run-up once.
- The plan of a recall that keeps still closes the last few counts, though no motor follows it. The
  status is `settling` until the camera has reported again, which takes up to a second, or two with
  a lag of 250 ms or at 1200 baud. The outcome is off course if it's no longer on the view.
- A recall is a repeat if the one that's under way or settling has the same pan, tilt and zoom and
  was given the same `Pace`, under any name. It returns that plan from its beginning, and there's
  one outcome. A recall that has been eased out is no longer under way.

**Taking over and easing out**
- A request takes over as of the latest `step`, also while the camera settles after a motion. One at
  a slower pace first slows at the old one, until the new one can take it from there.
- A change of course takes no longer than easing out and then moving from rest, and is accepted
  whenever that would be. If its goal lies further the same way, it doesn't slow down first.
- If the old path only just clears a corner, the plan that takes over begins up to 20 ms before the
  request, at the old plan's latest view, and may not slow until that corner is past.
- An ease-out keeps to the motion's path, and takes about the ease time of its pace at most. It does
  nothing once a move has run its course, which then ends as `arrived`.

**Steering**
- The status is `steering` while the stick is in charge, and `moving` as the camera eases to rest
  after.
- Steering keeps a goal's clearance from an area, room for a run-up, and about 3% of the picture's
  width for the camera to rest off its plan. It may slide along an area, but never goes round one by
  itself. From within that distance it goes no nearer, and once it's out of a margin it never dips
  back in. Tilting away from level widens the picture, so an area at its side can block that too.
- Pushes are scaled down to the pace even if one of their axes is held back by an area or its
  travel.
- The stick counts as let go once a push is all zeros, or none has come for half a second. A wait
  between two calls of `step` counts as 100 ms of that at most.
- A stick that's held as a fault ends a job is ignored until it's let go, as after a stop.
  Otherwise, one that's being refused steers as soon as the camera is ready, as when a calibration
  ends by itself.

**Calibrating**
- Calibration leaves the camera wherever it ends. If it's stopped or fails, the earlier speeds stay.
- During a calibration, `view` gives none unless the camera is at rest, even if there are earlier
  speeds.
- An area that a calibration leaves in the picture makes it end as `off_course`. That goes by the
  driver's shape, plus the slack.
- When a step that there's no room to try keeps its earlier speed, the allowance for rounding is 4
  counts a second. A first step that no longer moves counts as changed, even if a jam was the cause.
  The outcome is `no_room` if an axis has no room for even one step.
- Calibration tries a step until three trials in a row agree within about a tenth. It ends as off
  course after twelve trials of one step, or if any step but an axis's first doesn't move at all.
