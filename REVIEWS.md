# Reviews

## 2027-01-09, at 990462e
I drove the library against the simulator, from callers that aren't committed. I tried drawn recalls
at many paces, lags and baud rates, and 13,000 runs of mixed recalls, moves, pushes, ease-outs and
stops. I calibrated and toured other cameras (14.4 counts to a degree, slack from 0 to 300, few
steps, slow replies), with `step` every 1 to 16 ms. I also tried starts within a margin, odd lenses and
areas, up to 200 areas with real planning times, lost messages, the remote control and README's first
example. Nothing panicked, and no run without a fault or the remote control showed a private area.

Unless they say otherwise, the cases use the sample camera, its true speeds, the default pace, seed 1
and a `step` every 4 ms. A view is (pan, tilt, zoom).

### Bugs, worst first
1. **A gentler pace makes a sluggish camera fail its close-ups.**
   - Input: a lag of 250 ms. From (-2000, -500, 3000), recall (1000, 500, 14000) with
     `Pace { ease_time: 10s }`, on seeds 1 to 100.
   - Right: over 99 of 100 arrive. README.md promises that up to 250 ms, and excepts no pace.
   - Seen: 24 end as `off_course`, on which the app cuts the stream. Seed 8 is stopped after 32.8 s of
     33.7 s, at zoom 13857. With crossing and zoom times of a minute instead, 29 fail, and at the
     default pace none do. Of 2,000 drawn recalls with the 10 s ease, 42 fail.
2. **So does a camera that's slow to complete its commands, at the default pace.**
   - Input: `Setup { lens_hold: 300ms }`, with the usual lag and line. From (0, 0, 0), recall
     (2000, 1000, 14000), on seeds 1 to 100.
   - Right: over 99 of 100 arrive, by the same promise. No message is lost, and every completion comes
     within the `Line`'s `reply_limit`.
   - Seen: 18 don't. Seed 2 is stopped as `off_course` after 5.2 s of 9.3 s. Of 2,000 drawn recalls, 148
     fail, and 239 do if `head_hold` and `lens_hold` are both 200 ms. Calibrating first doesn't help.
3. **A view that's framed by zooming out toward an area often can't be saved.**
   - Input: mark pan -2500 to -1500, tilt -500 to 500. From (0, 0, 10000), hold (0, 0, -100) for 15 s, let
     go, wait for `ready`, and save the view that the driver gives.
   - Right: it's saved. NOTES.md says that steering leaves room for a run-up, "so that the view can be
     saved".
   - Seen: the camera rests at (0, 0, 4949), and `save` fails with `no_run_up`. It does on 49 of seeds 1
     to 100, and on 55 with the area below (pan -5000 to 5000, tilt -3000 to -1000). With the area on
     the right, it never does.
4. **A move is `arrived` well off its view, if the remote control has just nudged the camera.**
   - Input: rest at (-2000, -500, 1000). The remote zooms to 1300, and before the next reading the app
     recalls (1000, 500, 1000).
   - Right: it gets there, or it's `off_course`, as NOTES.md says of a remote that has just moved the
     camera.
   - Seen: `arrived`, with the camera reporting (1000, 500, 1300), five times as far off as counts as on
     a view. If the remote turns it 150 counts right instead, `move_to` (-2000, 500, 1000) is `arrived` at
     pan -1850, which is 1.5° off.
5. **After `no_answer` during a move, a recall can keep still with the slack on the wrong side.**
   - Input: from (-2000, -500, 3000), recall (1000, 500, 4000), and after 1 s lose every reply. 3 s
     later, the remote turns the head right and up for 3 s at step 10, and then left and down for 1 s.
     Let replies through again, wait for `ready` and 5 s more, save the view that the driver gives, and
     recall it.
   - Right: a run-up, by rule 4. README.md promises one "after the remote control has turned the head".
   - Seen: it keeps still and is `arrived`, with the picture at (-908, -211). A later recall of that view
     from elsewhere frames (-924, -226).

### Known gaps, for the owner to decide
- **Nothing warns of a private area in the picture of a camera at rest.** If the remote control turns
  it onto one, a minute later the status is still `ready` and the outcome `arrived`. Marking an area
  that's in the picture during a move gives just `stopped`. Either way the camera then refuses to move.
- **A cut line leaves the motors running.** Steering toward an area, `no_answer` came 0.53 s after the
  cut, and the area was in the picture at 0.77 s. So the app has little time to cut the stream.
- **A change of course can go off course among fewer areas than the hundred that README.md names.**
  Counting real planning time, 2 of 100 did among 80 areas, 9 of 20 among 200, and none among 50. None
  showed an area.
- **With lost messages, `arrived` needn't mean on the view.** At 1% lost, 26 of 1,974 arrivals were
  outside 0.08° or 60 counts of zoom. At 5%, 217 of 1,475 were, and one hadn't taken up the slack.
- **A camera that's on the view still backs off on air** for 2.3 s on the first press after starting
  up (NOTES.md's open question), and on a press at another pace while a still recall is settling.
- **A camera that's jammed all through a run-up to the view that it's at** is reported as `arrived`.

Three other gaps did no harm here. A dead tilt motor showed no area in 5,000 moves, nor did 3,000
cramped calibrations with 5% of messages lost. A touch of zoom freed all 16 cameras that came to rest
while steering out of a margin.

## 2027-01-09, at b4075c4
A second look at the same code, where the first didn't go, again from callers that aren't committed.
- **Routes:** about 68,000 recalls planned over the whole travel, also for cameras that hang from the
  ceiling, tilt over the top or use the whole range of angles. Whenever a route was found one way or
  through a third view, it was found the other way and directly, and none was `too_close`. I also stopped,
  eased out of or steered out of 10,000 such recalls, and timed grids of seats and halls with no route.
- **Steering:** 3,200 sessions of a minute or more, with taps, long holds and a shaky hand, at pushes 8
  to 400 ms apart. None went off course.
- **Calibrating** in cramped halls, on sluggish cameras and with big jumps between steps, and then touring.
- **Pressing again** on other cameras, at the end stops, and after a recall that took over.
- **The app and the line:** a clock that counts from 1970, replies in 50 ms batches, stalls of up to 200
  ms, flipped bits, a restart during a move, and buttons that are held down.

Nothing panicked. The cases have the same defaults as above.

### Bugs, worst first
1. **Pressing Stop again and again hides `no_answer`, so the app never cuts the stream.**
   - Input: mark pan 0 to 2000, tilt -2800 to 300. From (-5500, 0, 4000), `move_to` (-2500, 0, 4000).
     After 1.5 s, lose every request and reply, and from then on call `stop()` twice a second, as a
     volunteer would whose camera won't stop. Every 48 ms, as for a held button, does the same.
   - Right: `no_answer`. README.md promises it "while the camera doesn't answer". After a single
     `stop()` it comes at 0.88 s, two seconds before the area is in the picture.
   - Seen: the outcome is `stopped` at every step for a whole minute. The camera runs on, and films the
     area from 2.9 s. With a press every 700 ms `no_answer` does come, but the next press replaces it.
2. **With no fault, calibration can zoom out onto a private area, and leave it in the picture.**
   - Input: a lag of 250 ms, and a lens with three steps, of 500, 2000 and 8000 counts a second. The
     driver has no speeds yet. Mark pan 260 to 2000, tilt -1000 to 1000, and calibrate from (0, 0, 16000).
   - Right: the area stays out of the picture. NOTES.md says that calibration keeps off private areas.
     With the usual lag it does, and ends as `calibrated`.
   - Seen: on all of seeds 1 to 100, the area is still in the picture a minute later. Seed 1 rests at zoom
     13269, with the picture's edge at pan 284. The status is `ready` and the outcome `no_room`, on which
     the app doesn't cut the stream.
   - The sample lens does it too, with a lag of 500 ms, a `lens_hold` of 200 ms and a `reply_limit` of
     800 ms, from (0, 0, 14000) with the area's left at 305. It never did at 250 ms with the usual hold.
3. **A held stick starts the camera after Stop, if its pushes were being refused.**
   - Input: at (0, 0, 4000), start a calibration, and push (100, 0, 0) every 48 ms throughout. After 2 s,
     call `stop()`.
   - Right: the camera stays still. README.md says that a button can call `stop` with the stick held, and
     that "it's then ignored until it has been let go".
   - Seen: it's `steering` half a second after the stop, and has turned 39° after 5 s. The same happens
     with no calibration: steer, stop, let go, push again before `ready`, and stop again.
4. **On a sluggish camera, a recall that takes over near its goal ends off the view, so the next press
   backs off on air.**
   - Input: a lag of 250 ms. From (-2000, -500, 3000), recall (1000, 500, 4000). Ease out 200 ms before
     the plan ends, and recall it 200 ms later. Wait for `ready`, and recall it once more.
   - Right: the last press leaves the camera still. README.md promises that for over 99 of 100 second
     recalls at this lag. With no ease-out, all 100 stay still.
   - Seen: it moves on 68 of seeds 1 to 100. Seed 1 is `arrived` at zoom 4063, and then moves for 2.26 s.
     In drawn runs, 13% to 18% do so when the recall comes in the last 1.5 s of a move to that view, of a
     recall at another pace, or of one that's eased out. At the usual lag, 1 of 3,000 did.

### Known gaps, for the owner to decide
- **`refused` isn't among the outcomes on which the app cuts the stream.** In bug 1's move, put the
  camera in standby instead. The simulated one then refuses its stops and runs on, and films the area
  from 2.9 s. The outcome stays `refused` for a minute, and never becomes `no_answer`.
- **Stopping in a narrow gap can leave the buttons dead.** Mark pan 0 to 2000, tilt -2856 to 10000, and
  from (-3000, 0, 8000) recall (5000, 0, 8000). After a stop halfway, that recall is `no_route` on all of
  100 seeds, and after an ease-out on 20. Steering down freed them all, but an app may have no stick.
- **A tilt crosses the picture in 1.7 s,** where README.md says "at least three seconds". The pace goes
  by the picture's width, whichever way the camera turns.
- **A damaged position reply is believed.** With a bit flipped in 1 of 1,000 bytes from the camera, 294 of
  1,799 recalls ended as `off_course`, which cuts the stream. None showed an area.

The first review's bug 3 doesn't need the zoom. With a lag of 250 ms, mark pan -1500 to -500, tilt -1000
to 3000, and from (0, 0, 15000) hold (-100, 30, 0) for 15 s. On 8 of 100 seeds, `save` is `no_run_up`.

## Since these reviews
The first review's bugs 2 and 3 are fixed, and so are the second's bugs 1 to 3 and its gap about
`refused`. The other findings stand, and README.md or NOTES.md gives the limit where one broke a promise.
