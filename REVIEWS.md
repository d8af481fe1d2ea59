# Reviews

## 2027-01-09, at 990462e
I drove the library against the simulator, from callers that aren't committed. I tried drawn recalls
at many paces, lags and baud rates, and 13,000 runs of mixed recalls, moves, pushes, ease-outs and
stops. I calibrated and toured other cameras (14.4 counts to a degree, slack from 0 to 300, few
steps, slow replies), with `step` every 1 to 16 ms. I also tried starts within a margin, odd lenses and
areas, up to 200 areas with real planning times, lost messages, the remote control and README's first
example. Nothing panicked, and no run without a fault or the remote control showed a private area.

Unless they say otherwise, the cases use the sample camera, its true speeds, the default pace, seed 1
and a `step` every 4 ms. A view is (pan, tilt, zoom).

### Bugs, worst first
1. **A gentler pace makes a sluggish camera fail its close-ups.**
   - Input: a lag of 250 ms. From (-2000, -500, 3000), recall (1000, 500, 14000) with
     `Pace { ease_time: 10s }`, on seeds 1 to 100.
   - Right: over 99 of 100 arrive. README.md promises that up to 250 ms, and excepts no pace.
   - Seen: 24 end as `off_course`, on which the app cuts the stream. Seed 8 is stopped after 32.8 s of
     33.7 s, at zoom 13857. With crossing and zoom times of a minute instead, 29 fail, and at the
     default pace none do. Of 2,000 drawn recalls with the 10 s ease, 42 fail.
2. **So does a camera that's slow to complete its commands, at the default pace.**
   - Input: `Setup { lens_hold: 300ms }`, with the usual lag and line. From (0, 0, 0), recall
     (2000, 1000, 14000), on seeds 1 to 100.
   - Right: over 99 of 100 arrive, by the same promise. No message is lost, and every completion comes
     within the `Line`'s `reply_limit`.
   - Seen: 18 don't. Seed 2 is stopped as `off_course` after 5.2 s of 9.3 s. Of 2,000 drawn recalls, 148
     fail, and 239 do if `head_hold` and `lens_hold` are both 200 ms. Calibrating first doesn't help.
3. **A view that's framed by zooming out toward an area often can't be saved.**
   - Input: mark pan -2500 to -1500, tilt -500 to 500. From (0, 0, 10000), hold (0, 0, -100) for 15 s, let
     go, wait for `ready`, and save the view that the driver gives.
   - Right: it's saved. NOTES.md says that steering leaves room for a run-up, "so that the view can be
     saved".
   - Seen: the camera rests at (0, 0, 4949), and `save` fails with `no_run_up`. It does on 49 of seeds 1
     to 100, and on 55 with the area below (pan -5000 to 5000, tilt -3000 to -1000). With the area on
     the right, it never does.
4. **A move is `arrived` well off its view, if the remote control has just nudged the camera.**
   - Input: rest at (-2000, -500, 1000). The remote zooms to 1300, and before the next reading the app
     recalls (1000, 500, 1000).
   - Right: it gets there, or it's `off_course`, as NOTES.md says of a remote that has just moved the
     camera.
   - Seen: `arrived`, with the camera reporting (1000, 500, 1300), five times as far off as counts as on
     a view. If the remote turns it 150 counts right instead, `move_to` (-2000, 500, 1000) is `arrived` at
     pan -1850, which is 1.5° off.
5. **After `no_answer` during a move, a recall can keep still with the slack on the wrong side.**
   - Input: from (-2000, -500, 3000), recall (1000, 500, 4000), and after 1 s lose every reply. 3 s
     later, the remote turns the head right and up for 3 s at step 10, and then left and down for 1 s.
     Let replies through again, wait for `ready` and 5 s more, save the view that the driver gives, and
     recall it.
   - Right: a run-up, by rule 4. README.md promises one "after the remote control has turned the head".
   - Seen: it keeps still and is `arrived`, with the picture at (-908, -211). A later recall of that view
     from elsewhere frames (-924, -226).

### Known gaps, for the owner to decide
- **Nothing warns of a private area in the picture of a camera at rest.** If the remote control turns
  it onto one, a minute later the status is still `ready` and the outcome `arrived`. Marking an area
  that's in the picture during a move gives just `stopped`. Either way the camera then refuses to move.
- **A cut line leaves the motors running.** Steering toward an area, `no_answer` came 0.53 s after the
  cut, and the area was in the picture at 0.77 s. So the app has little time to cut the stream.
- **A change of course can go off course among fewer areas than the hundred that README.md names.**
  Counting real planning time, 2 of 100 did among 80 areas, 9 of 20 among 200, and none among 50. None
  showed an area.
- **With lost messages, `arrived` needn't mean on the view.** At 1% lost, 26 of 1,974 arrivals were
  outside 0.08° or 60 counts of zoom. At 5%, 217 of 1,475 were, and one hadn't taken up the slack.
- **A camera that's on the view still backs off on air** for 2.3 s on the first press after starting
  up (NOTES.md's open question), and on a press at another pace while a still recall is settling.
- **A camera that's jammed all through a run-up to the view that it's at** is reported as `arrived`.

Three other gaps did no harm here. A dead tilt motor showed no area in 5,000 moves, nor did 3,000
cramped calibrations with 5% of messages lost. A touch of zoom freed all 16 cameras that came to rest
while steering out of a margin.
