# gentlecam

This Stet package drives a pan, tilt and zoom camera that speaks VISCA, such as one that streams a
service. It turns coarse speed steps and late replies into gentle moves, whose axes finish together
and which go around areas that are marked private. It comes with a simulated camera, and **hasn't
been tried on a real one.**

## A first program
The driver does no input or output. Call `step` every few milliseconds with the time and the bytes
that came from the camera, and write what it returns to the line at once. Keep calling it between
moves, or it won't notice that the camera has been moved or unplugged.

Make a project beside this package's folder, which is called gentlecam here:

    stet new service tool empty
    cd service
    stet add ../gentlecam church/gentlecam

Put this in src/main.stet. It measures the camera, and then moves around a private area to a saved
view.

```stet
import church/gentlecam { Area, Driver, View }
import church/gentlecam/simulator { Camera, sample_model }

// With a real camera, read and write its serial port here.
fn wait(edit driver: Driver, edit camera: Camera) {
  while driver.status() != :ready {
    received = camera.advance(2ms)
    if driver.step(camera.now, received) is some(frame) { camera.write(frame.bytes()) }
  }

  if driver.outcome is some(outcome) {
    Console.print(if outcome.is_fault { "cut the stream: {outcome}" } else { "{outcome}" })
  }
}

fn main() {
  var camera = Camera.new(View { pan: -5500, tilt: 0, zoom: 0 })
  var driver = Driver.new(sample_model)
  driver.set_private_areas([Area { left: 0, right: 2000, bottom: -2800, top: 300 }])
  driver.save("font", View { pan: 5500, tilt: -1100, zoom: 4000 })
  wait(edit driver, edit camera)

  driver.calibrate()
  wait(edit driver, edit camera)

  driver.recall("font")
  wait(edit driver, edit camera)
}
```

`stet run` then prints:

```text
measured the camera's speeds
arrived
```

In this package's own folder, `stet run demo/main.stet` films a short service. It draws the path
from the hall to the lectern, the font and the choir, around a private pew:

```text
After 211 s: measured the camera's speeds
Lectern: arrived in 5.8s, for 668 bytes
Font: arrived in 14.72s, for 1498 bytes
Choir: arrived in 7.38s, for 817 bytes
Pew: that view shows a private area, or comes too close to one

                                                                .C
                                                               ..
                  .................................           ..
                 ..                               ..         ..
  H.             .                                 ..       ..
   .....        ..            ###########           ...    ..
       .....   ..             ###########             ..   .
           ....L              ###########              .. ..
                              ###########               .F.
                              ###########
                              ###########
```

## When to cut the stream
**Cut the stream if the outcome is `no_answer`, `refused` or `off_course`.** Those are the faults,
for which `outcome.is_fault` is true. While the camera doesn't answer or refuses its stops, the
status stays `settling`, and its motors may be running. Stop doesn't replace a fault until the
status is `ready`.

## Terms
- A **view** is a pan, a tilt and a zoom. Angles are in the camera's own counts, tilt 0 is level,
  and zoom runs from 0 to 16384.
- The **slack** is how far a motor can turn, after it reverses, before the camera's head follows it.
- A **run-up** ends a move by turning right and up. That takes up the slack, so a saved view is
  always framed alike.
- The **leeway** is how far the camera may stray from its plan, which is about 3% of the picture's
  width.
- An area's **margin** is the slack plus the leeway. A goal needs a wider **clearance**, which is
  the slack plus about 5% of the picture's width.
- The **lag** is how long the camera takes to act on a command. A camera is **sluggish** if it has a
  long lag or a slow line, or is slow to complete its commands.

## Using the driver

| Call or field | What it does |
|-|-|
| `Driver.new(model, speeds)` | Starts by stopping the camera and asking where it is. The speeds are optional. |
| `step(now, received)` | Runs the driver, and returns any bytes to write. |
| `calibrate()` | Measures the camera's speeds and delays, in three or four minutes. |
| `speeds` | Holds what was measured. Pass it to `new` next time. |
| `set_private_areas(areas)` | Replaces the areas to keep out of the picture. A change stops the camera. |
| `save(name, view)`, `forget(name)` | Keep the saved views, in memory. |
| `recall(name, pace)` | Moves to a saved view with a run-up, unless the camera is already there or on its way. It returns the plan. |
| `move_to(view, pace)` | Moves to any view, with no run-up. It returns the plan. |
| `steer(pan, tilt, zoom, pace)` | Passes on a joystick's push, from -100 to 100 for each axis. |
| `ease_out()` | Comes gently to rest, and ends as `eased_to_rest`. It stops a calibration at once. |
| `stop()` | Stops at once, and ends as `stopped` unless there's a fault. |
| `view(now)`, `planned_view(now)` | Say where the camera is, and where its plan means it to be. |
| `status()`, `outcome` | Say what the driver is doing, and how the latest job ended. |

A recall, a move or a push takes over smoothly from any motion, which then reports no outcome. It's
refused during calibration, and until the camera is at rest after starting up, a stop or a fault. A
refusal is a `Problem` or an `Obstacle`, and doesn't affect the camera.

The optional `Pace` sets how gentle a move is. By default a spot takes at least three seconds to
cross the picture's width, at any zoom. The driver slows that by itself for a sluggish camera.

**For your own camera,** fill in a `Model` from its data sheet. Its `Lens` gives the picture's size
at 17 zooms, and `Lens.even` estimates those. Privacy depends on these figures and on the slack, so
err on the large side. Turn off digital zoom, and any setting that slows the head by its zoom. Mark
each area just where it is, since the driver allows for a tilted picture covering more pan, and for
pan going round.

**With a joystick,** read the stick about every 50 ms and always pass it on, even if it's centered
or is being refused. A push is a percentage of the pace's top speed, and lapses after half a second.
The camera eases to rest before a private area or the end of its travel. If a button stops or moves
the camera while the stick is held, the stick is ignored until it has been let go.

```stet
import church/gentlecam { Driver, Percent }

// A stick seldom rests at exactly 0, and only a push of all zeros counts as letting go.
fn percent(axis: F64) -> Percent {
  if axis.abs() < 0.05 { 0 } else { (axis * 100.0).to_int_clamped(-100, 100) }
}

// Each of the stick's axes runs from -1 to 1. Positive is right, up and in.
fn pass_on(edit driver: Driver, right: F64, up: F64, twist: F64) {
  driver.steer(percent(right), percent(up), percent(twist)) catch e { Console.print("{e}") }
}
```

## Limits
**Faults**
- The motors keep running if the line is cut or the program stops calling `step`, and can show
  anything, even before `no_answer` comes. If the sample camera's line is cut, that comes within a
  second of the first press of Stop.
- A lost message can delay a stop, and a failed motor is only noticed at the next reading. Either
  can show a private area.
- Replies have no numbers, so matching them relies on the time limits in the model's `Line`. They
  have no checksum either, so a damaged position is believed, and often ends a move as `off_course`.
- Except after a calibration, nothing warns of an area in the picture of a camera at rest, as when
  the remote control turns it there. It then refuses to move, so cut the stream, lift that area,
  move away and mark it again.

**Calibrating**
- A calibration keeps areas out of the picture with a lag of up to 500 ms, if each step is at most
  four times as fast as the one before, and an axis's first moving step takes at least 16 s from end
  to end. It leaves out the steps that there's no room to try, or ends as `no_room`.
- Beyond that, or if messages are lost, it can film an area. In cramped halls, 2 in 10,000 did with
  5% of messages lost, and 1 in 20 did with 2% lost and a lag of 250 ms.
- If it's stopped with an area in the picture, the outcome only changes from `stopped` to
  `off_course` once the camera has said where it is. Pressing Stop at every `step` holds that up.

**Arriving**
- At the default pace, over 99 of 100 faultless recalls arrive with a lag of up to 250 ms, or at
  1200 baud. So do runs of mixed recalls, moves, ease-outs and pushes.
- As many recalls arrive, with the usual lag and line, if the lens takes up to 300 ms to complete a
  command and the head up to 200 ms. That needs the `speeds` from a calibration.
- Beyond that, moves may be stopped as `off_course` or finish apart, mostly at a tight zoom. A few
  are with both that lag and that line, and many at 500 ms or 600 baud. Tight moves may also be
  stopped on a camera with no slow steps.
- A gentler pace makes a sluggish camera worse. With a lag of 250 ms and an ease time of 10 s, 1
  recall in 50 is stopped, and 1 in 4 of some close-ups.
- A move can be `arrived` and yet be off by the leeway, which is 2° at the sample lens's widest, if
  the remote control has just nudged the camera or messages are lost. A jam that lasts all through a
  small move, such as a run-up, can go unnoticed.
- A plan from rest begins at the camera's last report. That can be two seconds old, or older if
  `step` hasn't been called.
- The pace goes by the picture's width, so a tilt crosses the sample picture's height in 1.7 s.

**Finishing together**
- A plan's axes end within 0.2 s of each other, the sample camera's within 0.5 s, and a sluggish
  camera's usually within 0.7 s.
- They can end over a second apart if messages are lost, now and then with a degree of slack, and
  often if the slowest steps are too fast for a small nudge. A sluggish camera's do in under 1 move
  of 1,000.
- If a recall takes over when the zoom is all but done, the lens ends early about 1 time in 200.

**Recalling a view that the camera is on**
- After a recall from rest, over 99 of 100 second recalls leave the camera still, also with a lag of
  250 ms or at 1200 baud. If the first took over in the last 1.5 s of a motion to that view, up to 1
  in 5 make a run-up with that lag, and most do at the worst moment.
- The driver misses a turn by the remote control while a move's `no_answer` lasts. A recall can then
  keep still, with the picture off by the slack.

**Beside private areas**
- The driver's shape for a picture is the upright rectangle that holds all of the real one. So it
  can refuse a wide, tilted view beside an area that the real picture misses.
- A stop or an ease-out in a narrow gap can leave the camera with no route, until it's steered out.
- Tilting straight out of an area's margin can come to rest just outside it, about 1 time in 7 at
  the widest zoom and seldom when zoomed in. So can tilting from a view that can only just be saved.
  A touch of zoom frees the camera.
- The view where steering rests can be saved, except at the left and lower ends of the travel, which
  leave no room for a run-up. That holds if it set out from a view that could be saved, or took over
  from a move that hadn't used up that room.

**Speed**
- A move takes about 105 of the line's 960 bytes a second. In bench/main.stet, a step takes about
  0.1 µs, and a push takes 0.03 ms among 5 areas and 0.25 ms among 200.
- A typical plan takes 0.13 ms among 5 areas, 80 ms among 50 and 1.2 s among 200. The motors run on
  unwatched while a change of course is planned, which can take them off course or show an area.
  Among more than about 50 areas, ease out and wait for `ready` before a move.

## What's proved
The proofs cover the calls that return. None says that a route is ever found, or that a camera
obeys. "The camera's report" is the position that the driver has on record.

**Privacy.** These are about the driver's shape for a picture, which is proved to hold the `Lens`'s
upright rectangle.
- At no instant does a plan show a private area, or enter the margin of one that it began clear of.
  Each plan is checked as it's made, and the proof is that this check covers every instant.
- Every move, ease-out and push follows such a plan, made for the areas that are marked now.
  Changing the areas stops any motion or calibration.
- Each time the driver chooses speed steps, the picture that it predicts shows no area whose margin
  the plan began outside, wherever the head is within its slack.
- A move's goal clears every area by the slack and 5% of the picture's width.
- A calibration only drives the motors from rest, into room that clears the areas by as much. Each
  run is timed to use at most half of that room, at the fastest speed that it has measured for that
  axis.
- After a calibration, `step` only makes the driver `ready` with a fault, or with a report that
  shows no area.

**Moves**
- A move's plan ends at the view that was asked for. From rest, it begins at the camera's report.
- The planned view doesn't jump when a recall, a move, an ease-out or a push takes over.
- A recall, a move or a `save` that's refused changes nothing. A refused push only notes that the
  stick is held.
- Repeating a recall that's under way is accepted, changes nothing, and returns the same plan.
- Every recall either has a run-up in its plan, or keeps still. It only keeps still if the camera's
  report is on the view, and the driver believes that it came from the left and below.
- A recall that keeps still has a plan of a second at most, starts no motor, and is only `arrived`
  if the report is still on the view. At 100 counts to a degree, that means within 8 counts of pan
  and tilt, and 60 of zoom.

**Stopping**
- `stop()` ends the job and drops the waiting commands. Until `step` has returned a stop for the
  head and one for the lens, it returns nothing but stops, and cancels to free one of the camera's
  two command slots. It returns a stop as soon as the line and a slot are free and the last command
  is acknowledged.
- While there's no job, `step` returns nothing that could start a motor.
- Once the outcome is a fault, no request changes it until the status is `ready`, and `step` can
  only change it to another fault.
- A recall, a move, an ease-out, a stop or a change of areas overrules a stick that's held, even if
  its pushes were being refused. Its pushes then have no effect on the camera, and leave it
  overruled. A centered stick that wasn't steering has no effect either.

**Speeds and the line**
- On calibrating again, an axis keeps the earlier speeds of its untried steps if every tried one is
  within a tenth of what it was. It drops them if one is further off, allowing for rounding.
- The two steps that are picked for mixing are the nearest on either side of the wanted speed.
- A slot only gets the command that awaited its acknowledgment, and only when the camera names that
  slot. That command is only reported as completed by a completion for that slot.
- No bytes can crash the reply decoder.
- Reading replies, following a plan and choosing the bytes to send never allocate. Making a plan
  does, and so can a calibration.

## What's checked at run time
- A plan that fails the privacy check is refused as `too_close`, which no test of the real planner
  has seen. A push whose plan fails it is cut short, and the camera eases to rest.
- A recall that moves the camera is refused if its plan has no run-up, and is only `arrived` if the
  driver's tracking says that the motors made it.
- A motion is stopped if the camera strays by more than the leeway, or is still under way three
  seconds after its plan has ended. It's only `arrived` if the camera's report is within the leeway
  of its goal.

## What's only tested
Everything else is only tested, mostly against the simulator. That includes:
- **The real picture:** that the driver's shape holds it, that its size is read off the `Lens`
  correctly, and that it keeps to the plan and off private areas.
- **What the driver believes:** its predictions, the speeds that it measures and then uses, the side
  that the camera came from, and that a report is the newest one and was made at rest.
- **Moves:** finding routes, easing, slowing with the zoom, mixing steps, finishing together, how
  close the camera gets, and that the speed carries on when one motion takes over from another.
- **Keeping still:** that a camera which could be left still is, that it's asked for a new report,
  and what counts as on a view at other counts to a degree.
- **Steering:** its speed, its clearance, when a push lapses, that its view can be saved, that a
  fault overrules a held stick, and that only letting go frees it.
- **Calibrating:** that a run ends on time, that a faster step has room to be tried, and that an
  area in the picture is reported promptly.
- **Faults:** that both stops get their turn and are sent again if they're lost, that the camera
  then comes to rest, that a fault is found however Stop is pressed, what a reply's bytes mean, and
  that lost, damaged or false replies don't crash the driver or keep it from recovering.

To check all of this, run `stet prove` and `stet test`. NOTES.md has the finer rules.
