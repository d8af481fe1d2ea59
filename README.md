# gentlecam

A Stet package that drives a VISCA pan, tilt and zoom camera. It turns coarse speed steps and late
replies into eased moves whose axes finish together, that slow down as the lens zooms in, and that go
around private areas. A move can change course or ease out, and a joystick can steer the camera. It
comes with a simulated camera, and hasn't been tried on a real one.

    stet add PATH/TO/THIS/FOLDER church/gentlecam

The driver does no input or output. Call `step` every few milliseconds with the time and the bytes
that came from the camera, and write what it returns to the line at once. Keep calling it between
moves too, or the driver won't notice that the camera has been moved or unplugged.

```stet
import church/gentlecam { Area, Driver, View }
import church/gentlecam/simulator { Camera, sample_model }

// With a real camera, read and write its serial port here.
fn wait(edit driver: Driver, edit camera: Camera) {
  while driver.status() != :ready {
    received = camera.advance(2ms)
    if driver.step(camera.now, received) is some(frame) { camera.write(frame.bytes()) }
  }

  if driver.outcome is some(outcome) { Console.print("{outcome}") }
}

fn main() {
  var camera = Camera.new(View { pan: -5500, tilt: 0, zoom: 0 })
  var driver = Driver.new(sample_model)
  driver.set_private_areas([Area { left: 0, right: 2000, bottom: -2800, top: 300 }])
  driver.save("font", View { pan: 5500, tilt: -1100, zoom: 4000 })
  wait(edit driver, edit camera)

  driver.calibrate()
  wait(edit driver, edit camera)

  driver.recall("font")
  wait(edit driver, edit camera)
}
```

demo/main.stet films a short service, and draws the path from the lectern to the font and the choir:

```text
                                                                .C
                                                               ..
                  .................................           ..
                 ..                               ..         ..
  H.             .                                 ..       ..
   .....        ..            ###########           ...    ..
       .....   ..             ###########             ..   .
           ....L              ###########              .. ..
                              ###########               .F.
```

## The driver

| Call or field | What it does |
|-|-|
| `Driver.new(model, speeds)` | Starts by stopping the camera and asking where it is. The speeds are optional. |
| `step(now, received)` | Runs the driver, and returns any bytes to write. |
| `calibrate()` | Measures each step's speed, the camera's lag and how long it takes to complete a command, in three or four minutes. A step that there's no room to try keeps its earlier speed, if its axis hasn't changed. |
| `speeds` | What was measured. Pass it to `new` next time. |
| `set_private_areas(areas)` | Replaces the areas to keep out of the picture. |
| `save(name, view)`, `forget(name)` | Keep the saved views, in memory. |
| `recall(name, pace)` | Moves to a saved view, from the left and below, unless it's already there or on its way. It returns the plan. |
| `move_to(view, pace)` | Moves to any view, from any side. It returns the plan. |
| `steer(pan, tilt, zoom, pace)` | Passes on a joystick's push, from -100 to 100 for each axis. |
| `ease_out()` | Comes gently to rest along its path, and ends as `eased_to_rest`. It stops a calibration at once. |
| `stop()` | Stops at once, and ends as `stopped` unless there's a fault. |
| `view(now)` | Says where the camera is, by prediction if it's moving. |
| `planned_view(now)` | Says where the motion that's under way means it to be. |
| `status()`, `outcome` | Say what it's doing, and how the latest job ended. |

A recall, a move or a push takes over smoothly from any move, ease-out or steering, as of the latest
`step`. The motion that it replaces reports no outcome. It's refused during calibration, and until the
camera is at rest after starting up, a stop or a fault. One at a slower pace first slows at the old one.

**Cut the stream if the outcome is `no_answer`, `refused` or `off_course`.** Those are the faults, for
which `outcome.is_fault` is true. While the camera doesn't answer or refuses its stops, the status
stays `settling`, and its motors may be running. Stop doesn't replace a fault until the status is
`ready`. With the sample camera's line cut, `no_answer` comes within a second of the first press,
however many follow.

A request that can't be met fails with a `Problem` or an `Obstacle`, and doesn't affect the camera. The
optional `Pace` sets how gentle a move is. By default a spot takes at least three seconds to cross the
picture's width. A tilt is as fast, so it crosses the sample picture's height in 1.7 s. The driver slows
that pace by itself for a sluggish camera: to 7.5 s with a lag of 250 ms or a lens that takes 300 ms to
complete a command, and to 6 s at 1200 baud.

Angles are in the camera's own counts, tilt 0 is level, and zoom runs from 0 to 16384. For your own
camera, fill in a `Model` from its data sheet: its counts per degree, its travel, its slack, its
numbers of steps, and its `Lens`, which is the angles from the middle of the picture to the middles of
its edges at 17 zooms. `Lens.even` estimates those. Privacy depends on the lens's figures, so err on
the wide side.

Mark an area just where it is. The driver allows for a tilted picture covering more pan, and for pan
going round. It takes a picture to be the upright rectangle of pans and tilts that holds all of the
real one, so it can refuse a wide, tilted view beside an area that the picture's narrower end misses.

## Calibrating beside private areas
An untried step's speed can't be known, so there's a limit. A calibration keeps the areas out of the
picture with any lag up to 500 ms, **if each step is at most four times as fast as the one before, and
an axis's first moving step takes at least 16 s from end to end.** It leaves out the steps that there's
no room to try at such a speed, or ends as `no_room`.

Beyond that limit, or if messages are lost, it can film an area. A calibration that leaves one in the
picture ends as `off_course`, also if the area was there from the start. If it was stopped, the outcome
changes from `stopped` to `off_course` once the camera has said where it is.

## Pressing a view's button again
Pass every press on to `recall`.

**Already there.** If the status is `ready` and the camera is on the saved view, it's left still, at any
pace and under any name. It's on the view if its reported pan and tilt are each within 0.08°, and its
zoom within 60 counts. The plan lasts a second at most. It runs from the reported view to the saved
one, but no motor follows it. The status is `settling` while the driver asks the camera where it is, and
the outcome is then `arrived`: within a second, or two with a lag of 250 ms or at 1200 baud. If the
remote control has just taken the camera off the view, it's `off_course`, and the next recall brings it
back.

The camera has to have come there from the left and below, as it has after a recall. From the right or
above it reports the same position, but its picture is off by the slack. So then a recall makes its
run-up, and the next one keeps still. The same goes if the driver can't know the side: after starting
up, after `off_course`, or after the remote control has turned the head. But it misses a turn that's made
while a move's `no_answer` lasts, and a recall can then keep still with the picture off by the slack.

**Already on its way.** While a recall is under way or settling, recalling the same pan, tilt and zoom
at the same `Pace` changes nothing, under any name. It returns the plan that's being followed, from its
beginning, and there's one outcome. Any other recall takes over as usual.

## Wiring up a joystick
Read the stick about every 50 ms, in the loop that calls `step`, and always pass it on, even if it's
centered or is being refused. A push lapses after half a second, so an app that loses its stick needs
only to stop pushing.

```stet
import church/gentlecam { Driver, Percent }

// A stick seldom rests at exactly 0, and only a push of all zeros counts as letting go.
fn percent(axis: F64) -> Percent {
  if axis.abs() < 0.05 { 0 } else { (axis * 100.0).to_int_clamped(-100, 100) }
}

// Each of the stick's axes runs from -1 to 1. Positive is right, up and in.
fn pass_on(edit driver: Driver, right: F64, up: F64, twist: F64) {
  driver.steer(percent(right), percent(up), percent(twist)) catch e { Console.print("{e}") }
}
```

Each number is a percentage of that axis's top speed at the pace, so steering slows as the lens zooms
in. The status is `steering` while the stick is held, and `moving` as the camera eases to rest. It also
eases to rest before a private area, as an axis does at the end of its travel. Buttons can call
`recall`, `ease_out` or `stop`, or change the areas, with the stick held. It's then ignored until it has
been let go, whether or not it was steering.

If steering sets out from rest at a view that could be saved, the one where it comes to rest can be saved
and recalled too, except at the left and lower ends of the travel. Steering that takes over from a move
keeps the same room, unless that move has already used it.

Steering out of an area's margin never dips back into it. The driver's shape for a steep picture sags
in steps, so tilting straight away from an area can come to rest just outside its margin. That's about
1 time in 7 at the widest zoom, and rare when zoomed in. The same can happen from a view that can only
just be saved. A touch of zoom frees the camera.

## What's proved
The proofs are about calls that return. None says that a move is ever found, or that a camera obeys.
Where they speak of the camera's report, that's the position that the driver has on record. That this
is the newest one, and that the camera really was at rest for it, is only tested.

**Privacy.** An area's margin is the slack, and a leeway of about 3% of the picture's width.
- At no instant does a plan show a private area, or enter the margin of one that it began clear of.
  Each plan is checked as it's made, and the proof is that this check also covers every instant
  between its stored views.
- Every move, ease-out and push follows such a plan, made for the areas that are marked now. Changing
  the areas stops any motion or calibration.
- Each time the driver chooses speed steps, the picture that it predicts shows no area whose margin
  the plan began outside, wherever the head is within its slack. That the prediction is right is only
  tested.
- A move's goal clears every area by the slack and 5% of the picture's width.
- A calibration only drives the motors from rest, into room that clears the areas by as much. Each run
  is timed to use at most half of that room, at the fastest speed that this calibration has measured
  for its axis. That it ends on time, and that a faster step has room for its probes, is only tested.
- However a calibration ends, `step` only makes the driver `ready` again with a fault, or with a report
  that shows no area. That the fault comes promptly is only tested.

All of that is about the driver's shape for a picture, which is proved to hold the `Lens`'s upright
rectangle. That it holds the real picture is only tested, against rays at any pan, tilt and zoom. So
is reading a size off the `Lens`. Except after a calibration, none of it covers a camera at rest: if the
remote control turns it onto an area, or an area is marked in its picture, the driver gives no warning.

**Where a move goes.**
- A move's plan ends at the view that was asked for. How close the camera gets is only tested.
- From rest, the plan begins at the camera's report. That can be two seconds old, or older if `step`
  hasn't been called.
- The planned view doesn't jump when a recall, a move, an ease-out or a push takes over. That the speed
  carries on too is only tested.
- A recall, a move or a `save` that's refused changes nothing. A refused push only notes that the stick
  is held.

**Pressing again.**
- Repeating a recall that's under way or settling is accepted, changes nothing in the driver, and returns
  the plan that's being followed.
- Every recall either has a run-up in its plan, or keeps still. It only keeps still if the camera's
  report is on the view, and the driver believes that it came from the left and below. That belief is
  only tested, and can be wrong after `no_answer`.
- A recall that keeps still has a plan of a second at most, and starts no motor. It's only `arrived` if
  the camera's report is still on the view.
- At 100 counts to a degree, "on the view" means within 8 counts of pan and tilt, and 60 of zoom. For
  other cameras, those limits are only tested.

It's only tested that the camera is asked for a new report, and that one which could be left still is.
After a recall from rest, over 99 of 100 second recalls leave it still, also with a lag of 250 ms or at
1200 baud. If the first took over in the last 1.5 s of a motion to the same view, up to 1 in 5 make
their run-up with that lag, and most do at the worst moment.

**A held stick.** Any push that isn't all zeros counts as holding the stick, even if it's refused. A
recall, a move, an ease-out, a stop or a change of areas overrules a stick that's held. Its pushes then
have no effect on the camera, and leave it overruled. A centered stick that wasn't steering has no effect
either. It's only tested that a fault overrules it too, and that nothing else frees it but letting go or
half a second without a push.

**Calibrating again.** An axis keeps the earlier speeds of its untried steps if every tried one is
within a tenth of what it was. It drops them if one is further off than that, allowing for rounding.
That an unchanged axis measures that closely, and that the driver goes on to use the result, is only
tested.

**Stopping.**
- `stop()` ends the job and drops the waiting commands. Until `step` has returned a stop for the head
  and one for the lens, it returns nothing but stops, and cancels to free a slot for them.
- It returns a stop as soon as the line and a slot are free and the last command is acknowledged.
- While there's no job, `step` returns nothing that could start a motor.
- Once the outcome is a fault, no request changes it until the status is `ready`, and `step` can only
  change it to another fault.

It's only tested that both stops get their turn, that a cancel frees a slot, that a lost stop is sent
again, and that a camera which hears it comes to rest. So is that a fault is found while Stop is
pressed again and again.

**The line.**
- A slot gets a command only when the camera's acknowledgment names that slot, and the command is the
  one that was awaiting it. It's reported as completed only by a completion for that slot.
- The two steps that are picked for mixing are the nearest on either side of the wanted speed. How
  they're then used is only tested.
- No bytes can crash the reply decoder.
- Reading replies, following a plan and choosing the bytes to send never allocate. Making a plan does,
  so `recall`, `move_to`, `ease_out` and `steer` can allocate, and so can `step` during a calibration.

## What's checked at run time
- A plan that fails the privacy check is refused, as `too_close`. No test of the real planner has
  produced one. A push whose plan fails it is cut short, and the camera eases to rest.
- Each plan that moves the camera to a saved view ends by going right and up, by more than the slack, or
  it's refused. The move is only reported as `arrived` if the driver's tracking says that the motors did
  so too. Tracking is partly prediction, so it can miss a jam that lasts all through a small move.
- Any motion is stopped if the camera strays from its plan by more than the leeway, or is still under
  way three seconds after its plan has ended.
- A move is only `arrived` if the camera's report is within the leeway of its goal. That's about 2° at
  the sample lens's widest, far more than counts as on a view. A move can end that far off if the remote
  control has just nudged the camera, or if messages are lost.

## What's only tested
Everything else, mostly against the simulator: that routes are found, that the real picture keeps to
the plan and off private areas, easing, slowing with the zoom, prediction, measured speeds, what a
reply's bytes mean, recovery from lost or damaged messages, and that false replies don't crash the
rest of the driver. So is how long a change of course or an ease-out takes, how fast a push steers, when
it lapses, that steering keeps a goal's clearance and not just the margin, and that a view which it
frames can be saved.

Finishing together is only tested too. In drawn halls, a plan's axes end within 0.2 s of each other,
and the sample camera's within 0.5 s. A sluggish camera's usually end within 0.7 s. They can end more
than a second apart if messages are lost, now and then with a degree of slack, and often on a camera
whose slowest steps are too fast for a small nudge. A sluggish camera's do so in under 1 move of 1,000.
A recall that takes over has its axes together in its plan too. But if the old motion has all but brought
the zoom to its goal, the real lens can be too close for a last nudge, and end early. About 1 in 200 of
such recalls ended apart, in drawn runs.

At the default pace, over 99 of 100 faultless recalls arrive on each of these cameras:
- One with a lag of up to 250 ms, or at 1200 baud with the usual lag. So do as many runs of mixed
  recalls, moves, ease-outs and pushes.
- One with the usual lag and line, whose lens takes up to 300 ms to complete a command that has taken
  effect, and whose head takes up to 200 ms. It has to be calibrated, or be given the `speeds` from its
  calibration, with their completion times.

**That's the limit.** Beyond it, moves may still be stopped as off course or finish apart, mostly at a
tight zoom. A few are with both that lag and that line, and many at 500 ms or 600 baud. A gentler pace
makes a sluggish camera worse: with a lag of 250 ms and an ease time of 10 s, 1 drawn recall in 50 is
stopped, and 1 in 4 of some close-ups. Tight moves may also be stopped on a camera with no slow steps.

The motors keep running if the line is cut or the program stops calling `step`, and can then show
anything, even before `no_answer` comes. Lost messages delay a stop: with 5% of them lost, 2 of 10,000
cramped calibrations showed a private area, and with 2% lost and a lag of 250 ms, 1 in 20 did. A single
motor that fails is only noticed at the next reading, which can be too late. Replies carry no numbers, so
matching them relies on the time limits in the model's `Line`. Nor do they have a checksum, so a damaged
position is believed, and often ends a move as `off_course`.

## Speed
A move takes about 105 bytes a second, of the 960 that the line carries. In bench/main.stet, a step
takes about 0.1 µs. A typical plan takes 0.13 ms among 5 private areas, 80 ms among 50 and 1.2 s
among 200. A push takes 0.03 ms among 5 and 0.25 ms among 200, however long the steering has lasted.

A change of course takes about as long as a plan, and the motors run on unwatched until it returns. Among
more than about 50 areas, that can be long enough to go off course or to show an area. In such a hall,
ease out and wait for `ready` before a move.
