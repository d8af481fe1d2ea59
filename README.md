# gentlecam

A Stet package that drives a VISCA pan, tilt and zoom camera. It turns coarse speed steps and late
replies into eased moves whose axes finish together, that slow down as the lens zooms in, and that go
around private areas. It comes with a simulated camera, and hasn't been tried on a real one.

    stet add PATH/TO/THIS/FOLDER church/gentlecam

The driver does no input or output. Call `step` every few milliseconds with the time and the bytes
that came from the camera, and write what it returns to the line at once.

```stet
import church/gentlecam { Area, Driver, View }
import church/gentlecam/simulator { Camera, sample_model }

// With a real camera, read and write its serial port here.
fn wait(edit driver: Driver, edit camera: Camera) {
  while driver.status() != :ready {
    received = camera.advance(2ms)
    if driver.step(camera.now, received) is some(frame) { camera.write(frame.bytes()) }
  }

  if driver.outcome is some(outcome) { Console.print("{outcome}") }
}

fn main() {
  var camera = Camera.new(View { pan: -5500, tilt: 0, zoom: 0 })
  var driver = Driver.new(sample_model)
  driver.set_private_areas([Area { left: 0, right: 2000, bottom: -2800, top: 300 }])
  driver.save("font", View { pan: 5500, tilt: -1100, zoom: 4000 })
  wait(edit driver, edit camera)

  driver.calibrate()
  wait(edit driver, edit camera)

  driver.recall("font")
  wait(edit driver, edit camera)
}
```

demo/main.stet films a short service, and draws the path from the lectern to the font and the choir:

```text
                                                                .C
                                                               ..
                   ...............................            ..
                  ..                             ..          ..
  H.             ..                               ...       ..
   .....        ..            ###########           ..     ..
       .....   ..             ###########            ..    .
           ....L              ###########             ... ..
                              ###########               .F.
```

## The driver

| Call or field | What it does |
|-|-|
| `Driver.new(model, speeds)` | Starts by stopping the camera and asking where it is. The speeds are optional. |
| `step(now, received)` | Runs the driver, and returns any bytes to write. |
| `calibrate()` | Measures each step's speed and the camera's lag, in about three minutes. |
| `speeds` | What was measured. Pass it to `new` next time. |
| `set_private_areas(areas)` | Replaces the areas to keep out of the picture. |
| `save(name, view)`, `forget(name)` | Keep the saved views, in memory. |
| `recall(name, pace)` | Moves to a saved view, from the left and below. It returns the plan. |
| `move_to(view, pace)` | Moves to any view, from any side. It returns the plan. |
| `stop()` | Stops at once. |
| `view(now)` | Says where the camera is, by prediction if it's moving. |
| `status()`, `outcome` | Say what it's doing, and how the latest job ended. |

A request that can't be met fails with a `Problem` or an `Obstacle`, and changes nothing. While the
camera doesn't answer, the status stays `settling` and the outcome is `no_answer`. The optional
`Pace` sets how gentle a move is. By default a spot takes at least three seconds to cross the picture.

Angles are in the camera's own counts, and zoom runs from 0 to 16384. For your own camera, fill in a
`Model` from its data sheet: its travel, its slack, its numbers of steps, and its `Lens`, which is
half of the picture's width and height at 17 zooms. `Lens.even` estimates those. Privacy depends on
the lens's figures, so err on the wide side.

## What's proved
- At no instant does a plan's view overlap a private area at that view's zoom. Each plan is checked
  as it's made, and the proof is that this check also covers every instant between its stored views.
  The plan that's being followed is always one for the areas that are marked now. Reading the
  picture's size off the `Lens` is only tested.
- In the command queue, a stop drops the waiting commands. Until the head's and the lens's stops are sent,
  nothing else goes out but a cancel. A stop goes as soon as the line and a slot are free and the
  last command is acknowledged.
- A slot gets a command only when the camera's acknowledgment names that slot, and the command is the
  one that was awaiting it. It's reported as completed only by a completion for that slot.
- The two steps that are chosen for mixing are the nearest on either side of the wanted speed.
- No bytes can crash the reply decoder. Reading replies, steering and making requests never allocate.

## What's checked at run time
- Each plan for a saved view ends by going right and up, by more than the slack. The move is only
  reported as `arrived` if the driver's tracking says that the motors did so too.
- A move is stopped if the camera strays from its plan by about 3% of the picture's width.

## What's only tested
Everything else, mostly against the simulator: that routes are found, that the real picture keeps to
the plan and off private areas, easing, finishing together, prediction, calibration, that `stop()`
reaches the wire, and recovery from lost or damaged messages.

The motors keep running if the line is cut or the program stops calling `step`, and can then show
anything. Replies carry no numbers, so matching them relies on the time limits in the model's `Line`.

## Speed
A move takes about 105 bytes a second, of the 960 that the line carries. In bench/main.stet, a step
takes under 0.1 µs. A typical plan takes 0.07 ms among 5 private areas, 20 ms among 50 and 0.7 s
among 200.
