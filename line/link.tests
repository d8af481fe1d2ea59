import ../planning/geometry { View }
import ../simulator { Camera }

// A link with a clock, which moves on far enough before each request for the line to be free.
type Bench { link: Link, now: Duration = 0s }

fn Bench.next(edit self, ask: Unit? = none) -> Request? {
  @now += 10ms
  @link.next(@now, ask)
}

fn Bench.hear(edit self, reply: Reply) -> ignorable Event? { @link.receive(reply, @now) }

fn Bench.occupy(edit self, slot: Slot, command: Command) {
  @link.submit(command)
  expect @next() == :run(command)
  @hear(:accepted(slot))
}

fn connected() -> Bench {
  var bench = Bench { link: Link.new(Line {}) }
  expect bench.next() == :clear
  bench.hear(:cleared)
  for unit in Unit.all {
    bench.occupy(0, unit.stop())
    bench.hear(:completed(0))
  }

  expect bench.link.is_idle()
  bench
}

test "completions are matched by slot, in either order" {
  var bench = connected()
  bench.occupy(1, :zoom(3))
  bench.occupy(0, :turn(5, 0))
  expect bench.hear(:completed(0)) == :completed(:turn(5, 0))
  expect bench.hear(:completed(1)) == :completed(:zoom(3))
}

test "a third command waits for a slot, and only the newest speed is sent" {
  var bench = connected()
  bench.occupy(0, :zoom(3))
  bench.occupy(1, :turn(5, 0))
  bench.link.submit(:turn(6, 0))
  bench.link.submit(:turn(7, 0))
  expect bench.next() is none
  bench.hear(:completed(1))
  expect bench.next() == :run(:turn(7, 0))
}

test "the head and the lens take turns" {
  var bench = connected()
  bench.occupy(0, :turn(1, 0))
  bench.link.submit(:turn(2, 0))
  bench.link.submit(:zoom(1))
  expect bench.next() == :run(:zoom(1))
}

test "the lens leaves a slot for the head" {
  var bench = connected()
  bench.occupy(0, :zoom(1))
  bench.link.submit(:zoom(2))
  expect bench.next() is none
  bench.occupy(1, :turn(1, 0))
}

test "a stop frees a slot for itself, but never another stop's" {
  var bench = connected()
  bench.occupy(0, :turn(5, 0))
  bench.occupy(1, :zoom(3))
  bench.link.submit(:turn(6, 0))
  bench.link.stop()
  expect bench.next(ask: :head) == :cancel(0)
  expect bench.next(ask: :head) is none
  bench.hear(:canceled(0))
  expect bench.next() == :run(:turn(0, 0))
  bench.hear(:accepted(0))
  expect bench.next() == :cancel(1)

  // This time the command completes before the cancel arrives.
  bench.hear(:completed(1))
  expect bench.next() == :run(:zoom(0))
  bench.hear(:nothing_to_cancel)
  bench.hear(:accepted(1))
  expect bench.hear(:completed(1)) == :completed(:zoom(0))
  expect bench.next() is none
}

test "a late acknowledgment isn't taken for the next command's" {
  var bench = connected()
  bench.link.submit(:turn(5, 0))
  expect bench.next() == :run(:turn(5, 0))
  bench.link.submit(:zoom(2))
  bench.now += 200ms
  expect not bench.link.expire(bench.now)
  expect bench.next() == :clear
  bench.hear(:accepted(0))
  expect bench.hear(:completed(0)) is none
  bench.hear(:cleared)
  bench.occupy(0, :zoom(2))
  bench.occupy(1, :turn(5, 0))
  expect bench.hear(:completed(0)) == :completed(:zoom(2))
}

test "a completion that overtakes an acknowledgment is only believed if that comes" {
  var bench = connected()
  bench.occupy(0, :zoom(3))
  bench.link.submit(:turn(5, 0))
  expect bench.next() == :run(:turn(5, 0))

  // This could be the turn's, if the zoom's completion and the turn's acknowledgment were lost.
  expect bench.hear(:completed(0)) is none
  if each(true, false) {
    expect bench.hear(:accepted(0)) == :completed(:zoom(3))
  } else {
    bench.now += 200ms
    _ = bench.link.expire(bench.now)
    expect bench.next() == :clear
    bench.hear(:cleared)
    expect bench.next() == :run(:zoom(3))
    expect bench.hear(:accepted(0)) is none
  }
}

test "a reply that doesn't fit leads to a clear" {
  var bench = connected()
  reply = each(Reply.accepted(0), :completed(1), :canceled(0), :cleared, :position(:lens(5)))
  expect bench.hear(reply) is none
  expect bench.next() == :clear
}

test "a stop goes out even when the camera can't be heard" {
  var bench = Bench { link: Link.new(Line {}) }
  for _ in 0..3 {
    expect bench.next() == :clear
    bench.now += 200ms
    expect bench.link.expire(bench.now)
  }

  bench.link.stop()
  expect bench.next() == :run(:turn(0, 0))
  expect bench.next() == :run(:zoom(0))
  expect bench.next() is none
}

test "a stop that isn't confirmed is repeated, and has its time to act before a clear" {
  var bench = connected(), sent = List<(Duration, Request)>()
  bench.link.stop()
  for i in 0..70 {
    _ = bench.link.expire(bench.now + 10ms)
    if bench.next() is some(request) { sent.push((10ms * i, request)) }
  }

  (cleared_at, _) = sent.first_where(entry => entry.1 == :clear) else panic("no clear")
  for unit in Unit.all {
    stops = sent.filter(entry => entry.1 == :run(unit.stop()))
    expect stops.size >= 4 and cleared_at - stops[0].0 > 400ms
  }
}

test "asking for a stop again doesn't hold up the lens's" {
  var bench = Bench { link: Link.new(Line {}) }
  bench.link.stop()
  expect bench.next() == :run(:turn(0, 0))
  bench.link.stop()
  expect bench.next() == :run(:zoom(0))
}

test "a reading is dated by when its inquiry reached the camera" {
  var bench = connected()
  expect bench.next(ask: :lens) == :ask(:lens)
  asked_at = bench.now + 5208us
  bench.link.submit(:zoom(1))
  expect bench.link.next(asked_at - 1us) is none
  bench.now += 150ms
  expect bench.hear(:position(:lens(9))) == :reading(Reading { position: :lens(9), asked_at })
}

type Action = submit(Command) | stop
type Actions = List<(Action, u8)> where it.size <= 30

// The simulated camera holds each kind of command for a known time, which gives away a wrong match.
test "each completion is the right command's, even on a lossy line" (actions: Actions, seed: u8) {
  var camera = Camera.new(View { pan: 0, tilt: 0, zoom: 0 }, simulator.Setup { seed })
  loss = each(0.0, 0.2)
  camera.request_loss = loss
  camera.reply_loss = loss
  var link = Link.new(Line {}), decoder = visca.Decoder.new(), sent = List<(Command, Duration)>()
  var blind_stops = 0, completed_at = 0s
  for (action, pause) in actions {
    match action {
      :submit(command) => link.submit(command)
      :stop => link.stop()
    }

    for _ in 0..pause {
      for reply in camera.advance(1ms).filter_map(byte => decoder.push(byte)) {
        if reply is :completed(_) { completed_at = camera.now }
        if link.receive(reply, camera.now) is some(:completed(command)) {
          held = if command.unit() == :head { 55ms } else { 100ms }
          expect sent.any(
            ((known, at)) => known == command and held < completed_at - at < held + 25ms
          )
        }
      }

      _ = link.expire(camera.now)
      request = link.next(camera.now, ask: :head) else continue
      camera.write(visca.encode(request).bytes())
      if request is :run(command) { sent.push((command, link.free_at)) }
      if request is :run(command) and command.is_stop() and not link.is_in_step() {
        blind_stops += 1
      }
    }
  }

  // Only a stop that didn't wait for the link to recover can find both slots taken.
  expect camera.overflows <= blind_stops
}
