// A link with a clock, which moves on far enough before each request for the line to be free.
type Bench { link: Link, now: Duration = 0s }

fn Bench.next(edit self, ask: Unit? = none) -> Request? {
  @now += 10ms
  @link.next(@now, ask)
}

fn Bench.hear(edit self, reply: Reply) -> ignorable Event? { @link.receive(reply, @now) }

fn Bench.occupy(edit self, slot: Slot, command: Command) {
  @link.submit(command)
  expect @next() == :run(command)
  @hear(:accepted(slot))
}

fn connected() -> Bench {
  var bench = Bench { link: Link.new(Line {}) }
  expect bench.next() == :clear
  bench.hear(:cleared)
  for unit in Unit.all {
    bench.occupy(0, unit.stop())
    bench.hear(:completed(0))
  }

  expect bench.link.is_idle()
  bench
}

test "completions are matched by slot, in either order" {
  var bench = connected()
  bench.occupy(1, :zoom(3))
  bench.occupy(0, :turn(5, 0))
  expect bench.hear(:completed(0)) == :completed(:turn(5, 0))
  expect bench.hear(:completed(1)) == :completed(:zoom(3))
}

test "a third command waits for a slot, and only the newest speed is sent" {
  var bench = connected()
  bench.occupy(0, :zoom(3))
  bench.occupy(1, :turn(5, 0))
  bench.link.submit(:turn(6, 0))
  bench.link.submit(:turn(7, 0))
  expect bench.next() is none
  bench.hear(:completed(1))
  expect bench.next() == :run(:turn(7, 0))
}

test "the head and the lens take turns" {
  var bench = connected()
  bench.occupy(0, :turn(1, 0))
  bench.link.submit(:turn(2, 0))
  bench.link.submit(:zoom(1))
  expect bench.next() == :run(:zoom(1))
}

test "a stop frees a slot for itself, but never another stop's" {
  var bench = connected()
  bench.occupy(0, :turn(5, 0))
  bench.occupy(1, :zoom(3))
  bench.link.submit(:turn(6, 0))
  bench.link.stop()
  expect bench.next(ask: :head) == :cancel(0)
  expect bench.next(ask: :head) is none
  bench.hear(:canceled(0))
  expect bench.next() == :run(:turn(0, 0))
  bench.hear(:accepted(0))
  expect bench.next() == :cancel(1)

  // This time the command completes before the cancel arrives.
  bench.hear(:completed(1))
  expect bench.next() == :run(:zoom(0))
  bench.hear(:nothing_to_cancel)
  bench.hear(:accepted(1))
  expect bench.hear(:completed(1)) == :completed(:zoom(0))
  expect bench.next() is none
}

test "a late acknowledgment isn't taken for the next command's" {
  var bench = connected()
  bench.link.submit(:turn(5, 0))
  expect bench.next() == :run(:turn(5, 0))
  bench.link.submit(:zoom(2))
  bench.now += 200ms
  expect not bench.link.expire(bench.now)
  expect bench.next() == :clear
  bench.hear(:accepted(0))
  expect bench.hear(:completed(0)) is none
  bench.hear(:cleared)
  bench.occupy(0, :zoom(2))
  bench.occupy(1, :turn(5, 0))
  expect bench.hear(:completed(0)) == :completed(:zoom(2))
}

test "a reply that doesn't fit leads to a clear" {
  var bench = connected()
  reply = each(Reply.accepted(0), :completed(1), :canceled(0), :cleared, :position(:lens(5)))
  expect bench.hear(reply) is none
  expect bench.next() == :clear
}

test "a stop goes out even when the camera can't be heard" {
  var bench = Bench { link: Link.new(Line {}) }
  expect bench.next() == :clear
  bench.now += 200ms
  expect bench.link.expire(bench.now)
  bench.link.stop()
  expect bench.next() == :run(:turn(0, 0))
  expect bench.next() == :run(:zoom(0))
  expect bench.next() is none
}

test "a reading is dated by when its inquiry reached the camera" {
  var bench = connected()
  expect bench.next(ask: :lens) == :ask(:lens)
  asked_at = bench.now + 5208us
  bench.link.submit(:zoom(1))
  expect bench.link.next(asked_at - 1us) is none
  bench.now += 150ms
  expect bench.hear(:position(:lens(9))) == :reading(Reading { position: :lens(9), asked_at })
}
