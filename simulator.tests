import codec

const home = View { pan: 0, tilt: -2, zoom: 0 }

fn Camera.exchange(edit self, request: Str, wait: Duration) -> ignorable Text {
  @write(codec.from_hex(request) else panic("not hex"))
  codec.hex(@advance(wait))
}

test "a third command is refused, and the first two complete out of order" {
  var camera = Camera.new(home)
  expect camera.exchange("8101040720ff", 10ms) == "9041ff"
  expect camera.exchange("8101060101010203ff", 13ms) == "9042ff"
  expect camera.exchange("8101040700ff", 1s) == "906003ff9052ff9051ff"
  expect camera.overflows == 1
}

test "a canceled command never takes effect" {
  var camera = Camera.new(home)
  camera.exchange("8101040720ff", 10ms)
  expect camera.exchange("8121ff", 1s) == "906104ff"
  expect camera.exchange("8121ff", 1s) == "906105ff"
  expect camera.view() == home
}

test "a position reply is late" {
  var camera = Camera.new(home)
  expect camera.exchange("81090612ff", 60ms) == ""
  expect codec.hex(camera.advance(120ms)) == "9050000000000f0f0f0eff"
}

test "after a reversal, the head stays put until the slack is taken up" {
  var camera = Camera.new(home)
  camera.exchange("8101060101010203ff", 2s)
  camera.exchange("8101060101010103ff", 50ms)
  turned_at = camera.view().pan
  expect 62 <= turned_at <= 63
  _ = camera.advance(400ms)
  expect camera.view().pan == turned_at
  _ = camera.advance(100ms)
  expect camera.view().pan < turned_at
}

test "a request that makes no sense is a syntax error" {
  var camera = Camera.new(home)
  expect camera.exchange(each("81ff", "8101060119010203ff", "8101040748ff"), 1s) == "906002ff"
}
