import codec

fn hex_of(request: Request) -> Text { codec.hex(encode(request).bytes()) }

test hex_of {
  :run(:turn(24, -20)) => "8101060118140202ff"
  :run(:turn(-3, 1))   => "8101060103010101ff"
  :run(:turn(0, 0))    => "8101060101010303ff"
  :run(:zoom(1))       => "8101040720ff"
  :run(:zoom(-8))      => "8101040737ff"
  :run(:zoom(0))       => "8101040700ff"
  :ask(:head)          => "81090612ff"
  :ask(:lens)          => "81090447ff"
  :cancel(1)           => "8122ff"
  :clear               => "81010001ff"
}

fn decode(bytes: [u8]) -> List<Reply> {
  var decoder = Decoder.new()
  bytes.filter_map(byte => decoder.push(byte))
}

fn replies_in(hex: Str) -> List<Reply> { decode(codec.from_hex(hex) else panic("not hex")) }

test replies_in {
  "9041ff9042ff9052ff9051ff" => [:accepted(0), :accepted(1), :completed(1), :completed(0)]
  "906104ff906204ff906105ff" => [:canceled(0), :canceled(1), :nothing_to_cancel]
  "906003ff906141ff9050ff"   => [:refused, :refused, :cleared]
  "905001020a0fff"           => [:position(:lens(0x12af))]
  "90500f0f0f0e00010203ff"   => [:position(:head(-2, 0x123))]
}

test "a damaged reply is dropped" {
  damaged =
    each("41ff", "9041", "9043ff", "9050010203ff", "905001021304ff", "9050000000000000000000ff")
  expect replies_in(damaged).is_empty()
}

test "a reply is found after any noise" (noise: List<u8>) {
  expect decode(noise + [0x90, 0x52, 0xff]).last() == :completed(1)
}

test "every number reads back" (n: u16) {
  expect nibbles([u8(n / 4096), u8(n / 256 % 16), u8(n / 16 % 16), u8(n % 16)]) == n
}
