// The beats at which follower 1 is sent a repeat, if each of its replies takes this many.
fn repeats(round_trip: Size) -> List<Beat> {
  var pacer = Pacer(), beats = List<Beat>()
  while pacer.beat < round_trip + 6 {
    if pacer.beat >= round_trip and pacer.try_repeat(1, pacer.beat - round_trip) {
      beats.push(pacer.beat)
    }

    pacer.tick()
  }

  beats
}

test repeats {
  0   => [0, 1, 2, 3, 4, 5]
  7   => [7, 8, 9, 10, 11, 12]
  8   => [8, 10, 12]
  20  => [20, 25]
  100 => [100]
}

test "a follower is sent a repeat as soon as its lag is mended, and holds up no other" {
  var pacer = Pacer()
  for _ in 0..100 { pacer.tick() }
  expect pacer.try_repeat(1, 0) and pacer.try_repeat(2, 0)

  pacer.tick()
  expect not pacer.try_repeat(1, 1)
  expect pacer.try_repeat(1, pacer.beat)
}
