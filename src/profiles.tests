// Profiles in whole runs. replica.tests follows them message by message.
import ./helpers { profile_answer }
import ./playing { answer_to, play, route_of, took_ms }

test "a profile takes as long as a read, however many fields it covers" {
  (size, count): (u8, Int) = (each(1, 2, 5), each(0, 1, 300))
  sets = List.filled_by(count, i => "0 set amina field{i} {i}\n").join("")
  history = play("{sets}20 profile amina\n20 read bao crop", size)
  expect answer_to(history, count + 1)
    == profile_answer(List.filled_by(count, i => ("field{i}", "{i}")))
  expect route_of(history, count + 1) == :slow(:reveals_data)
  expect took_ms(history, count + 1) == if size == 1 { 10 } else { 20 }
  expect took_ms(history, count + 1) == took_ms(history, count + 2)
}

test "a profile is answered though its sender asks again many times before it's confirmed" {
  history = play("0 set amina crop maize\n20 lag r0 1000\n20 profile amina\n20 read bao crop")
  expect answer_to(history, 2) == profile_answer([("crop", "maize")])
  expect took_ms(history, 2) == 2020 and took_ms(history, 3) == 2020
}

test "a profile that waited out an outage is answered as it was taken" {
  history = play("""
    0 set amina crop maize
    20 crash r2
    20 crash r3
    20 crash r4
    30 profile amina
    40 change amina crop maize rice
    500 restart all
    """)
  expect answer_to(history, 2) == profile_answer([("crop", "maize")])
  expect answer_to(history, 3) == :changed
}
