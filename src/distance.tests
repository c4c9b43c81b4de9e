fn distance_of(text: Str) -> Distance { Distance.read(text) else panic("it's a distance") }

test "distances are ordered as numbers, however long they are" {
  nines = "9".repeat(400)
  rising =
    "0 0.001 0.01 0.1 0.{nines} 1 9 10 10.25 10.250000000000000001 10.3 100 {nines} {nines}.1"
  distances = rising.words().map(word => distance_of(word))
  for i in 1..distances.size { expect distances[i - 1] < distances[i] }
}

fn hundredths(number: Int, zeros: u8) -> Distance {
  padding = "0".repeat(zeros % 3)
  distance_of("{padding}{number / 100}.{(number % 100).zero_pad(2)}{padding}")
}

test "zeros at either end make no difference" (a: u16, b: u16, zeros: u8) {
  expect hundredths(a, 0) == hundredths(a, zeros)
  expect hundredths(100 * Int(a), zeros) == distance_of("{a}")
  expect (hundredths(a, zeros) < hundredths(b, 0)) == (a < b)
}

test "anything else is refused" {
  expect Distance.read(each("", ".", "9.", ".5", "-1", "+1", "1e3", "1.2.3", "1,5", "٣")) is none
}
