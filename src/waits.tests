fn slot(position: Size) -> Slot { Slot { farmer: "amina", position } }

fn field(name: Str) -> Key { :field("amina", name) }

fn need(name: Str, size: Size) -> Need { Need { key: field(name), size } }

test "a profile is released once, when the last thing that it needs is stored" {
  var waits = Waits()
  waits.add(slot(0), [need("crop", 2), need("town", 1)])
  expect waits.release(field("town"), 0, 1) == []
  expect waits.release(field("crop"), 0, 1) == []
  expect waits.has(slot(0))

  expect waits.release(field("crop"), 1, 5) == [slot(0)]
  expect not waits.has(slot(0))
  expect waits.release(field("crop"), 5, 6) == []
}

test "a profile doesn't wait for what only another one needs" {
  var waits = Waits()
  waits.add(slot(0), [need("crop", 1), need("town", 1)])
  waits.add(slot(1), [need("crop", 1)])
  waits.add(slot(2), [need("crop", 2)])
  waits.add(slot(3), [need("crop", 3)])
  expect waits.release(field("crop"), 0, 2) == [slot(1), slot(2)]
  expect waits.release(field("town"), 0, 1) == [slot(0)]
}
