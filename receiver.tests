import ./settings { Settings }

fn small_link() -> Link {
  Link(Settings { low: 0.0, high: 100.0, bit_budget: 12, expected_loss: 0.01, batch_size: 2 })
}

test "a forgotten batch is freed, and can't come back" {
  link = small_link()
  var receiver = Receiver(link)
  for number in 0..u64(5) { _ = receiver.receive(link.encode(number, [1.0, 2.0]).row) }
  kept = receiver.readings(3)

  receiver.forget_before(3)
  receiver.forget_before(1)
  expect receiver.batches.items.keys() == [3, 4]
  expect receiver.receive(link.encode(2, [1.0, 2.0]).column) fails :too_late(2)
  expect receiver.readings(2) fails Forgotten { batch: 2 }
  expect receiver.readings(3) == kept
}
