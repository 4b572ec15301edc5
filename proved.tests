import ./link { Settings }

// The laws about a whole receiver would be empty if no real history were fair.
test "a batch gets through among damaged packets, strays and other batches" {
  settings = Settings { low: 0.0, high: 44.0, bit_budget: 8, expected_loss: 0.007, batch_size: 2 }
  link = Link(settings)
  values = [9.25, 50.0]
  sent = link.encode(5, values)
  events: List<Event> = [
    :arrives(sent.row[..sent.row.size - 1]),
    :arrives(Link(Settings { ..settings, stream: 1 }).encode(5, [1.0, 2.0]).row),
    :arrives(sent.column),
    :arrives(link.encode(4, [1.0, 2.0]).row),
    :forgets_before(5),
    :arrives(sent.column),
    :arrives(sent.row),
  ]

  expect readings_after(link, 5, values, events[..2]) == [:missing, :missing]
  expect readings_after(link, 5, values, events[..6]) is [:rough(rough), :above(_)]
    and (rough.low, rough.high) == (6.0, 13.0)

  expect readings_after(link, 5, values, events) is [:fine(fine), :above(_)]
    and (fine.low, fine.high) == (9.0, 10.0)
}
