import ./tests/support/fixtures { plant, scan_7, small }

// The laws about a whole receiver would be empty if no real history were fair.
test "a batch gets through among damaged packets, strays and other batches" {
  settings = Settings { ..small, batch_size: 2 }
  link = Link(settings)
  values = [9.25, 50.0]
  sent = link.encode(5, values)
  events: List<Event> = [
    :arrives(sent.row[..sent.row.size - 1]),
    :arrives(Link(Settings { ..settings, stream: 1 }).encode(5, [1.0, 2.0]).row),
    :arrives(sent.column),
    :arrives(link.encode(4, [1.0, 2.0]).row),
    :forgets_before(5),
    :arrives(sent.column),
    :arrives(sent.row),
  ]

  expect readings_after(link, 5, values, events[..2]) == [:missing, :missing]
  expect readings_after(link, 5, values, events[..6]) is [:rough(rough), :above(_)]
    and (rough.low, rough.high) == (6.0, 13.0)

  expect readings_after(link, 5, values, events) is [:fine(fine), :above(_)]
    and (fine.low, fine.high) == (9.0, 10.0)
}

test "a scan gets through among damaged packets, strays and other scans" {
  link = ScanLink(plant)
  sent = link.encode(7, scan_7)
  events: List<Event> = [
    :arrives(sent[1][..29]),
    :arrives(ScanLink(ScanSettings { ..plant, stream: 1 }).encode(7, scan_7)[1]),
    :arrives(link.encode(6, scan_7)[1]),
    :arrives(sent[0]),
    :forgets_before(7),
    :arrives(sent[3]),
    :arrives(sent[1]),
  ]

  expect channel_after(link, 7, scan_7, events[..5], 3) is :missing
  expect channel_after(link, 7, scan_7, events[..6], 3) is :rough(rough) and rough.has(310.0)
  expect channel_after(link, 7, scan_7, events, 3) is :fine(fine) and fine.has(310.0)
}
