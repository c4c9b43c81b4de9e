import ./span { Block, Span }

fn ask_from(node: Size) -> Envelope {
  one = Span { start: 0, end: 1 }
  Envelope { from: :node(node), to: :display, message: :ask(Block { depths: one, region: one }) }
}

test "every message arrives once, within the longest delay, and not in order" {
  sent = List.filled_by(100, node => ask_from(node))
  var network = Network.new(1, loss: 0)
  for envelope in sent { network.send(envelope, 10) }
  expect network.arrivals(10).is_empty()

  var arrived = List<Envelope>()
  for now in 11..=10 + max_delay { arrived.append(network.arrivals(now)) }
  expect arrived.size == sent.size and sent.all(envelope => arrived.has(envelope))
  expect arrived != sent
}

test "about the given share of messages is lost" {
  var network = Network.new(1, loss: 30), arrived = 0
  for node in 0..1000 { network.send(ask_from(node), 0) }
  for now in 1..=max_delay { arrived += network.arrivals(now).size }
  expect 650 < arrived < 750
}

test "the least loss still loses some messages, and the most still lets some through" {
  (loss, expected) = each((1, 9900), (99, 100))
  var network = Network.new(1, loss), arrived = 0
  for node in 0..10_000 { network.send(ask_from(node), 0) }
  for now in 1..=max_delay { arrived += network.arrivals(now).size }
  expect (arrived - expected).abs() < 40
}
