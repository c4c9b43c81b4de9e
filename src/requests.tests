import ./span { Span }

const wanted = Block { depths: Span { start: 1, end: 2 }, region: Span { start: 0, end: 4 } }

// Pursues a block from node 1 for 100 ticks, and lists what was done when.
fn history(heard_at: [Tick]) -> List<Text> {
  var requests = Requests.new(3), lines = List<Text>()
  for now in 0..100 {
    var turn = Turn { now, actor: :node(0) }
    if heard_at.has(now) { requests.hear_from(1, edit turn) }
    if not requests.is_missing(1) { requests.pursue(1, wanted, edit turn) }
    for event in turn.events {
      lines.push(if event.action == :gave_up_on(1) { "missing {now}" } else { "back {now}" })
    }

    for _ in turn.outbox { lines.push("ask {now}") }
  }

  lines
}

test "a silent node is asked as often as patience allows, and is then missing" {
  expect history([]) == ["ask 0", "ask 10", "ask 20", "missing 30"]
}

test "a sign of life starts the count again" {
  expect history([25]) == ["ask 0", "ask 10", "ask 20", "ask 30", "ask 40", "ask 50", "missing 60"]
}

test "a missing node that speaks up is asked again" {
  expect history([85]) == ["ask 0", "ask 10", "ask 20", "missing 30", "back 85", "ask 85", "ask 95"]
}
