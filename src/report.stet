// Turns a finished run into text.
import unicode
import ./central { Assembly }
import ./count { Count }
import ./message { Address, Tick }
import ./scene { Scene }
import ./schedule { NodeId }
import ./shot { Shot }
import ./simulation { Outcome }
import ./span { Block }
import ./traffic { Purpose, Traffic }
import ./turn { Event }

pub fn full_text(
  scene: Scene,
  outcome: Outcome,
  baseline: Assembly,
  with_drawing: Bool = true,
) -> Text {
  var sections: List<Text> = [picture_section(outcome, with_drawing)]
  if scene.source is :shot(shot) { sections.push(slices_section(shot, scene.slices)) }
  sections.push(schedule_section(scene, outcome.events))
  if recovery_section(outcome.events) is some(section) { sections.push(section) }
  sections.push(traffic_section(outcome.traffic, baseline.traffic))
  sections.join("\n")
}

fn picture_section(outcome: Outcome, with_drawing: Bool) -> Text {
  picture = outcome.picture else return "The picture was never finished.\n"
  drawing: Text = if with_drawing { picture.drawing() } else { "" }
  "{drawing}Finished at tick {outcome.last_tick}, and identical to a single machine's picture.\n"
}

fn slices_section(shot: Shot, nodes: Count) -> Text {
  var section = "Slices\n"
  for node in 0..nodes {
    fills = shot.slice(node, nodes).map(layer => layer.fill_name)
    listed: Text = if fills.is_empty() { "nothing" } else { fills.join(", ") }
    section.add("node {node}: {listed}\n")
  }

  section
}

// The plan, with the tick at which each of its merges was really done.
fn schedule_section(scene: Scene, events: [Event]) -> Text {
  var made_at = Map<Block, Tick>()
  for event in events {
    if event.action is :made(block) { made_at[block] = event.tick }
  }

  var merges = List<(Int, NodeId, Block)>()
  for node in 0..scene.slices {
    for block in schedule.duties(scene, node) {
      if block.depths.length() >= 2 { merges.push((schedule.round_of(block.depths), node, block)) }
    }
  }

  if merges.is_empty() {
    return "Exchange schedule\nOne node has nothing to exchange.\n"
  }

  merges.sort_by(((round, node, _)) => (round, node))
  var rows: List<List<Text>> = [
    ["round", "node", "merges depths", "of pixels", "at tick", "expects pixels"],
  ]
  for (round, node, block) in merges {
    (near, far) = schedule.halves(block.depths)
    tick = made_at.get(block).map(at => "{at}") else "never"
    rows.push([
      "{round}",
      "{node}",
      "{near} over {far}",
      "{block.region}",
      tick,
      deliveries(scene, node, block),
    ])
  }

  "Exchange schedule\n" + unicode.format_table(rows, [:right, :right, :left, :left, :right])
}

fn deliveries(scene: Scene, node: NodeId, block: Block) -> Text {
  schedule.inputs(scene, block)
    .filter(share => share.owner != node)
    .map(share => "{share.block.region} from node {share.owner}")
    .join(", ")
}

// All that departed from the plan, or none if nothing did.
fn recovery_section(events: [Event]) -> Text? {
  var rows: List<List<Text>> = [["tick", "what happened"]]
  var crashed = Set<Address>(), pixels_rendered = 0, results_reused = 0
  for event in events {
    deed: Text = match event.action {
      :made(_) => continue
      :crashed(lost) => {
        crashed.add(event.actor)
        "crashes, losing {lost.with_noun("partial result", "partial results")}"
      }
      :gave_up_on(node) if crashed.has(:node(node)) => "gives up on node {node}"
      :gave_up_on(node) => "gives up on node {node}, which is in fact alive"
      :heard_again(node) => "hears from node {node} again"
      :reused(share) => {
        results_reused += 1
        whose: Text = if event.actor == :node(share.owner) {
          "its own"
        } else {
          "node {share.owner}'s"
        }

        "reuses {whose} {described(share.block)}"
      }
      :rebuilt(share) if share.block.depths.length() == 1 => {
        pixels_rendered += share.block.region.length()
        "renders {described(share.block)} in place of node {share.owner}"
      }
      :rebuilt(share) => "merges {described(share.block)} in place of node {share.owner}"
    }

    rows.push(["{event.tick}", "{name_of(event.actor)} {deed}"])
  }

  if rows.size == 1 { return none }

  reused = results_reused.with_noun("surviving partial result", "surviving partial results")
  rendered = pixels_rendered.with_noun("layer pixel", "layer pixels")
  "Recovery\n{unicode.format_table(rows, [:right])}Reused {reused}, and rendered {rendered} again.\n"
}

fn name_of(address: Address) -> Text {
  match address {
    :node(id) => "node {id}"
    :display => "the display"
  }
}

fn described(block: Block) -> Text {
  depths = if block.depths.length() == 1 { "depth" } else { "depths" }
  pixels = if block.region.length() == 1 { "pixel" } else { "pixels" }
  "{depths} {block.depths} of {pixels} {block.region}"
}

fn traffic_section(swap: Traffic, baseline: Traffic) -> Text {
  var rows: List<List<Text>> = [["", "this run", "central assembly"]]
  rows.push(traffic_row("messages", swap.messages, baseline.messages))
  rows.push(traffic_row("bytes in all", swap.total_bytes(), baseline.total_bytes()))
  for purpose in Purpose.all {
    rows.push(
      traffic_row("  {purpose.label}", swap.bytes_for(purpose), baseline.bytes_for(purpose))
    )
  }

  rows.push(
    traffic_row("bytes to the busiest machine", swap.busiest_bytes(), baseline.busiest_bytes())
  )

  total = percentage(swap.total_bytes(), baseline.total_bytes())
  busiest = percentage(swap.busiest_bytes(), baseline.busiest_bytes())
  "Traffic\n"
    + unicode.format_table(rows, [:left, :right, :right])
    + "Against central assembly with no faults: {total} of the bytes, and {busiest} at the busiest machine.\n"
}

fn traffic_row(label: Str, swap: Int, baseline: Int) -> List<Text> {
  [label, swap.with_commas(), baseline.with_commas()]
}

fn percentage(part: Int, whole: Int) -> Text { "{(200 * part + whole) / (2 * whole)}%" }

expect percentage(2, 3) == "67%"
