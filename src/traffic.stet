// Counts what would cross the wire. Messages are passed as values, and this is the size that each
// would have in a simple format. The swap and central assembly are both measured by it.
import ./message { Address, Envelope, Message }
import ./piece { Piece }
import ./span { Block }

// The kind of message, its sender and the block that it's about.
const header_bytes = 16

// Empty pixels aren't sent. Each run of other pixels begins with its offset and its length.
const run_bytes = 4

// A single slice counts as merged if it has several of a shot's layers.
fn is_merged(piece: Piece) -> Bool {
  depths = piece.block.depths
  depths.length() > 1 or piece.scene.has_several_layers_at(depths.start)
}

fn piece_bytes(piece: Piece) -> Int {
  has_lengths = is_merged(piece)
  places = piece.contents.places
  var total = 0
  for i, pixel in piece.contents.pixels {
    if i == 0 or places[i] - places[i - 1] > 1 { total += run_bytes }
    digits = pixel.bytes_per_number()
    total += 2 * digits  // Its light, and what it lets through.

    // In a merged piece it also says how long those are, which gives its scale.
    if has_lengths {
      total += if digits < 128 { 1 } else { 2 }
    }
  }

  total
}

// A strip leaves out its black pixels in the same way, unless that would make it longer.
fn strip_bytes(shades: [u8]) -> Int {
  var total = 0, is_in_run = false
  for shade in shades {
    if shade > 0 {
      if not is_in_run { total += run_bytes }
      total += 1
    }

    is_in_run = shade > 0
  }

  min(total, shades.size)
}

fn bytes_of(message: Message) -> Int {
  // However much of a strip is black, only its other pixels can add to what it costs. Each of those
  // is paid for, and a strip never costs more than a byte for every pixel.
  claim if message is :strip(strip) {
    lit = strip.shades.count(shade => shade > 0)
    lit <= result - 16 <= min(5 * lit, strip.shades.size)
  }

  header_bytes + match message {
    :ask(_) | :alive => 0
    :piece(piece) => piece_bytes(piece)
    :strip(strip) => strip_bytes(strip.shades)
  }
}

pub table Purpose | label: Str {
  pieces          | "partial results"
  strips          | "finished strips"
  repeats         | "results sent again"
  control         | "requests and signs of life"
}

// A message counts when it's sent, whether or not it arrives.
pub type Traffic {
  pub readonly messages: Int = 0,
  by_purpose: Map<Purpose, Int> = Map(),
  by_receiver: Map<Address, Int> = Map(),
  results_sent: Set<(Address, Address, Block)> = Set(),
}

pub fn Traffic.new() -> Traffic { Traffic {} }

pub fn Traffic.count(edit self, envelope: Envelope) {
  purpose: Purpose = match envelope.message {
    :ask(_) | :alive => :control
    :piece(piece) => if @record(envelope, piece.block) { :pieces } else { :repeats }
    :strip(strip) => {
      block = Block { depths: strip.scene.depths(), region: strip.region }
      if @record(envelope, block) { :strips } else { :repeats }
    }
  }

  bytes = bytes_of(envelope.message)
  @messages += 1
  @by_purpose.get_or_insert(purpose, 0) += bytes
  @by_receiver.get_or_insert(envelope.to, 0) += bytes
}

// Returns false if this sender has sent the block to this receiver before.
fn Traffic.record(edit self, envelope: Envelope, block: Block) -> Bool {
  @results_sent.add((envelope.from, envelope.to, block))
}

pub fn Traffic.bytes_for(self, purpose: Purpose) -> Int { @by_purpose.get(purpose) else 0 }

pub fn Traffic.total_bytes(self) -> Int { @by_purpose.values().sum() }

// The most that was sent to any one machine, which is what limits how fast a picture can be made.
pub fn Traffic.busiest_bytes(self) -> Int { @by_receiver.values().max() else 0 }
