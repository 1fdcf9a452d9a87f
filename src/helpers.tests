// Protocols and settings for the other tests.
import ./arm { Patience }
import ./parser
import ./plan { Plan }
import ./protocol { Protocol, Standing }

// The step of a run that an arm is jammed in.
pub type StepNumber = Int where 1 <= it <= 80

// This outlasts each stall that's meant to clear, or to be ended by a cancel.
pub const long_patience = Patience { retry_every: 5s, limit: 30m }

// If every stall is for good, more tries would only make the test slower.
pub const short_patience = Patience { ..long_patience, limit: 1m }

// Each side of the rack and the chute has samples, a plate and a trough.
pub const deck = """
  samples 1 serum 8x12
  plate 2 assay 8x12
  trough 3 buffer
  tips 5 100uL 2-9,20-60
  waste 6
  trough 8 dye
  plate 9 standards 8x12
  samples 11 stock 8x12

  """

// Puts the transfers on that deck. Each is written without its first word.
pub fn protocol_of(transfers: [Str]) -> Protocol {
  parser.parse(deck + transfers.map(transfer => "transfer {transfer}\n").join(""))
}

// The same, for transfers that earlier runs have been at.
pub fn protocol_after(transfers: [(Str, Standing)]) -> Protocol {
  var protocol = protocol_of(transfers.map(((transfer, _)) => transfer))
  for at, (_, standing) in transfers { protocol.transfers[at].standing = standing }
  protocol
}

// Generated protocols have few wells, so that transfers often depend on each other.
pub table Place | well: Str {
  first_sample  | "serum:A1"
  second_sample | "serum:A2"
  first_well    | "assay:A1"
  second_well   | "assay:A2"
  far_well      | "standards:A1"
  reagent       | "dye"
}

type Microlitres = Int where 1 <= it <= 250
type Order = Int where 0 <= it < 720
type Capacity = Int where 150 <= it <= 400  // In microlitres.
type Spacing = Int where 1 <= it <= 2

pub data Wish { from: Place, to: Place, volume: Microlitres, touches: Bool, mixes: Bool }
type Wishes = List<Wish> where it.size <= 12
pub data Recipe { order: Order, spacing: Spacing, capacity: Capacity?, wishes: Wishes }

// Lays the deck out in any order, and keeps each transfer that the protocol's checks accept.
pub fn Recipe.protocol(self) -> Protocol {
  limit = if @capacity is some(capacity) { " {capacity}uL" } else { "" }
  var items: List<Text> = [
    "tips @ 100uL 3,5-20",
    "waste @",
    "samples @ serum 1x2",
    "plate @ assay 1x2{limit}",
    "plate @ standards 1x1{limit}",
    "trough @ dye",
  ]
  var text = "", order: Int = @order
  for position in 0..6 {
    choices = items.size
    text.add(items.remove(order % choices).replace("@", "{1 + position * @spacing}") + "\n")
    order /= choices
  }

  // This gives the protocol something to do, however many wishes are refused.
  text.add("transfer 150uL from serum:A1 to assay:A1\ntransfer 150uL from dye to standards:A1\n")
  for wish in @wishes {
    touch = if wish.touches { " touch" } else { "" }
    mix = if wish.mixes { " mix 2 x 1uL" } else { "" }
    longer = "{text}transfer {wish.volume}uL from {wish.from.well} to {wish.to.well}{touch}{mix}\n"
    _ = Plan.new(parser.parse(longer)) catch _ { continue }
    text = longer
  }

  parser.parse(text)
}
