// Protocols for the other tests.
import ./parser
import ./protocol { Protocol }

// Each side of the rack and the chute has samples, a plate and a trough.
pub const deck = """
  samples 1 serum 8x12
  plate 2 assay 8x12
  trough 3 buffer
  tips 5 100uL 2-9,20-60
  waste 6
  trough 8 dye
  plate 9 standards 8x12
  samples 11 stock 8x12

  """

// Puts the transfers on that deck. Each is written without its first word.
pub fn protocol_of(transfers: [Str]) -> Protocol {
  parser.parse(deck + transfers.map(transfer => "transfer {transfer}\n").join(""))
}
