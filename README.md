# assay

Schedules two pipetting arms over a shared plate deck. It checks a protocol, splits its transfers between the arms, runs both at once, changes their tips, and writes a timed audit log. The arms are simulated. A driver for a real instrument would provide the port in src/instrument.stet.

    stet build -o tmp/assay
    tmp/assay plan protocols/bradford.txt
    tmp/assay run protocols/bradford.txt --log tmp/first.jsonl --speed 20
    tmp/assay run protocols/bradford.txt --log tmp/second.jsonl --speed 20 --stall right:0-60

`plan` shows each tip's transfers and its arm, and moves nothing. `run` makes the transfers. `--stall right:0-60` jams the right arm for the first 60 seconds of the run, and `--stall right:30` jams it for good from second 30. An arm is given up on after `--stall-limit`, which is 30m by default. `--speed` shortens all of those times too.

The exit code is 0 if every transfer was made, 1 if some weren't, 2 if the command or the protocol was refused before anything moved, and 3 if the log or the output couldn't be written.

## Protocols
The deck comes first, with one thing in each column, and then the transfers. `#` starts a comment.

    samples 4 serum 8x12    # column, name, shape. Each well has a different sample.
    plate 9 assay 8x12      # This starts empty.
    trough 11 dye
    tips 6 200uL 1-40,49-96 # column, capacity, and the slots that have a tip
    waste 7

    transfer 2.5uL from serum:A1 to assay:A1
    transfer 250uL from dye to assay:A1 mix 3 x 150uL

Volumes are in nL, uL or mL. A mix is done in the destination, after the last piece.

## The audit log
`--log` names a new file, which gets a line of JSON for each entry, with its `time` in UTC. The entries also go to standard error.

| `msg` | Its fields |
|-|-|
| `run started`, `run ended` | how many transfers there are, and how they ended |
| `tip taken`, `tip discarded` | `arm`, `slot` |
| `arm stalled`, `arm resumed`, `arm stopped` | `arm`, and the `step` that it stalled in or the `reason` that it stopped |
| `transfer` | `transfer` (its number), `outcome`, `from`, `to`, `requested_nl`, `planned_arm`. If it was begun: `arm`, `slot`, `started`, `dispensed_nl`, `pieces`, `largest_piece_nl`, `mix_cycles` |

An `outcome` is `done`, `interrupted` or `not_started`. An interrupted transfer also has `in_tip_nl`. Its amounts are those that the arm confirmed, so they leave out a step that it stalled in and never finished.

## What's proved
- The scheduler never gives the arms the same column or neighboring ones, and of two arms that are ready to travel, it never tells both to wait.
- A tip's transfers all draw from one well, and only the last of them mixes. Given what its two wells hold, a transfer is refused if its tip would touch two samples.
- A slot is handed out only if it had a tip, and only once. There's a tip left for all the work that's waiting.
- Each piece fits the tip. The pieces never add up to more than was asked for, and add up to exactly that if the transfer is done.
- Each transfer belongs to exactly one tip, and each tip's work is handed out at most once. An arm logs each transfer that it begins once, and as done only if it was.

## What's only tested
- That the arms go only where the scheduler says, use the slot that they were given, and discard each tip before the next.
- Following samples from well to well, and reading the protocol.
- That the wells end up as if the transfers were made in order, and that every run ends.
- That transfers which were never begun are logged, and that the log reaches its file.

The tests run generated decks and protocols against a separate model of the deck, with stalls, cancels, and lost or late commands. They check the gap between the arms at every simulated step.
