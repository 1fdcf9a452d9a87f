# assay

This program runs a protein assay on a liquid handler whose two pipetting arms share one rail. You write a protocol, which lists what's on the deck and the transfers to make. The program checks it, splits the transfers between the arms, runs both at once, changes their tips, and writes a timed audit log. If a run breaks off, it can be resumed from that log.

The arms are simulated. A driver for a real instrument would provide the port in src/instrument.stet.

## A first run
Build the program with `stet build -o tmp/assay`, and run these commands from the project's folder. This protocol puts two sera into wells of their own, and adds dye to each.

    $ cat protocols/two_sera.txt
    # What's in each column of the deck.
    samples 1 serum 8x12
    plate 2 assay 8x12 360uL
    trough 4 dye
    tips 6 200uL 1-96
    waste 7

    # Each serum gets a well, and then some dye.
    transfer 5uL from serum:A1 to assay:A1
    transfer 5uL from serum:B1 to assay:B1
    transfer 250uL from dye to assay:A1
    transfer 250uL from dye to assay:B1

`plan` checks the protocol, and shows each tip's transfers and its arm. It moves nothing.

    $ tmp/assay plan protocols/two_sera.txt
    tip 1, left arm
      1. 5uL from serum:A1 to assay:A1
    tip 2, left arm
      2. 5uL from serum:B1 to assay:B1
    tip 3, right arm, after tip 1, 2
      3. 250uL from dye to assay:A1 in 2 pieces
      4. 250uL from dye to assay:B1 in 2 pieces
    4 transfers, using 3 of 96 tips

`run` makes the transfers, and writes the audit log to a file that mustn't exist yet. With `--speed 20`, this takes about two seconds. It also shows each of the log's entries on standard error, and those are left out here.

    $ tmp/assay run protocols/two_sera.txt --log tmp/first.jsonl --speed 20
    transfers: 4 done, 0 interrupted, 0 not started

The exit code is 0 if every transfer of the protocol has been made, and 1 if some haven't. It's 2 if the command, the protocol or an old log was refused before anything moved, and 3 if the log, a `.spent` file or the output couldn't be written.

You can make a simulated arm stall. `--stall right:0-60` jams the right arm for the first 60 seconds of the run, and `--stall right:30` jams it for good from second 30. An arm is given up on after `--stall-limit`, which is 30m by default. `--speed` shortens all of those times too.

## Protocols
The deck comes first, with one thing in each column, and then the transfers. A comment starts with `#`. There's a longer example in protocols/bradford.txt.

    samples 4 serum 8x12      # column, name, shape. Each well has a different sample.
    plate 9 assay 8x12 360uL  # This starts empty. Its wells' capacity is optional.
    trough 11 dye
    tips 6 200uL 1-40,49-96   # column, capacity, and the slots that have a tip
    waste 7

    transfer 2.5uL from serum:A1 to assay:A1 touch
    transfer 250uL from dye to assay:A1 mix 3 x 150uL

Volumes are in nL, uL or mL, and have to come to whole nanolitres, as `5.0nL` and `2.5uL` do. A mix is done in the destination, after the last piece. A protocol is refused at the first transfer that would take a well past its plate's capacity.

Two mistakes aren't caught for you:
- **Declare a control serum with `samples`,** as in `samples 9 control 1x1`. A trough's liquid doesn't count as a sample, so one tip may meet both it and a sample.
- **Check the plan for a mistyped well.** Two samples may be pooled in one well with no warning.

The word `touch` comes after the destination and before any mix. The last piece is then dispensed with the tip lowered into the well's liquid, or onto its floor if it's dry, so that no drop hangs on the tip. A protocol is refused if that would put a tip in two different samples.

Neighboring transfers from one source share a tip until one of them mixes. They may touch it off in dry wells, or in that source's own liquid. After a touch in any other liquid the tip is discarded, since it would carry that back to the source. **So to save tips, put the serum in before the dye.**

## Resuming a run
If a run ends with transfers left to make, follow these steps.

1. Make sure that the program has exited.
2. Take off any tips, and park the arms.
3. Find the latest log. If the run was itself a resume, that's the one that it wrote.
4. Give `plan` the same protocol, with `--resume` and that log. Add `--fresh-rack` if you've just refilled the rack as the `tips` line has it.
5. Read the transfers that it lists as skipped. No resume will make those, so their wells are yours to deal with.
6. Give `run` the same protocol and options, and a new name for `--log`. It lists what's skipped again, and then makes what's left.

To try that, jam an arm for good in the first of these commands, and finish the assay with the other two.

    tmp/assay run protocols/bradford.txt --log tmp/jammed.jsonl --speed 20 --stall left:40 --stall-limit 1m
    tmp/assay plan protocols/bradford.txt --resume tmp/jammed.jsonl
    tmp/assay run protocols/bradford.txt --resume tmp/jammed.jsonl --log tmp/rest.jsonl --speed 20

### The limits of resuming
The program can't catch these mistakes, and each of the first four can dose wells twice.
- **Don't resume a log whose run is still going.**
- **If you move or copy a log, take its `.spent` file along.** That file is what keeps a log from being resumed twice, and it goes by the log's name.
- **If a resumed run broke off before anything moved, resume only one of its two logs.** Try `plan` on the newer one. If that's refused, the older one is still the latest. If neither is refused, they're one log under two names, and resuming the newer doesn't spend the older. So choose one, and make an empty `.spent` file for the other.
- **Give `--resume` only once.** If it's given twice, the last one is used, with no warning.
- **Don't change the protocol.** The log holds only the number of transfers, and the wells and volume of those with an entry. Other changes, such as to a mix or a touch, aren't noticed.

These can leave you with work to do by hand.
- **Pausing the program for over 10 s and then stopping it can leave a well in doubt,** as after Ctrl-Z and `kill`. The step that was under way counts as stalled, and a resume may skip its transfer.
- **A log that was moved, removed or edited during its run can't be resumed.** You must then work out the rest by hand.
- **On some disks, a power cut can leave a hole in the log,** by losing the start of its last write and keeping the end. That log is refused, and you must then work out the rest by hand.

### What a resume does
A resume never changes the old log, but a log can be resumed only once. It's *spent* if there's a file with its name plus `.spent`, such as `old.jsonl.spent`. `plan` and `run` then refuse to resume it, and show that file's first line, and `--log` can't have its name. A resumed `run` makes that file before an arm moves, with the new log's name in it, so it has to be able to write in the old log's folder. If it can't, or the file is there by then, nothing moves, and the exit code is 3.

- A transfer that's done isn't made again, and one that wasn't begun is made whole. An interrupted one gets the volume that it still lacks, perhaps none, and then its whole mix. A touch is for the last piece of what's left, if there's any. What was in its tip is lost.
- A transfer is skipped if it has a `pipetting` entry and no `transfer` entry, or an unconfirmed dispense or mix. So is one that ended with liquid in its tip, or an unconfirmed aspirate, if its source is a `plate` well or any later transfer adds to its source.
- A later transfer is skipped too if it shares a well with a skipped one, unless both only draw from it. Once skipped, it's always skipped, and `run` exits with 1.
- A slot counts as empty if an earlier run took its tip, or stalled taking it. For each log with no `run ended`, so do the two lowest slots that would still have had one. With `--fresh-rack`, no slot counts as empty.

A resume is refused if too few tips remain for what's left. It's also refused if the old log can't be read, has no `run started`, has an unreadable line before a readable one, differs from the protocol, shows transfers out of order, or has totals in `run ended` that disagree with its `transfer` entries.

## The audit log
`--log` names a new file, which gets a line of JSON for each entry, with its `time` in UTC. The entries also go to standard error. If nobody is reading that, as after Ctrl-S or behind `less`, the arms go on and the file is saved. Standard error gets every entry, in order, once it's read again, and the program waits for that before it exits. Read or copy the file during a run if you like, but don't move, remove or edit it. That stops the run with exit code 3 and marks the log as spent, and since the arms may have moved, you must then work out the rest by hand.

| `msg` | Its fields |
|-|-|
| `run started`, `run ended` | how many transfers there are, and how they ended. A resumed run starts with the old log's name in `resumes`, and the number of entries that it has `carried_over` |
| `tip taken`, `tip discarded` | `arm`, `slot` |
| `arm stalled`, `arm resumed`, `arm stopped` | `arm`, and the `step` that it stalled in or the `reason` that it stopped |
| `slot empty` | `slot`, which an earlier run has or may have emptied |
| `left to finish` | the `number`, `from`, `to`, `requested_nl` and `earlier_nl` of a transfer that an earlier run interrupted |
| `pipetting` | `arm`, `slot`, `from`, `to` |
| `transfer` | `transfer` (its number), `outcome`, `from`, `to`, `requested_nl`. Unless it was done earlier or skipped: `planned_arm`. If it was left to finish: `earlier_nl`. If this run began it: `arm`, `slot`, `started`, `dispensed_nl`, `pieces`, `largest_piece_nl`, `mix_cycles`, and if it has `touch`, `touched_nl` |

A transfer that's begun gets one `pipetting` entry, which is safely on disk before the arm draws any of it. So after a kill or a power cut, look for an arm's last `pipetting` entry. If no `transfer` entry of that arm follows it, its two wells are in doubt.

An `outcome` is `done`, `interrupted` or `not_started`. An interrupted transfer also has `in_tip_nl`. Its amounts are those that the arm confirmed. If the arm was given up on, or the run was stopped, while it was stalled in a step that moves liquid, the entry also has `unconfirmed`, which is `aspirate`, `dispense` or `mix`, and that step's volume as `unconfirmed_nl`. The arm may have made none, some or all of that step.

`touched_nl` is the last piece's volume if the arm confirmed it, and else 0. It's part of `dispensed_nl`. A stall in a touch is logged as one in any other dispense.

In a resumed run, an `outcome` may also be `done_earlier` or `skipped`. Those entries, `left to finish` and `slot empty` are the ones that are carried over. They come first, and are on disk before an arm moves, so the new log alone is enough for the next resume. `earlier_nl` is the total that earlier runs dispensed, `requested_nl` is still the protocol's, and the other amounts are this run's.

## What's proved and what's tested
The compiler proves these rules for every protocol, once it has been read:
- The rail never gives the arms the same column or neighboring ones, and an arm goes only where the rail allows.
- No tip meets two different samples, and no slot is handed out unless it has a tip.
- Each piece fits the tip, and the pieces of a finished transfer add up to exactly what was asked for.
- Every transfer is logged, whether the run finishes, stalls or is canceled.
- A resume begins no transfer that counts as done or skipped.

The rail, the handing out of work and an arm are each proved alone, so a whole run of both arms is only tested. So are reading a protocol or an old log, the words of each entry, getting the log onto the disk, and that every run ends. The rest of this page gives the details.

### What's proved
**The arms keep apart.**
- The rail never gives the arms the same column or neighboring ones, even while one is moving or stalled.
- An arm is sent only into a column that the rail has given it, and frees the one behind only once it has confirmed the move. It takes a tip, pipettes and discards only when the rail says that it's in the right column.

**Tips.**
- In a protocol that's accepted, the transfers that share a tip can't meet two different samples, however those are carried from well to well. They all draw from one well, and only the last of them may mix.
- A tip goes on to another transfer after a touch only if that well was dry, or had just the same samples and reagents as the tip's source.
- A slot is handed out only if it had a tip, and only once. There's a tip left for all the work that's waiting.
- An arm takes the tip that it was handed, and uses it only for that tip's transfers, in their own wells. It takes no other until it has confirmed the discard.

**Volumes.**
- Each piece fits the tip. The pieces that an arm confirms, in this run and in those that the old log records, never add up to more than was asked for. If the transfer is done, they add up to exactly that, and it has been mixed as often as was asked.
- A piece is touched off if, and only if, it's the last of a transfer with `touch`. The pieces are the same with it as without it.
- In a protocol that's accepted, no well goes past the capacity on its `plate` line when the transfers are made in the order written.

**Order.**
- A tip's transfers are made in order. They aren't handed to an arm until every earlier tip that uses one of their wells has made all its transfers, unless both tips only draw from that well. That holds in a run that's cut short too.

**The log.**
- Whether a run finishes, stalls or is canceled, every transfer that was left to it is logged. One that no arm began is logged once, and one is logged as not started only if it has no other entry.
- Each transfer that's left belongs to exactly one tip, and each tip's work is handed out at most once. An arm logs each transfer that it begins once, and as done only if it was. The entry is made from the arm's own record: its tip's slot, the volume that it confirmed, and any step that it was asked for and never confirmed.
- An arm logs `pipetting` once for each transfer that it begins, before that transfer's own entry. It makes no step of the transfer until it's told that the log so far is saved, and a write counts as saved only once it has been synced. Keeping track of which entries have been saved is only tested.
- A tip is logged as taken or discarded if, and only if, the arm has confirmed that.

**Resuming,** from the old log as it was read.
- No arm begins a transfer that counts as done or skipped.
- An interrupted transfer is left to finish only if it has no unconfirmed dispense or mix. If it draws from a `plate` well, or from one that a later transfer adds to, it must also have ended with an empty tip and no unconfirmed aspirate. Its entry gets it skipped for no other reason. All that its runs have dispensed then counts toward its volume.
- A skip spreads to just those later transfers that share a well with a skipped one, unless both only draw from it. It never spreads to one that counts as done or partly made, though a partly made one is skipped if a later run leaves it in doubt.
- In a log that's accepted, no transfer counts as done or partly made unless all that it has to wait for are done.
- The slots that count as empty are those that were read as used, and if the run didn't end, the two lowest of the rest. The rack loses just the slots that the new log carries over.
- What earlier runs made of each transfer, and each empty slot, is passed to the new log before the arms start. The old log is marked as spent only once the run is told that the log so far is saved, and no arm starts unless this run was the one to make that file.
- No file is changed but by making a new one, or in the one function that adds to the run's log.

**Waiting.**
- Of two arms that are ready to travel, the rail never tells both to wait. While work is waiting and none is under way, there's some that one of two working arms may begin.
- The arms, and the task that saves the log, never write to standard output or standard error. They only add to a queue.

### Where the proofs stop
- The rail, the handing out of work, and an arm are each proved alone. No proof follows both arms through a run, so it takes those parts together to show that they never meet, or never both make a transfer.
- The proofs end at the steps that are sent to the arms. They take it that each arm starts parked, makes a numbered step only once, and confirms it only when it's made.
- They take it that dispensing from above touches nothing, and that a trough starts with no sample in it.
- They end at the calls of src/audit.stet too, and don't cover the words of an entry.
- They start from the protocol as it was read. Of the reading, only the numbering of the transfers is proved.
- No proof follows a log from the run that writes it to the one that reads it.
- They cover the volume that a transfer delivers, and not its concentration.
- They don't show that a good protocol is accepted, that a run ends, or that it never panics.

### What's checked at run time
The program panics if an arm would enter a column that isn't clear, or would finish work that wasn't begun.

### What's only tested
These are tested, and not proved:
- Reading the protocol, accepting a good one, and refusing to draw or mix more than a well holds, or to mix more than a tip holds. That an overflow is refused at its first line, and a full well isn't.
- That duplicates do share a tip when they're touched off in dry wells or in their source's liquid, and that a tip is discarded after a touch in a different blend of the same samples and reagents.
- That the wells end up as if the transfers were made by hand, in order, and that in a run that's cut short each well has had just the start of that. That no well overflows when two arms share the work.
- That each new step gets a new number, so that an arm doesn't take it for one that it has made.
- That every run ends, that a stall which clears costs only time, when work moves to the other arm, and when an arm is given up on.
- That each entry's fields say what the arm really did, the entries for stalls and stops, the totals, and the exit code.
- That the log reaches its file, with the right times, even after a signal. That a power cut at any step would leave each well that was used in the log. That the arms pause if the file is held up, and stop if it's changed or can't be saved.
- That the arms go on while a pipe, a socket or a terminal is held, and that it then gets every entry in order.
- Reading an old log: which transfer or slot each entry is about, passing that to the rules above, `--fresh-rack`, which logs are refused, and that a true one isn't. That a transfer isn't skipped without cause.
- That a spent log or name is refused, and that a changed log is marked as spent. That of two resumes at once only one moves, and that nothing is made twice whichever logs are resumed.
- That over a chain of broken and resumed runs, no well gets any part of a transfer twice, the wells that no skipped transfer uses end up as if by hand, the `plate` wells among them with the same volume and concentration, and the rules for tips, slots and capacity hold.

The tests run generated decks and protocols against a separate model of the deck, with stalls, cancels, and lost or late commands. They check the gap between the arms at every simulated step, and replay each arm's log against the steps that the model saw. They also break runs off, drop the ends of their logs and resume them on the same model.
