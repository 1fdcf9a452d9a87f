# Notes

## Rules that must always hold
1. The arms are never in the same column or in neighboring ones, even while one is moving or stalled.
2. No tip touches two different samples, and a tip never carries one liquid back into another's source.
3. No arm takes a tip from an empty rack slot.
4. No piece of a transfer is more than a tip holds, and the pieces add up to exactly what I asked for. They're the same with `touch` as without it.
5. No well ever holds more than the capacity that I gave it, whichever arm gets there first.
6. Every well ends up as it would have if one arm had made my transfers in the order that I wrote them. After resumes, once nothing is left, every `plate` well that no skipped transfer uses has that same volume and concentration.
7. However often a run breaks off and is resumed from its latest log, no well gets any part of a transfer twice, and the rules for tips, slots and capacity hold across all those runs together. No two runs that resume a log by the same name both move an arm.
8. Every transfer in my protocol is in the log exactly once, and the log says truly what became of it. It never presents an amount as certain when it isn't.
9. However a run ends, even by a power cut, the saved log names every well that an arm drew from or dispensed into.
10. The arms never wait for each other forever, and a stall that clears costs only time.
11. Nothing that an arm does waits on the screen.

## Other rules

### Protocols
- Lines end in LF or CR LF. A comment with any other kind of line break in it is refused, since it could hide a transfer.
- Columns, slots, mix cycles and wells in a row go up to 65,535, and rows from A to Z.
- The deck has one tip rack and one waste chute. A protocol that needs more tips than the rack has is refused before anything moves.
- A protocol is refused if it draws or mixes more than a `plate` well holds by then, or mixes more than a tip holds. Troughs and sample wells are taken to have enough.
- A well may be filled exactly to its capacity. Drawing from it makes room for later transfers, and doesn't excuse an earlier one. A well with no capacity isn't checked for overflowing.
- A pool of two samples isn't one sample. A protocol is refused if it touches off in that well or mixes it, from the transfer that brings the second sample on, or if it then draws from it.
- A well keeps its sample even after it's emptied. A sample that's diluted or given reagent is still the same sample.

### Tips and pieces
- Unless a piece is touched off, it's dispensed from above, so one tip may give a reagent to wells of different samples.
- One arm makes all the transfers that share a tip. In a resumed run, two transfers are neighbors if all those between them are done or skipped.
- A well is dry only if it's on a `plate` and has never been given anything, in this run or an earlier one. One that's been emptied is still wet with what it held.
- Each trough and each sample well starts with its own liquid, and a liquid stays the same wherever it's moved. Each time that two different ones meet, they make a new one, so a dilution is neither its sample nor its water.
- A transfer is split into as few pieces as will do, which differ by at most 1 nL.
- Transfers may run out of order if they share no well, or only draw from the same one. No time between them is promised.

### Arms and stalls
- An arm holds both columns while it moves between them, and the arms can't pass each other. They park three columns past the ends of the deck.
- An arm that doesn't answer within 10 s counts as stalled, and its step is asked for again each second. It's given up on only when a try that began after the stall limit has failed.
- Transfers wait with a stalled arm if it has begun to take their tip. Its others move to the other arm, if that can reach their wells, the rack and the chute.
- If an arm that's been given up on blocks the other, that one drops the rest of its tip's transfers and goes on to what it can reach. But if it has liquid in its tip, or can't reach the chute, it stops.
- One kind of screen can still hold up the arms: a terminal that the program isn't allowed to open again, as after `su`, if it stops taking output partway through a write.

### The log, and stopping
- A transfer counts as begun once its arm has the tip and has made those before it. So one that's `interrupted`, or has only its `pipetting` entry, may have moved nothing.
- An arm that has begun a transfer waits where it is until its `pipetting` entry is on disk, with every entry before it. If a signal comes first, or the entry can't be saved, the transfer is `interrupted` with nothing drawn.
- Ctrl-C, SIGTERM and SIGHUP stop each arm after its current step. The log is completed, and the program then ends by that signal. A second Ctrl-C doesn't hurry that, unless the program is stuck on a dead mount, when it kills it. Once the log is complete, any further signal ends the program without waiting for the screen to be read.
- After any kill, a power cut or a stop that takes over 30 s, the log has no `run ended`, and lacks the `transfer` entries of those that hadn't ended or been saved. A power cut may also leave its last lines torn.
- If the log can't be saved, the arms stop as they do at a signal, and the remaining entries go only to standard error.
- A changed log ends the run in that way too, at the first entry after the change. If its `.spent` file can't be made, as when its folder has gone, the error says so.
- If a write to the log has taken over 10 s, as when another program has it locked, the arms pause until it's saved, however long that takes.
- The log's times are real ones, whatever `--speed` is.

### Resuming
- A log that has only part of what its run carried over is refused. Once all of that is on disk, the old log is spent, even if a signal has come or nothing is left to make.
- If the old log can't be marked as spent, the new one is still completed, with all that's left as `not_started`. If that's because another run has spent it, the new log is marked as spent too, since resuming it would repeat that run's transfers.
- Anything named like a `.spent` file counts as one, even if it's empty or can't be read.
- A resumed `run` prints its counts before its entries. If that fails, nothing moves, and its log is left empty. It allows a tenth of a second for that to fail, and if the output is only being held, the arms then start.
- Only a transfer that an earlier run began counts as left to finish. It has `earlier_nl` even if that's 0, and one that was never begun has none.
- A transfer that lacks no volume still gets a tip for its mix, and its source isn't visited. If it has `touch`, its `touched_nl` is 0.
- When an old log is checked, a transfer must wait for each earlier one that shares a well with it, unless both only draw from it. Sharing a tip doesn't count.
- A `pipetting` entry has no number, so it's taken to be for the first transfer between its wells that the log hasn't yet accounted for.
- A line of an old log is unreadable if it isn't JSON with a `msg`, and an unknown `msg` is passed over. A log is also refused if an entry lacks a field, if it has a second `run started` or a second `transfer` entry for one transfer, or if it shows more dispensed than was requested.
- The log cuts a well's name off at 1,000 bytes, so a log with a longer one no longer matches its protocol, and is refused.
