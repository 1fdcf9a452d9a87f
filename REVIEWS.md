# Reviews

## 2027-01-07, at 470ef1a
One bug was found.

### Bug: a resume changes a dilution that's made in a sample well or a trough, with no warning
With this in p.txt:

    samples 1 serum 1x1
    trough 2 water
    tips 3 200uL 1-96
    waste 4
    plate 20 assay 1x2
    transfer 50uL from serum:A1 to assay:A1
    transfer 100uL from water to serum:A1 mix 3 x 100uL
    transfer 50uL from serum:A1 to assay:A2

run:

    tmp/main run p.txt --log one.jsonl --speed 5 --stall right:10 --stall-limit 5s
    tmp/main run p.txt --log two.jsonl --speed 100 --resume one.jsonl

- **The right answer:** assay:A2 gets what an unbroken run would have given it, or else the transfer into it is skipped. Rule 12 in NOTES.md, which the ticket for resuming gave as a must, says that every `plate` well that no skipped transfer uses holds just what an unbroken run would have left.
- **What it did:** the first run ends with transfer 1 `interrupted` and `in_tip_nl` 50000, and that serum is lost. The second prints `0 skipped` and `3 done`, and exits with 0. It draws another 50uL of serum, and then adds the whole 100uL of water to what's left. So assay:A2 is too dilute, whatever serum:A1 began with. If that was 150uL, which is enough for all of it, assay:A2 is a third serum where it should be half.
- The same happens with a trough in place of serum:A1, and after an unconfirmed aspirate. It takes a protocol that draws from a sample well or a trough, later adds to it, and then draws again.
- The program does follow that ticket's list of what's skipped, which names only `plate` wells as sources. The list and rule 12 disagree here.

### For the owner to decide
Each of these was tried, and follows from a limit that README.md or NOTES.md names.
1. **A log that was saved over during its run can still be resumed, and wells are then dosed twice.** I copied the log 1 s into a run of protocols/bradford.txt at `--speed 30`, and wrote the copy back 3 s later, as an editor would. The run stopped with exit code 3, as it should. But `--resume` took that log with no warning, made 8 finished transfers again, and went to slots that were empty. README.md says only that editing the log stops the run. Should such a log be refused, or should README.md and the error say never to resume it?
2. **Resuming one log twice, or while its run is going, doses wells twice.** Two resumes of one jammed log each made the same 11 transfers. Repeating the command with a new `--log` is all that it takes. README.md warns of it.
3. **A resume doesn't notice a changed mix.** With the mixes taken off the dye's transfers, the rest was planned without them, and with no warning. README.md says so, and says the same of a touch.
4. **Duplicates with `touch` get a tip each if their wells already have water or dye.** That's the open question in NOTES.md, and the safe choice.
5. **Sample wells and troughs can't be given a capacity.** 50mL of water into serum:A1 is accepted.

### What else was tried, with nothing wrong
- 2,000 random decks and protocols, with touches, mixes and capacities, against a separate model. Each went through up to six runs of the built program, with stalls, SIGINT, SIGTERM and SIGKILL, and was resumed each time. I checked refusals, order, pieces, `touched_nl`, slots, what each tip met, skips and exit codes. That model doesn't follow concentrations.
- Odd volumes, well names, white space and line breaks, a misplaced `touch`, no transfers, and extreme speeds and stall limits.
- SIGHUP with and without `nohup`, Ctrl-C through `tee`, a pause of 12 s, and closed or full output. The log copied, linked, touched and appended to during a run.
- Old logs that were cut short, doubled, holed, in CR LF or behind a link, and `--log` naming a link.
- 65,535 tips, both independent and in one chain. Each plans in 0.1 s, runs in 15 to 20 s at top speed, and is read for a resume in 0.2 s.

A real power cut wasn't tried.

## 2027-01-07, at 0932524
No new bug was found. The one above is still there. This review looked where that one didn't.

### For the owner to decide
Each of these was tried. The numbers go on from the list above.

6. **A log that's moved or removed during its run is replaced by an empty one, which looks as if nothing had moved.** I resumed a jammed run of protocols/bradford.txt at `--speed 30`, and ran `gzip` on the new log 3 s in. The run stopped with exit code 3, as it should, but left a new, empty file under the log's name. `--resume` refuses that for having no `run started`, just as it does when a run broke off before anything moved. For that case README.md says that the log before is still the latest. I resumed that one, and 10 finished transfers were made again, with no warning. Should the run leave no such file, or should the error say that the arms have moved?
7. **The arms stop for as long as nobody reads standard error, and README.md doesn't say so.** With `2>&1` into a pipe that wasn't being read, as with `less`, a run of 384 transfers stood still after 210 until it was read. Ctrl-S in the terminal does the same, so one stray key could hold up an overnight assay. After 20 s of that, the log also had `arm stalled` for an arm with nothing wrong. Both runs went on to finish. Should the arms go on while the screen is held?
8. **Pausing a run and then stopping it can cost a well.** I paused one with SIGSTOP for 12 s during a dispense, and then sent SIGTERM and SIGCONT, as Ctrl-Z and `kill %1` would. No stall was asked for, but the dispense was logged as stalled and `unconfirmed`, so the resume skipped it. That follows from the 10 s rule in NOTES.md, and is the safe choice.
9. **A sample that's kept in a trough isn't protected.** With a control serum in `trough 2 control`, mixing it into a well that has `serum:A1` is accepted, so one tip meets both. As `samples 2 control 1x1` it's refused. README.md mentions this only under "Where the proofs stop". Should "Protocols" say to declare such a liquid with `samples`?
10. **A mistyped well can pool two samples with no warning.** With `serum:B1 to assay:A1` in place of `serum:B1 to assay:B1` in protocols/bradford.txt, all 28 transfers are made, and the exit code is 0. NOTES.md allows a pool. Should `plan` point one out?
11. **If `--resume` is given twice, the last one is used with no warning.** `--resume three.jsonl --resume one.jsonl` went by the older log, and made 11 finished transfers again. This is another way into item 2, and one that could be refused.

### What else was tried, with nothing wrong
- 3,000 random protocols, in 5,490 runs of the built program, against a separate model that follows concentrations exactly. They had stalls, partly made steps, `--fresh-rack`, and logs torn as by a power cut, and were resumed until nothing was left. I checked each well's makeup, capacities, slots, what a tip carried back, exit codes, and that `run` dispenses what `plan` showed. Eight ended with a wrong well, and each of those had lost liquid from a sample well or a trough that was later added to, as in the bug above.
- A failing disk: an error from each sync of a run in turn, and a limit on the file's size at 150 points. Each log that had liquid to account for was resumed with no second dose and no empty slot. Also disks without extended attributes or locks. The log and its folder are both synced.
- The log locked for 16 s and 37 s, with and without a signal, and given other permissions. A second run with the same `--log`.
- A real terminal that was closed, or was given 40 Ctrl-Cs. SIGQUIT, and signals while the output was held.
- Logs with odd names, files read from pipes, the protocol and the log swapped, a doubled protocol, one in UTF-16, and well names of up to 1,000 bytes.
- A million transfers plan in 2 s. 65,000 on one tip, 60,000 between the same two wells, and a tip that waits for 30,000 others each run in 25 s or less at top speed, and are read for a resume in under 0.5 s. A deck of 65,525 plates plans in 0.1 s.

A real power cut wasn't tried.
