# Reviews

## 2027-01-07, at 470ef1a
One bug was found.

### Bug: a resume changes a dilution that's made in a sample well or a trough, with no warning
With this in p.txt:

    samples 1 serum 1x1
    trough 2 water
    tips 3 200uL 1-96
    waste 4
    plate 20 assay 1x2
    transfer 50uL from serum:A1 to assay:A1
    transfer 100uL from water to serum:A1 mix 3 x 100uL
    transfer 50uL from serum:A1 to assay:A2

run:

    tmp/main run p.txt --log one.jsonl --speed 5 --stall right:10 --stall-limit 5s
    tmp/main run p.txt --log two.jsonl --speed 100 --resume one.jsonl

- **The right answer:** assay:A2 gets what an unbroken run would have given it, or else the transfer into it is skipped. Rule 12 in NOTES.md, which the ticket for resuming gave as a must, says that every `plate` well that no skipped transfer uses holds just what an unbroken run would have left.
- **What it did:** the first run ends with transfer 1 `interrupted` and `in_tip_nl` 50000, and that serum is lost. The second prints `0 skipped` and `3 done`, and exits with 0. It draws another 50uL of serum, and then adds the whole 100uL of water to what's left. So assay:A2 is too dilute, whatever serum:A1 began with. If that was 150uL, which is enough for all of it, assay:A2 is a third serum where it should be half.
- The same happens with a trough in place of serum:A1, and after an unconfirmed aspirate. It takes a protocol that draws from a sample well or a trough, later adds to it, and then draws again.
- The program does follow that ticket's list of what's skipped, which names only `plate` wells as sources. The list and rule 12 disagree here.

### For the owner to decide
Each of these was tried, and follows from a limit that README.md or NOTES.md names.
1. **A log that was saved over during its run can still be resumed, and wells are then dosed twice.** I copied the log 1 s into a run of protocols/bradford.txt at `--speed 30`, and wrote the copy back 3 s later, as an editor would. The run stopped with exit code 3, as it should. But `--resume` took that log with no warning, made 8 finished transfers again, and went to slots that were empty. README.md says only that editing the log stops the run. Should such a log be refused, or should README.md and the error say never to resume it?
2. **Resuming one log twice, or while its run is going, doses wells twice.** Two resumes of one jammed log each made the same 11 transfers. Repeating the command with a new `--log` is all that it takes. README.md warns of it.
3. **A resume doesn't notice a changed mix.** With the mixes taken off the dye's transfers, the rest was planned without them, and with no warning. README.md says so, and says the same of a touch.
4. **Duplicates with `touch` get a tip each if their wells already have water or dye.** That's the open question in NOTES.md, and the safe choice.
5. **Sample wells and troughs can't be given a capacity.** 50mL of water into serum:A1 is accepted.

### What else was tried, with nothing wrong
- 2,000 random decks and protocols, with touches, mixes and capacities, against a separate model. Each went through up to six runs of the built program, with stalls, SIGINT, SIGTERM and SIGKILL, and was resumed each time. I checked refusals, order, pieces, `touched_nl`, slots, what each tip met, skips and exit codes. That model doesn't follow concentrations.
- Odd volumes, well names, white space and line breaks, a misplaced `touch`, no transfers, and extreme speeds and stall limits.
- SIGHUP with and without `nohup`, Ctrl-C through `tee`, a pause of 12 s, and closed or full output. The log copied, linked, touched and appended to during a run.
- Old logs that were cut short, doubled, holed, in CR LF or behind a link, and `--log` naming a link.
- 65,535 tips, both independent and in one chain. Each plans in 0.1 s, runs in 15 to 20 s at top speed, and is read for a resume in 0.2 s.

A real power cut wasn't tried.
