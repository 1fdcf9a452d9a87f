# Notes

## Open questions
- **Is a pool of two samples one sample?** SPEC.md doesn't say, so the safer reading holds. A protocol may dispense two samples into one well, since dispensing touches nothing, but it's refused if it then mixes that well or draws from it.
- **Which instrument?** SPEC.md names none, so `run` drives simulated arms.
- **What does the log say of a transfer that couldn't be made?** It still appears once, as `interrupted` or `not_started`.

## Rules that must always hold
1. The arms are never in the same column or in neighboring ones, even while one is moving or stalled.
2. No tip touches two different samples, and a tip never carries one liquid back into another's source.
3. No arm takes a tip from an empty rack slot.
4. No piece of a transfer is more than a tip holds, and the pieces add up to exactly what I asked for.
5. Every transfer in my protocol is in the log exactly once, and the log says truly what became of it.
6. Every well ends up as it would have if one arm had made my transfers in the order that I wrote them.
7. The arms never wait for each other forever, and a stall that clears costs only time.
