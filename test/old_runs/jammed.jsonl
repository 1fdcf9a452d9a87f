{"time":"2027-01-07T14:07:02.996Z","level":"info","msg":"run started","transfers":4}
{"time":"2027-01-07T14:07:03.177Z","level":"info","msg":"tip taken","arm":"right","slot":1}
{"time":"2027-01-07T14:07:03.177Z","level":"info","msg":"pipetting","arm":"right","from":"water","to":"curve:A1","slot":1}
{"time":"2027-01-07T14:07:03.309Z","level":"info","msg":"tip taken","arm":"left","slot":2}
{"time":"2027-01-07T14:07:03.309Z","level":"info","msg":"pipetting","arm":"left","from":"dye","to":"assay:A1","slot":2}
{"time":"2027-01-07T14:07:03.440Z","level":"info","msg":"transfer","outcome":"done","from":"water","to":"curve:A1","planned_arm":"right","arm":"right","started":"2027-01-07T14:07:03.177955Z","transfer":3,"requested_nl":100000,"dispensed_nl":100000,"pieces":1,"largest_piece_nl":100000,"mix_cycles":0,"slot":1}
{"time":"2027-01-07T14:07:03.521Z","level":"info","msg":"tip discarded","arm":"right","slot":1}
{"time":"2027-01-07T14:07:03.562Z","level":"warn","msg":"arm stalled","arm":"left","step":"dispense 100uL into assay:A1"}
{"time":"2027-01-07T14:07:03.633Z","level":"warn","msg":"arm stalled","arm":"right","step":"take the tip in slot 3"}
{"time":"2027-01-07T14:07:04.768Z","level":"error","msg":"transfer","outcome":"interrupted","from":"dye","to":"assay:A1","planned_arm":"left","arm":"left","started":"2027-01-07T14:07:03.309701Z","unconfirmed":"dispense","transfer":1,"requested_nl":100000,"dispensed_nl":0,"in_tip_nl":100000,"pieces":0,"largest_piece_nl":0,"mix_cycles":0,"slot":2,"unconfirmed_nl":100000}
{"time":"2027-01-07T14:07:04.768Z","level":"error","msg":"arm stopped","arm":"left","reason":"stalled_too_long"}
{"time":"2027-01-07T14:07:04.839Z","level":"error","msg":"arm stopped","arm":"right","reason":"stalled_too_long"}
{"time":"2027-01-07T14:07:04.839Z","level":"warn","msg":"transfer","outcome":"not_started","from":"dye","to":"assay:A2","planned_arm":"left","transfer":2,"requested_nl":100000}
{"time":"2027-01-07T14:07:04.839Z","level":"warn","msg":"transfer","outcome":"not_started","from":"curve:A1","to":"curve:A2","planned_arm":"right","transfer":4,"requested_nl":50000}
{"time":"2027-01-07T14:07:04.839Z","level":"info","msg":"run ended","done":1,"interrupted":1,"not_started":2}
