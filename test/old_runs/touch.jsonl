{"time":"2027-01-07T14:49:56.223Z","level":"info","msg":"run started","transfers":2}
{"time":"2027-01-07T14:49:56.407Z","level":"info","msg":"tip taken","arm":"right","slot":1}
{"time":"2027-01-07T14:49:56.407Z","level":"info","msg":"pipetting","arm":"right","from":"water","to":"curve:A1","slot":1}
{"time":"2027-01-07T14:49:56.548Z","level":"info","msg":"tip taken","arm":"left","slot":2}
{"time":"2027-01-07T14:49:56.548Z","level":"info","msg":"pipetting","arm":"left","from":"serum:A1","to":"assay:A1","slot":2}
{"time":"2027-01-07T14:49:56.815Z","level":"info","msg":"transfer","outcome":"done","from":"serum:A1","to":"assay:A1","planned_arm":"left","arm":"left","started":"2027-01-07T14:49:56.548227Z","transfer":1,"requested_nl":5000,"dispensed_nl":5000,"pieces":1,"largest_piece_nl":5000,"mix_cycles":0,"slot":2}
{"time":"2027-01-07T14:49:56.919Z","level":"info","msg":"tip discarded","arm":"left","slot":2}
{"time":"2027-01-07T14:49:57.175Z","level":"warn","msg":"arm stalled","arm":"right","step":"move to column 9"}
{"time":"2027-01-07T14:49:58.207Z","level":"error","msg":"transfer","outcome":"interrupted","from":"water","to":"curve:A1","planned_arm":"right","arm":"right","started":"2027-01-07T14:49:56.407149Z","transfer":2,"requested_nl":1000000,"dispensed_nl":600000,"in_tip_nl":0,"pieces":3,"largest_piece_nl":200000,"mix_cycles":0,"slot":1}
{"time":"2027-01-07T14:49:58.207Z","level":"error","msg":"arm stopped","arm":"right","reason":"stalled_too_long"}
{"time":"2027-01-07T14:49:58.207Z","level":"info","msg":"run ended","done":1,"interrupted":1,"not_started":0}
