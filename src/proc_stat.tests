const stat =
  "90 (a) b) R 20 20 14 0 -1 4194368 100 0 0 0 0 0 0 0 20 0 1 0 11389 3133440 383 9 111 222 333 0\n"

expect birth(stat) == Birth { parent: 20, ticks: 11389, is_forked: true }
expect birth(stat.replace("4194368", "4194304"))?.is_forked == false
expect birth("90 (a) R 20") is none
expect addresses(stat) == Addresses { code: 111, code_end: 222, stack: 333 }
expect addresses(stat.replace("111 222 333", "1 1 0")) is none
