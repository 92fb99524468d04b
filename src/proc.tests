import ./examples { stat_line }

const running = Running { pid: 70, session: 60, start_ticks: 500 }

expect parse_stat(70, stat_line(70, 60, 5s)) == running
expect parse_stat(70, stat_line(70, 60, 5s).replace("(feed)", "(a) Z (b)")) == running
expect parse_stat(70, stat_line(70, 60, 5s, state: "Z")) is none
expect parse_stat(70, stat_line(70, 60, 5s, state: "Z", threads: 2)) == running

expect parse_stat(70, stat_line(70, 60, 5s, state: "T"))
  == Running { ..running, is_suspended: true }

expect parse_stat(70, "") is none
