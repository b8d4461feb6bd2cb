expect parse_stat("9 (a) S 1 2 (b) S 8 6 7 34816 9 4194304 90 0 0 0 0 0 0 0 20 0 3 0 5150 1\n")
  == Stat { group: 6, session: 7, threads: 3, started_at: 5150 }

expect parse_stat("9 (a) S 8 6 7\n") is none
