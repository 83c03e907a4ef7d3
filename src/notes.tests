fn rate(minutes_saved: Int, dates: Int) -> Int? { rate_in_tenths(Terms { minutes_saved, dates }) }

test rate {
  -43, 122  => 28
  104, -442 => 43  // 4.25
  -20, 3    => 2   // 0.15, which a float would round down
  -20, 199  => 100
  -21, 1    => 0
  -10, 0    => none
  -10, -5   => none
  10, 0     => none
  10, 5     => none
  0, -5     => none
  0, 5      => none
}
