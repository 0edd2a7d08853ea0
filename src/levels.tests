test straddles {
  0, 200, [100]           => true
  200, 0, [100]           => true
  -101, -99, [-100]       => true
  100, 200, [100]         => false
  0, 100, [100]           => false
  100, 100, [100]         => false
  100, 200, [100, 200]    => false
  100, 300, [100, 200]    => true
  100, 101, [100, 100]    => false
  0, 200, []              => false
  110, 190, [0, 100, 200] => false
}

test is_on_level {
  100, [100]         => true
  0, [0, 100, 200]   => true
  200, [0, 100, 200] => true
  99, [100]          => false
  101, [100]         => false
  0, []              => false
}

expect sorted_levels([300, -100, 300, 0]) == [-100, 0, 300]
