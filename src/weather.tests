test Scale.temperature {
  :celsius, 12.346    => 1235
  :celsius, -0.29     => -29
  :celsius, 60.0      => 6000
  :celsius, 60.01     => none
  :celsius, -99.0     => none
  :fahrenheit, -130.0 => -13_000
  :fahrenheit, 140.0  => 14_000
}
