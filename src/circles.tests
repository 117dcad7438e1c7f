test circle_from {
  [none], 0          => none
  [0], 0             => [0]
  [1, 2, none], 0    => none
  [1, 2, 0], 1       => [1, 2, 0]
  [2, 0, 0, none], 0 => [0, 2]
}
