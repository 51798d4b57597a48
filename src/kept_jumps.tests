test rises_in {
  [3, 3, 3, 3, 3, 5, 4.5, 5, 5]       => [5]
  [3, 3, 3, 3, 5, 5, 5, 5, 5]         => []
  [3, 3, 3, 3, 3, 3, 5, 5, 5]         => []
  [3.0001, 3, 3, 3, 3, 5, 5, 5, 5]    => []
  [9, 3, 3, 3, 3, 3, 5, 5, 5, 5]      => [6]
  [3, 3, 3, 3, 3, 5, 5, 5, 5, 4.4999] => []
  [3, 3, 3, 3, 3, 5, 7, 7, 7, 7]      => [5, 6]
}
