test is_order_of {
  [2, 0, 1], 3    => true
  [], 0           => true
  [0, 1], 3       => false
  [0, 1, 1], 3    => false
  [0, 1, 3], 3    => false
  [0, 1, 2, 0], 3 => false
}
