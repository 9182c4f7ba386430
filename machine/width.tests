test width_of {
  ""           => 0
  "a b\nc"     => 5
  `^{}[]\|~€`  => 18
  "Да£@_`₭"    => 7
  "\u{FFFF}"   => 1
  "\u{10000}🗳" => 4
}

fn widest_between(low: Int, high: Int) -> Int { widest_value(Variable { name: "n", low, high }) }

test "a variable counts as its widest value, with any sign" {
  expect widest_between(0, 0) == 1
  expect widest_between(0, 999) == 3
  expect widest_between(-1, 1000) == 4
  expect widest_between(-10, 99) == 3
  expect widest_between(Int.min_value(), -1) == 20
}
