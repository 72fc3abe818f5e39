test "the first bid carries the opener to the west side" {
  expect [0, 1, 2, 3, 4].map(seat => place_after(0, seat))
    == [:southwest, :southeast, :northeast, :keel, :northwest]
}

test "the seal slides toward the heavier pair, a foot for each bowl" {
  expect slide_after(0, [1, 5, 4, 3, 2]) == 6
  expect slide_after(1, [1, 5, 4, 3, 2]) == 1
  expect slide_after(2, [1, 5, 4, 3, 2]) == -4
}

test "equal lunches leave the floe level" (turn: u8, load: Load) {
  expect slide_after(turn, [load; 5]) == 0
}

test "two tips, two bids apart, add up to the difference between two wrestlers" (loads: [Load; 5]) {
  expect slide_after(0, loads) + slide_after(2, loads) == loads[3] - loads[0]
}
