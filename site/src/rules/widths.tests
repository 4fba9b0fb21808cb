test "shares split what the fixed widths leave" {
  expect divide(3900, [:shares(1), :fixed(9), :shares(2)]) == some([1000, 900, 2000])
}

test "centimetres that don't divide evenly are still given out" {
  expect divide(1000, [:shares(1), :shares(1), :shares(1)]) == some([333, 333, 334])
}

test "fixed widths may fill the room or leave some over, but not exceed it" {
  expect divide(1800, [:fixed(9), :fixed(9)]) == some([900, 900])
  expect divide(2000, [:fixed(9), :fixed(9)]) == some([900, 900])
  expect divide(1799, [:fixed(9), :fixed(9)]) is none
}

test "a share with nothing left for it doesn't fit" {
  expect divide(900, [:fixed(9), :shares(1)]) is none
  expect divide(901, [:fixed(9), :shares(1)]) == some([900, 1])
}
