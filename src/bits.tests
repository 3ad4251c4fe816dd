test "the lowest bit of the first byte comes first" {
  var bytes = [u8(0); 4]
  fill(edit bytes, 3, 18, true)
  fill(edit bytes, 4, 5, false)
  expect bytes == [0b1110_1000, 0xff, 0b11, 0]
}

test "every run in four bytes is found where it was put" {
  for value in [true, false] {
    for start in 0..32 {
      for end in start + 1..=32 {
        var bytes = [byte_of(not value); 4]
        fill(edit bytes, start, end, value)
        expect find(bytes, 0, 32, value) == start and find(bytes, start, 32, not value) == end
        expect find_back(bytes, 0, 32, value) == end
        expect find_back(bytes, 0, end, not value) == start
      }
    }
  }
}

test "a search stops at its end, even in the middle of a byte" {
  expect find([0, 0b1000], 0, 10, true) == 10
  expect find_back([0b1000, 0], 6, 16, true) == 6
  expect find_back([0, 0], 6, 16, true) == 6
}

expect [0, 1, 8, 9].map(count => bytes_for(count)) == [0, 1, 1, 2]
