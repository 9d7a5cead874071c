test "a range is two numbers with a colon between them" {
  expect Range.read("40:10") == Range { highest: 40, lowest: 10 }
  expect Range.read("0:65535") == Range { highest: 0, lowest: 65535 }
  expect Range.read("7:7") == Range { highest: 7, lowest: 7 }
  expect Range.read("010:{"0".repeat(30)}8") == Range { highest: 10, lowest: 8 }
}

test "nothing else is a range" {
  expect Range.read(each("", ":", "40", "40:", ":10", "40:10:", "40:20:10", "40::10", "40-10"))
    is none
}

test "each end has only digits, and is at most 65535" {
  bad = each(
    "65536",
    "4294967297",
    "18446744073709551617",
    "-1",
    "-0",
    "+1",
    " 1",
    "1 ",
    "1.0",
    "1e1",
    "0x1",
    "1_0",
    "４",
  )
  expect Range.read("{bad}:5") is none and Range.read("5:{bad}") is none
}

test "with no range, priorities count up from 1" { expect priorities(none, 4) == [1, 2, 3, 4] }

test "the distance from the highest is rounded down, whichever way the numbers run" {
  expect priorities(Range { highest: 40, lowest: 10 }, 5) == [40, 33, 25, 18, 10]
  expect priorities(Range { highest: 10, lowest: 40 }, 5) == [10, 17, 25, 32, 40]
}

test "a lone task gets the highest" {
  expect priorities(Range { highest: 7, lowest: each(0, 7, 65535) }, 1) == [7]
}

test "a range that's full uses every number" {
  range = Range { highest: 65535, lowest: 0 }
  expect range.capacity() == 65536
  expect priorities(range, 65536) == List.filled_by(65536, at => 65535 - at)
}
