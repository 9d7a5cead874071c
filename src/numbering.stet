// Gives each position in a ranking the number that's printed as its priority.

pub type Priority = Int where 0 <= it <= 65535

// The numbers that a kernel leaves for the tasks. They may run up or down.
pub data Range { highest: Priority, lowest: Priority }

pub Range is Shown {
  fn text(self) -> Text { "{@highest}:{@lowest}" }
}

pub Range is FromText {
  misfit = "must look like 40:10, with two whole numbers from 0 to 65535"

  fn read(text: Str) -> Range? {
    (highest, lowest) = text.cut(':')
    Range { highest: try parse_priority(highest), lowest: try parse_priority(try lowest) }
  }
}

fn parse_priority(digits: Str) -> Priority? { Priority.of(try digits.parse_digits(10)) }

fn Range.distance(self) -> Int { (@highest - @lowest).abs() }

// The most tasks that can each have a number of their own.
pub fn Range.capacity(self) -> Int { @distance() + 1 }

spec fn Range.least(self) -> Int { min(@highest, @lowest) }
spec fn Range.greatest(self) -> Int { max(@highest, @lowest) }

// There's a number for each of `count` tasks.
pub spec fn has_enough_numbers(range: Range?, count: Int) -> Bool {
  if range is some(given) { count <= given.greatest() - given.least() + 1 } else { true }
}

// The priorities of `count` tasks, highest first. With no range, they count up from 1.
pub fn priorities(range: Range?, count: Size) -> List<Int> {
  proved require has_enough_numbers(range, count)
  claim result.size == count

  // No two tasks get the same number.
  claim every lower in 0..count {
    every higher in 0..lower { result[higher] != result[lower] }
  }

  claim if range is none {
    every at in 0..count { result[at] == at + 1 }
  }

  claim if range is some(given) {
    every number in result { given.least() <= number <= given.greatest() }
  }

  // They're spread evenly from one end of the range to the other.
  claim if range is some(given) and count > 0 { result[0] == given.highest }
  claim if range is some(given) and count > 1 { result[count - 1] == given.lowest }
  claim if range is some(given) and count > 1 {
    every at in 0..count {
      (result[at] - given.highest).abs() == at * (given.greatest() - given.least()) / (count - 1)
    }
  }

  List.filled_by(count, at => if range is some(given) { given.spread(at, count) } else { at + 1 })
}

fn Range.spread(self, at: Size, count: Size) -> Int {
  if count == 1 { return @highest }
  offset = at * @distance() / (count - 1)
  if @highest < @lowest { @highest + offset } else { @highest - offset }
}
