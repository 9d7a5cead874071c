// Gives each position in a ranking the number that's printed as its priority.

pub type Priority = Int where 0 <= it <= 65535

// The numbers that a kernel leaves for the tasks. They may run up or down.
pub data Range { highest: Priority, lowest: Priority }

pub Range is Shown {
  fn text(self) -> Text { "{@highest}:{@lowest}" }
}

pub Range is FromText {
  misfit = "must look like 40:10, with two whole numbers from 0 to 65535"

  fn read(text: Str) -> Range? {
    (highest, lowest) = text.cut(':')
    Range { highest: try parse_priority(highest), lowest: try parse_priority(try lowest) }
  }
}

fn parse_priority(digits: Str) -> Priority? { Priority.of(try digits.parse_digits(10)) }

fn Range.distance(self) -> Int { (@highest - @lowest).abs() }

// The most tasks that can each have a number of their own.
pub fn Range.capacity(self) -> Int { @distance() + 1 }

// There's a number for each of `count` tasks.
pub spec fn has_room(range: Range?, count: Int) -> Bool {
  if range is some(given) {
    count <= max(given.highest, given.lowest) - min(given.highest, given.lowest) + 1
  } else {
    true
  }
}

// The priorities of `count` tasks, highest first. With no range, they count up from 1.
pub fn priorities(range: Range?, count: Size) -> List<Int> {
  List.filled_by(count, at => if range is some(given) { given.spread(at, count) } else { at + 1 })
}

fn Range.spread(self, at: Size, count: Size) -> Int {
  if count == 1 { return @highest }
  offset = at * @distance() / (count - 1)
  if @highest < @lowest { @highest + offset } else { @highest - offset }
}
