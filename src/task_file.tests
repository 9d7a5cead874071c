import ./samples {
  header, holding, large_set, locks_header, longest, small_set, task, to_csv, with_locks,
}

test "what's written reads back" (seed: u32) {
  tasks = each(small_set(seed), large_set(seed), with_locks(large_set(seed), seed))
  expect parse(to_csv(tasks)) == tasks
}

test "columns may be reordered, padded, quoted or saved by a spreadsheet" {
  text =
    "\u{feff}Jitter_us, name, period_us, deadline_us, execution_us\r\n\r\n1,\"a, b\", 10, 9, 2\r\n"
  expect parse(text) == [task("a, b", 10, 2, deadline: 9, jitter: 1)]
}

test "spaces around a quoted cell are ignored too" {
  expect parse("{header} \"a, b\" , \"10\",\t\"2\",9,\"1\" \n")
    == [task("a, b", 10, 2, deadline: 9, jitter: 1)]
}

test "a stray quote can't swallow a task" {
  expect parse("{header} \"a,10,9,10,0\nb\" ,10,1,10,0\n") fails :bad_name(2)
  expect parse("{header}a,10,1,10, \"0\nb,10,9,10,0\n") fails :not_csv(_)
}

test "the header may have the same spaces as any other row" {
  text = "{header}a,10,1,10,0\n".replace(",", ",{each(" ", "\t", "\u{a0}", "\u{3000}")}")
  expect parse(text) == [task("a", 10, 1)]
}

test "a missing, misspelled or extra column is refused" {
  expect parse("") fails :wrong_header
  expect parse(
    header.replace(",jitter_us", each("", ",jiter_us", ",jitter_us,blocking_us"))
  ) fails :wrong_header
}

test "a column that's given twice is refused" {
  expect parse(
    header.replace("jitter_us", each("Period_us", "jitter_us,Jitter_us"))
  ) fails :not_csv(csv.ParseError { line: 1, kind: :duplicate_column })
}

test "an execution time or a jitter beyond the deadline is left for the analysis" {
  expect parse("{header}a,10,30,5,20\n") == [task("a", 10, 30, deadline: 5, jitter: 20)]
}

test "a time is a whole number that fits the C module" {
  expect parse("{header}a,{longest},{longest},{longest},{longest}\n")
    == [task("a", longest, longest, jitter: longest)]
  bad = each("", "-1", "1.5", "2ms", "4294967296", "99999999999999999999")
  expect parse("{header}a,10,1,10,{bad}") fails :bad_time(2, "jitter_us", 0)
}

test "only the jitter may be 0" {
  expect parse("{header}a,0,1,10,0") fails :bad_time(2, "period_us", 1)
  expect parse("{header}a,10,0,10,0") fails :bad_time(2, "execution_us", 1)
  expect parse("{header}a,10,1,0,0") fails :bad_time(2, "deadline_us", 1)
}

test "a name is printable, and belongs to one task" {
  expect parse("{header}{each(" ", "a\x1b[2J", "\"a\nb\"")},10,1,10,0") fails :bad_name(2)
  expect parse("{header}a,10,1,10,0\n a ,20,1,20,0") fails :repeated_name(3, "a")
}

test "a name that can't be seen is blank" {
  expect parse("{header}\u{200b},10,1,10,0") fails :bad_name(2)
}

test "a byte-order mark from a second file doesn't make a new name" {
  expect parse("{header}a,10,1,10,0\n\u{feff}a,20,1,20,0") fails :repeated_name(3, _)
}

fn parse_names(names: [Text]) -> List<Task> {
  parse(to_csv(names.map(name => task("\"{name}\"", 10, 1))))
}

test "no invisible character or kind of space tells names apart" {
  ranges = unicode.property_ranges(each("Default_Ignorable_Code_Point", "White_Space"))
    else panic("it's a property")
  for range in ranges.chunks(2) {
    for code in range[0]..=range[1] {
      unseen = Char.of(u32(code)) else panic("it's a character")
      expect parse_names(["{unseen} {unseen}"]) fails :bad_name(2)
      for other in ["{unseen}a b", "a {unseen}b", "a b{unseen}"] {
        expect parse_names(["a b", other]) fails :bad_name(3) | :repeated_name(3, _)
      }
    }
  }
}

test "an accent is the same however it's typed" {
  letter = Char(each(u8(0xe8)..=u8(0xef)))
  expect parse_names(["{letter}", unicode.nfd("{letter}")]) fails :repeated_name(3, _)
}

test "names that a reader can tell apart are all kept, just as they're written" {
  names: List<Text> = ["ab", "a b", "AB", "#ab", "áb", "制动", "name", "1", "a\u{200c}c"]
  expect parse_names(names).map(row => row.name) == names
}

// Line 3 has this cell, and an execution time of 5. Line 2 shares the locks bus and Log_2.
fn parse_locks(locks: Str) -> List<Task> {
  parse("{locks_header}a,10,1,10,0,bus:1 Log_2:1\nb,10,5,10,0,{locks}\n")
}

test "holds keep their order, may each be the whole execution, and have any spaces between" {
  space = each(" ", "   ", "\t", "\u{a0}")
  expect parse_locks("{space}Log_2:5{space}bus:05{space}")[1]
    == holding(task("b", 10, 5), [("Log_2", 5), ("bus", 5)])
}

test "a locks cell may be empty" {
  expect parse("{locks_header}a,10,1,10,0,{each("", " ", "\"\"")}\n") == [task("a", 10, 1)]
}

test "the locks column doesn't stand in for another, and can't be misspelled or repeated" {
  expect parse(locks_header.replace(each(",jitter_us", "ocks"), "")) fails :wrong_header
  expect parse("Locks,{locks_header}") fails :not_csv(_)
}

test "an entry is a name, a colon and a hold" {
  entry = each("bus", "3", ":3", "bus=3", "can-tx:3", "bús:3", "\u{200b}bus:3")
  expect parse_locks("Log_2:1 {entry}") fails :bad_lock_entry(3, found) and found == entry
  expect parse_locks("bus :3") fails :bad_lock_entry(3, "bus")
}

test "a hold is a whole number from 1 to the execution time" {
  bad = each(
    "",
    " 3",
    "0",
    "6",
    "-1",
    "+1",
    "1.5",
    "3us",
    "1:2",
    "1;Log_2:1",
    "4294967297",
    "99999999999999999999",
  )
  expect parse_locks("bus:{bad}") fails :bad_hold(3, "bus", 5)
}

test "a lock can't be in a cell twice, even with the same hold" {
  expect parse_locks("bus:1 Log_2:1 bus:{each(1, 2)}") fails :repeated_lock(3, "bus")
}

test "the first lock that only one task uses is named, even if it has another spelling" {
  expect parse_locks("bus:1 Log_2:1 extra:1") fails :unshared_lock(3, "extra")
  expect parse_locks("BUS:1 Log_2:1") fails :unshared_lock(2, "bus")
}

test "the first second spelling of a lock is named, even in one cell" {
  expect parse_locks(
    "bus:1 Log_2:1\nc,10,1,10,0,LOG_2:1 Bus:1\nd,10,1,10,0,Bus:1 LOG_2:1"
  ) fails :respelled_lock(4, "LOG_2", "Log_2")
  expect parse(
    "{locks_header}a,10,1,10,0,BUS:1 bus:1\nb,10,1,10,0,bus:1 BUS:1\n"
  ) fails :respelled_lock(2, "bus", "BUS")
}

test "half of a CRLF is a mistake in the CSV, even on a blank line" {
  expect parse("{header}a,10,1,10,0{each("\r", "\r\n\r")}") fails :not_csv(csv.ParseError {
    kind: :bare_cr,
    ..,
  })
}

expect parse("{header}a,10,1,11,0") fails :deadline_after_period(2)
expect parse("{header}a,10,1") fails :not_csv(_)
expect parse(header) fails :no_tasks
expect parse([0xff]) fails :not_utf8

test Problem.message {
  :not_utf8                    => "the file isn't UTF-8"
  :no_tasks                    => "the file has no tasks"
  :wrong_header                => "the header must have just these columns: {header.trim()}, and optionally locks"
  :bad_name(2)                 => "line 2: a name can't be blank or have control characters"
  :bad_time(3, "period_us", 1) => "line 3: period_us must be a whole number from 1 to 4294967295"
  :deadline_after_period(4)    => "line 4: the analysis doesn't cover a deadline that's longer than the period"
  :bad_lock_entry(2, "bus")    => "line 2: bus must look like can_tx:300, with a name of ASCII letters, digits and _"
  :bad_hold(2, "bus", 5)       => "line 2: the hold of bus must be a whole number from 1 to the execution time, 5"
  :repeated_lock(2, "bus")     => "line 2: the lock bus is given twice"
  :unshared_lock(2, "bsu")     => "line 2: no other task uses the lock bsu, so it may be misspelled"
}

test "a damaged file is read or refused, without a panic" (position: u16, byte: u8?) {
  text = each(
    "{header}\"a\",10,1,9,2\nb,20,3,20,0\n",
    "{locks_header}a,10,2,9,2,x:1 y:2\nb,20,3,20,0,y:3 x:1\n",
  )
  var bytes = copy text.bytes
  at = Int(position) % bytes.size
  if byte is some(damage) { bytes[at] = damage } else { bytes.truncate(at) }
  _ = parse(bytes) catch problem { expect not problem.message().is_empty() }
}

test "wherever a file is cut, it's refused or has only lost whole rows" (seed: u32) {
  text = each(
    to_csv(with_locks(small_set(seed), seed)),
    "{locks_header}a,90,20,90,0,x:1\nb,90,20,90,0,\"x:12\ny:13\"\nc,90,20,90,0,\"y:14\nx:15\"\n",
  ).replace("\n", each("\n", "\r\n"))
  tasks = parse(text)
  for size in 0..text.size {
    kept = parse(text[..size]) catch _ { continue }
    expect kept == tasks[..kept.size]
  }
}
