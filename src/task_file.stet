// Reads a task set from CSV.
import csv
import unicode
import ./model { Hold, Micros, PositiveMicros, Task, is_used }

// These are required and only `locks` may be added, since a time that was misspelled or isn't in
// the model would otherwise be left out, and the set could pass without it.
const columns: List<Text> = ["name", "period_us", "execution_us", "deadline_us", "jitter_us"]
const locks_column = "locks"

// These are in the order that they're looked for.
pub type Problem =
  | not_utf8
  | not_csv(csv.ParseError)
  | wrong_header
  // A mistake in one row.
  | bad_name(line: Size)
  | bad_time(line: Size, column: Text, least: Micros)
  | deadline_after_period(line: Size)
  | bad_lock_entry(line: Size, entry: Text)
  | bad_hold(line: Size, lock: Text, execution: PositiveMicros)
  | repeated_lock(line: Size, lock: Text)
  | repeated_name(line: Size, name: Text)
  // A mistake in the file as a whole.
  | no_tasks
  | unshared_lock(line: Size, lock: Text)
  | cut_short
  | respelled_lock(line: Size, lock: Text, earlier: Text)

pub fn Problem.message(self) -> Text {
  match self {
    :not_utf8 => "the file isn't UTF-8"
    :not_csv(error) => "{error}"
    :wrong_header =>
      "the header must have just these columns: {columns.join(",")}, and optionally {locks_column}"
    :bad_name(line) => "line {line}: a name can't be blank or have control characters"
    :bad_time(line, column, least) =>
      "line {line}: {column} must be a whole number from {least} to {u32.max_value()}"
    :deadline_after_period(line) =>
      "line {line}: the analysis doesn't cover a deadline that's longer than the period"
    :bad_lock_entry(line, entry) =>
      "line {line}: {entry} must look like can_tx:300, with a name of ASCII letters, digits and _"
    :bad_hold(line, lock, execution) => "line {line}: the hold of {lock} must be a whole number "
      + "from 1 to the execution time, {execution}"
    :repeated_lock(line, lock) => "line {line}: the lock {lock} is given twice"
    :repeated_name(line, name) => "line {line}: there's already a task named {name}"
    :no_tasks => "the file has no tasks"
    :unshared_lock(line, lock) =>
      "line {line}: no other task uses the lock {lock}, so it may be misspelled"
    :cut_short => "the last line doesn't end in LF or CRLF, so the file may have been cut short. "
      + "If it's whole, end that line"
    :respelled_lock(line, lock, earlier) =>
      "line {line}: the locks {lock} and {earlier} differ only in letter case"
  }
}

// The lines that use each lock. The locks are in the order of their first uses.
type LockLines = Map<Text, List<Size>>

data Rows { tasks: List<Task>, lines_using: LockLines }

spec fn have_distinct_names(tasks: [Task]) -> Bool {
  every later in 0..tasks.size {
    every earlier in 0..later {
      appearance(tasks[earlier].name) != appearance(tasks[later].name)
    }
  }
}

spec fn differ_only_in_case(one: Str, other: Str) -> Bool {
  one != other and one.lower_ascii() == other.lower_ascii()
}

spec fn spell_each_lock_one_way(tasks: [Task]) -> Bool {
  every one: Text {
    every other: Text {
      if is_used(one, tasks) and is_used(other, tasks) { not differ_only_in_case(one, other) }
    }
  }
}

spec fn has_every_lock(lines_using: LockLines, tasks: [Task]) -> Bool {
  every task in tasks {
    every hold in task.holds { lines_using.has(hold.lock) }
  }
}

pub fn parse(bytes: [u8]) -> List<Task> {
  claim terminates
  claim if succeeds { result.size > 0 }

  // A last line with no end may have lost some of its digits or locks.
  claim if succeeds { bytes.last() == '\n' }

  // The report only has names to tell the tasks apart.
  claim if succeeds { have_distinct_names(result) }

  // A second spelling would count as another lock, and its holds would block too few tasks.
  claim if succeeds { spell_each_lock_one_way(result) }

  text = decode(bytes)
  Rows { tasks, lines_using } = read_rows(read_header(text))

  // The order of these is a rule in NOTES.md. A lock with one user counts as a mistake in its row,
  // and those are reported even if the file was cut. A second spelling is only reported in a file
  // that's whole. So the check for a cut goes between the two on locks.
  if tasks.is_empty() { fail Problem.no_tasks }
  check_locks_are_shared(lines_using)
  if bytes.last() != '\n' { fail Problem.cut_short }
  check_spellings(lines_using)
  tasks
}

// Returns the file as strict CSV, which has no spaces outside a cell's quotes.
fn decode(bytes: [u8]) -> Text {
  text = bytes.utf8() else fail Problem.not_utf8
  csv.repair(text, ',', csv.Leniency { trim_around_quotes: true })
}

// Returns a reader for the rows below the header.
fn read_header(text: Str) -> csv.Reader {
  reader = open(text) catch e { fail Problem.not_csv(e) }
  required = reader.names.filter(name => name != locks_column)
  if required.sorted() != columns.sorted() { fail Problem.wrong_header }
  reader
}

fn open(text: Str) -> csv.Reader {
  var reader = csv.named_reader(text, ',')
  reader.rename_columns(name => unicode.trim(name).lower_ascii())
  reader
}

fn read_rows(take reader: csv.Reader) -> Rows {
  claim terminates
  claim if succeeds {
    have_distinct_names(result.tasks) and has_every_lock(result.lines_using, result.tasks)
  }

  var tasks = List<Task>(), names = Set<Text>(), lines_using: LockLines = Map()
  while (reader.next() catch e { fail Problem.not_csv(e) }) {
    invariant have_distinct_names(tasks)
      and every task in tasks { names.has(appearance(task.name)) }

    // The check on spellings only sees the locks that are listed here.
    invariant has_every_lock(lines_using, tasks)

    task = read_task(reader)
    if not names.add(appearance(task.name)) { fail Problem.repeated_name(reader.line, task.name) }
    for hold in task.holds { lines_using.get_or_insert(hold.lock, []).push(reader.line) }
    tasks.push(task)
  }

  Rows { tasks, lines_using }
}

fn check_locks_are_shared(lines_using: LockLines) {
  for lock, lines in lines_using {
    if lines is [only] { fail Problem.unshared_lock(only, lock) }
  }
}

// Reports the earliest second spelling.
fn check_spellings(lines_using: LockLines) {
  claim if succeeds {
    every one, _ in lines_using {
      every other, _ in lines_using { not differ_only_in_case(one, other) }
    }
  }

  var spellings = Map<Text, Text>()
  for lock, lines in lines_using {
    invariant every seen, _ in lines_using {
      _rest.has(seen) or spellings.get(seen.lower_ascii()) == seen
    }

    earlier = spellings.get_or_insert(lock.lower_ascii(), lock)
    if earlier != lock { fail Problem.respelled_lock(lines[0], lock, earlier) }
  }
}

fn read_task(row: csv.Reader) -> Task {
  name = cell(row, "name")
  if appearance(name).is_empty() or name.chars.any(char => char.is_unsafe_to_print()) {
    fail Problem.bad_name(row.line)
  }

  period = read_time(row, "period_us", least: 1)
  execution = read_time(row, "execution_us", least: 1)
  deadline = read_time(row, "deadline_us", least: 1)
  jitter = read_time(row, "jitter_us", least: 0)
  if deadline > period { fail Problem.deadline_after_period(row.line) }
  Task { name, period, execution, deadline, jitter, holds: read_holds(row, execution) }
}

fn read_holds(row: csv.Reader, execution: PositiveMicros) -> List<Hold> {
  entries = row.get(locks_column) else return []
  var holds = List<Hold>(), locks = Set<Text>()
  for entry in unicode.words(entries) {
    (lock, some(digits)) = entry.cut(':') else fail Problem.bad_lock_entry(row.line, entry)
    if not is_lock_name(lock) { fail Problem.bad_lock_entry(row.line, entry) }
    micros = parse_hold(digits, execution) else fail Problem.bad_hold(row.line, lock, execution)
    if not locks.add(lock) { fail Problem.repeated_lock(row.line, lock) }
    holds.push(Hold { lock, micros })
  }

  holds
}

fn is_lock_name(name: Str) -> Bool {
  not name.is_empty() and name.bytes.all(byte => byte is 'a'..='z' | 'A'..='Z' | '0'..='9' | '_')
}

fn parse_hold(digits: Str, execution: PositiveMicros) -> PositiveMicros? {
  micros = try PositiveMicros.of(try digits.parse_digits(10))
  if micros <= execution { micros } else { none }
}

// What a reader sees of a name: not its invisible characters, or how its spaces and accents are
// typed.
fn appearance(name: Str) -> Text {
  visible = unicode.split_where(name, unicode.is_default_ignorable).join("")
  unicode.nfc(unicode.words(visible).join(" "))
}

fn read_time(row: csv.Reader, column: Str, least: Micros) -> Micros {
  if cell(row, column).parse_digits(10) is some(number)
      and Micros.of(number) is some(time)
      and time >= least {
    return time
  }

  fail Problem.bad_time(row.line, column, least)
}

fn cell(row: csv.Reader, column: Str) -> Str {
  unicode.trim(row.get(column) else panic("the header has every column"))
}
