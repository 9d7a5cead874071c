// Reads a task set from CSV.
import csv
import unicode
import ./model { Micros, Task }

// Every column is required and no other is allowed, since a time that was misspelled or isn't in
// the model would otherwise be left out, and the set could pass without it.
const columns: List<Text> = ["name", "period_us", "execution_us", "deadline_us", "jitter_us"]

pub type Problem =
  | not_utf8
  | not_csv(csv.ParseError)
  | wrong_header
  | no_tasks
  | bad_name(line: Size)
  | repeated_name(line: Size, name: Text)
  | bad_time(line: Size, column: Text, least: Micros)
  | deadline_after_period(line: Size)

pub fn Problem.message(self) -> Text {
  match self {
    :not_utf8 => "the file isn't UTF-8"
    :not_csv(error) => "{error}"
    :wrong_header => "the header must have just these columns: {columns.join(",")}"
    :no_tasks => "the file has no tasks"
    :bad_name(line) => "line {line}: a name can't be blank or have control characters"
    :repeated_name(line, name) => "line {line}: there's already a task named {name}"
    :bad_time(line, column, least) =>
      "line {line}: {column} must be a whole number from {least} to {u32.max_value()}"
    :deadline_after_period(line) =>
      "line {line}: the analysis doesn't cover a deadline that's longer than the period"
  }
}

spec fn have_distinct_names(tasks: [Task]) -> Bool {
  every later in 0..tasks.size {
    every earlier in 0..later {
      appearance(tasks[earlier].name) != appearance(tasks[later].name)
    }
  }
}

pub fn parse(bytes: [u8]) -> List<Task> {
  claim terminates
  claim if succeeds { result.size > 0 }

  // The report only has names to tell the tasks apart.
  claim if succeeds { have_distinct_names(result) }

  text = bytes.utf8() else fail Problem.not_utf8
  trimmed = csv.repair(text, ',', csv.Leniency { trim_around_quotes: true })
  var reader = open(trimmed) catch e { fail Problem.not_csv(e) }
  if reader.names.sorted() != columns.sorted() { fail Problem.wrong_header }

  var tasks = List<Task>(), names = Set<Text>()
  while (reader.next() catch e { fail Problem.not_csv(e) }) {
    invariant have_distinct_names(tasks)
      and every task in tasks { names.has(appearance(task.name)) }

    task = read_task(reader)
    if not names.add(appearance(task.name)) { fail Problem.repeated_name(reader.line, task.name) }
    tasks.push(task)
  }

  if tasks.is_empty() { fail Problem.no_tasks }
  tasks
}

fn open(text: Str) -> csv.Reader {
  var reader = csv.named_reader(text, ',')
  reader.rename_columns(name => unicode.trim(name).lower_ascii())
  reader
}

fn read_task(row: csv.Reader) -> Task {
  name = cell(row, "name")
  if appearance(name).is_empty() or name.chars.any(char => char.is_unsafe_to_print()) {
    fail Problem.bad_name(row.line)
  }

  period = read_time(row, "period_us", least: 1)
  execution = read_time(row, "execution_us", least: 1)
  deadline = read_time(row, "deadline_us", least: 1)
  jitter = read_time(row, "jitter_us", least: 0)
  if deadline > period { fail Problem.deadline_after_period(row.line) }
  Task { name, period, execution, deadline, jitter }
}

// What a reader sees of a name: not its invisible characters, or how its spaces and accents are
// typed.
fn appearance(name: Str) -> Text {
  visible = unicode.split_where(name, unicode.is_default_ignorable).join("")
  unicode.nfc(unicode.words(visible).join(" "))
}

fn read_time(row: csv.Reader, column: Str, least: Micros) -> Micros {
  if cell(row, column).parse_digits(10) is some(number)
      and Micros.of(number) is some(time)
      and time >= least {
    return time
  }

  fail Problem.bad_time(row.line, column, least)
}

fn cell(row: csv.Reader, column: Str) -> Str {
  unicode.trim(row.get(column) else panic("the header has every column"))
}
