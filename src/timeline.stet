// Draws a ranking's simulation as text, with a row for each task.
import unicode
import ./locks { Blocker }
import ./model { PositiveMicros, Task }
import ./simulation { Slice }

const most_columns = 60
const label_spacing = 10

pub const legend = "# running   + running part of the time   ! running past its deadline"

// What one task did in one column.
data Cell { busy: Int = 0, is_late: Bool = false }

// Draws at least the first `span` microseconds. The rows stop early if the simulation does.
pub fn draw(ranking: [Task], span: PositiveMicros, blocker: Blocker? = none) -> Text {
  step = column_micros(span)
  columns = span.ceil_div(step)

  // A run can have billions of slices, so it's played again here instead of being kept.
  var cells = ranking.map(_ => List.filled(columns, Cell {})), column = 0
  run = simulation.run(
    ranking,
    blocker,
    slice => add_slice(edit cells[slice.position], edit column, slice, step),
  )
  shown = min(columns, run.end.ceil_div(step))

  var rows: List<List<Text>> = [["", axis(shown, step)]]
  for at, task in ranking {
    rows.push([task.name, cells[at][..shown].map(cell => symbol(cell, step)).join("")])
  }

  holding = blocker.map(held => ", with {ranking[held.holder].name} holding {held.lock}") else ""
  "Timeline: {step} us per column, simulated until {run.end}{holding}\n"
    + unicode.format_table(rows, [])
}

// The least of 1, 2, 5, 10, 20 and so on that fits the span in, so that the labels are round.
fn column_micros(span: PositiveMicros) -> Int {
  var power = 1
  loop {
    for digit in [1, 2, 5] {
      if digit * power * most_columns >= span { return digit * power }
    }

    power *= 10
  }
}

// Each slice starts where the last one ended, which is in `column`. Keeping that saves dividing.
fn add_slice(edit row: List<Cell>, edit column: Int, slice: Slice, step: Int) {
  while column < row.size {
    edge = (column + 1) * step
    to = min(slice.to, edge)
    row[column].busy += to - max(slice.from, edge - step)
    if to > slice.due { row[column].is_late = true }
    if to == edge { column += 1 }
    if to == slice.to { return }
  }
}

fn symbol(cell: Cell, step: Int) -> Str {
  if cell.is_late {
    "!"
  } else if cell.busy == step {
    "#"
  } else if cell.busy > 0 {
    "+"
  } else {
    "."
  }
}

fn axis(columns: Int, step: Int) -> Text {
  var text = ""
  for column in 0..columns by label_spacing {
    // A long label may have run into this one's place.
    if text.size <= column { text = "{text.pad_end(column)}|{column * step}" }
  }

  text
}
