// Words one input's waits for a person.
import unicode
import ./names { Folder }
import ./waits { Explanation, RowNumber, Wait }
import ./wording { seconds }

// The row that has this path, or else each that the report shows with this name.
pub fn rows_called(input: Str, names: [Text]) -> List<RowNumber> {
  if names.find_where(name => name == input) is some(row) { return [row] }

  folder = Folder.shared_by(names)
  var rows = List<RowNumber>()
  for row, name in names {
    // A table leaves out some invisible marks, which the report's other lines replace.
    in_table = unicode.format_table([[folder.short_name(name)]], [])
    if in_table == "{input}\n" or folder.shown_name(name) == input { rows.push(row) }
  }

  rows
}

// Passes on the text in pieces, since --top can ask for millions of lines.
pub fn render<E>(explanation: Explanation, add: fn(Str) fails E) {
  Explanation { row, elapsed, count, total, listed, meanwhile, .. } = explanation
  folder = Folder.shared_by(explanation.names)
  names = explanation.names.map(path => folder.short_name(path))
  name = folder.shown_name(explanation.names[row])
  if count == 0 {
    add("{name} never waited in {seconds(elapsed)}.\n")
    return
  }

  add("{name} waited {count.with_noun("time")}, for {seconds(total)} of {seconds(elapsed)}.\n\n")
  wait_table(listed, names, add)
  if not meanwhile.is_empty() { add("\n" + meanwhile_table(meanwhile, names)) }
}

const headings: List<Text> = ["from", "to", "waited", "longest pause", "then"]

fn wait_table<E>(listed: [Wait], names: [Text], add: fn(Str) fails E) {
  var widest = copy headings
  for wait in listed {
    for column, cell in cells(wait) {
      if cell.size > widest[column].size { widest[column] = cell }
    }
  }

  add(table_line(headings + ["most read meanwhile"], widest))
  for wait in listed {
    add(table_line(cells(wait) + [most_read(wait, names)], widest))
  }
}

fn cells(wait: Wait) -> List<Text> {
  times = [wait.from, wait.from + wait.length, wait.length, wait.longest_pause]
  times.map(time => seconds(time)) + [wait.ending.title]
}

// The line as it would be in a table that has the widest cells too.
fn table_line(take line: List<Text>, widest: List<Text>) -> Text {
  both = unicode.format_table([line, widest], [:right, :right, :right, :right])
  both.cut('\n').0 + "\n"
}

fn most_read(wait: Wait, names: [Text]) -> Text {
  if wait.most_read.is_empty() { return "nothing" }

  inputs = wait.most_read.map(row => copy names[row]).join(", ")
  unit = if wait.most_bytes == 1 { "byte" } else { "bytes" }
  each_one = if wait.most_read.size > 1 { " each" } else { "" }
  "{inputs} ({wait.most_bytes.text().with_commas()} {unit}{each_one})"
}

fn meanwhile_table(meanwhile: Map<RowNumber, i128>, names: [Text]) -> Text {
  total = meanwhile.values().sum()
  var rows: List<List<Text>> = [["read meanwhile", "bytes", "share"]]
  for row in meanwhile.keys().sorted_by(row => (-meanwhile[row], row)) {
    bytes = meanwhile[row]
    rows.push([names[row], bytes.text().with_commas(), "{100 * bytes / total}%"])
  }

  unicode.format_table(rows, [:left, :right, :right])
}
