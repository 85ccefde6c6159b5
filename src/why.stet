// Words one input's waits for a person.
import printf
import unicode
import ./report { seconds, shared_folder }
import ./waits { Row, Wait, Waits }

// The row that has this path, or else each that the report shows with this name.
pub fn rows_called(input: Str, names: [Text]) -> List<Row> {
  if names.find_where(name => name == input) is some(row) { return [row] }

  var rows = List<Row>()
  for row, name in short_names(names) {
    // A table leaves out some invisible marks, which the report's other lines replace.
    in_table = unicode.format_table([[name]], [])
    if in_table == "{input}\n" or printf.replace_control_chars(name) == input { rows.push(row) }
  }

  rows
}

fn short_names(names: [Text]) -> List<Text> {
  folder = shared_folder(names)
  names.map(name => copy name.trim_prefix(folder))
}

pub fn render(found: Waits) -> Text {
  (names, tally) = (short_names(found.names.keys()), found.tally)
  name = printf.replace_control_chars(names[found.row])
  if tally.count == 0 { return "{name} never waited in {seconds(found.elapsed)}.\n" }

  var text = "{name} waited {tally.count.with_noun("time")}, "
    + "for {seconds(tally.total)} of {seconds(found.elapsed)}.\n\n"
  text += wait_table(tally.listed(), names)
  if not tally.meanwhile.is_empty() { text += "\n" + meanwhile_table(tally.meanwhile, names) }
  text
}

fn wait_table(listed: [Wait], names: [Text]) -> Text {
  var rows: List<List<Text>> = [
    ["from", "to", "waited", "longest pause", "then", "most read meanwhile"],
  ]
  for wait in listed {
    rows.push([
      seconds(wait.from),
      seconds(wait.from + wait.length),
      seconds(wait.length),
      seconds(wait.longest_pause),
      wait.ending.title,
      most_read(wait, names),
    ])
  }

  unicode.format_table(rows, [:right, :right, :right, :right])
}

fn most_read(wait: Wait, names: [Text]) -> Text {
  if wait.most_read.is_empty() { return "nothing" }

  inputs = wait.most_read.map(row => copy names[row]).join(", ")
  unit = if wait.most_bytes == 1 { "byte" } else { "bytes" }
  each_one = if wait.most_read.size > 1 { " each" } else { "" }
  "{inputs} ({wait.most_bytes.text().with_commas()} {unit}{each_one})"
}

fn meanwhile_table(meanwhile: Map<Row, i128>, names: [Text]) -> Text {
  total = meanwhile.values().sum()
  var rows: List<List<Text>> = [["read meanwhile", "bytes", "share"]]
  for row in meanwhile.keys().sorted_by(row => (-meanwhile[row], row)) {
    bytes = meanwhile[row]
    rows.push([names[row], bytes.text().with_commas(), "{100 * bytes / total}%"])
  }

  unicode.format_table(rows, [:left, :right, :right])
}
