// Wording and layout that several replies share.
import unicode
import ./choir { Section }

pub fn join_with_and(items: [Text]) -> Text {
  if items.size <= 2 { return items.join(" and ") }
  "{items[..items.size - 1].join(", ")} and {items[items.size - 1]}"
}

// Names some sections, to follow the word "the".
pub fn name_sections(sections: [Section]) -> Text {
  if sections.size == Section.all.size { return "whole choir" }
  join_with_and(sections.map(section => "{section.name}"))
}

// Names a dialect at the top of a column.
pub fn heading(sections: [Section]) -> Text { sections.map(section => section.name).join("+") }

pub fn indented_table(rows: [List<Text>]) -> Text {
  unicode.format_table(rows, []).lines().map(line => "  {line.trim_end()}\n").join("")
}

// Sets short rows side by side, as many as fit in 80 columns.
pub fn in_columns(rows: [List<Text>]) -> Text {
  for across in reverse 2..=4 {
    text = indented_table(rows.chunks(across).map(chunk => chunk.flatten()))
    if text.lines().all(line => line.char_count() <= 80) { return text }
  }

  indented_table(rows)
}
