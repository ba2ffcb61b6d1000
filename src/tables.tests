// Lets a test write the report that it expects in a form that can be read.

// The report with these rows, which are lined up with bars in place of tabs.
pub fn table_of(rows: Str) -> Text {
  lines = ["reference | position | after | kind | from | to | count | varieties"] + rows.lines()
  lines.map(line => "{line.split('|').map(field => field.trim()).join("\t")}\n").join("")
}
