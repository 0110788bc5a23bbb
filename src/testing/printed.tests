// Helpers for tests that read a report.

// Finds the section whose title starts so, and returns its lines with single spaces.
pub fn section(output: Str, title: Str) -> List<Text> {
  found = output.split_text("\n\n").first_where(part => part.starts_with(title)) else return []
  found.lines()[1..].map(line => line.words().list().join(" "))
}
