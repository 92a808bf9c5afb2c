// The files in stock/ are read when the program is built, so a bad row stops the build.

// Splits a file into rows of cells. A bar divides cells, and a line that begins with # is a
// comment.
pub fn rows(file: [u8]) -> List<List<Text>> {
  text = file.utf8() else panic("a stock file isn't UTF-8")
  var found = List<List<Text>>()
  for line in text.lines() {
    if line.is_blank() or line.starts_with("#") { continue }
    found.push(line.split('|').map(cell => "{cell.trim()}"))
  }

  found
}

expect rows("# a comment\n\na b | c\nd\n") == [["a b", "c"], ["d"]]
