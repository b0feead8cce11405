// Lays out the report's tables, and says how a text comes out in one.
import unicode

pub fn format(rows: [List<Text>]) -> Text { unicode.format_table(rows, []) }

// A table replaces or drops characters that could break it, such as a tab. Pins and stamps are made
// from names as they're printed, so that they can be worked out from the report.
pub fn as_printed(cell: Str) -> Text {
  var line = format([[cell]])
  _ = line.pop()  // This is the newline.
  line
}

expect as_printed("a\tb\n\u{200e}c") == "a\u{fffd}b\u{fffd}c"
