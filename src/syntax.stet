// The brackets that tags are written in.
pub table Syntax | opener: Ascii | closer: Ascii {
  angle          | '<'           | '>'
  square         | '['           | ']'
}

internal const spaces = ascii_set(" \t\r\n\u{c}")
