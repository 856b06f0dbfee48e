// The brackets that tags are written in.
pub table Syntax | opener: Ascii | closer: Ascii {
  angle          | '<'           | '>'
  square         | '['           | ']'
}

// Inside a tag, only these count as whitespace.
internal const spaces_in_line = ascii_set(" \t")
internal const spaces = ascii_set_where(c => spaces_in_line.has(c) or c is '\r' | '\n' | 0x0c)

// These end the name of a tag or an attribute, in either syntax.
internal const name_enders = spaces_and("<>[]/=\"'")

// These end a word of an unquoted value.
internal const angle_word_enders = spaces_and("<>")
internal const square_word_enders = spaces_and("[]")

fn spaces_and(others: [u8]) -> AsciiSet { ascii_set_where(c => spaces.has(c) or others.has(c)) }
