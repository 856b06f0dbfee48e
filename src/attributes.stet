// Reads the part of a start tag that follows its name.
import ./promises { has_no_loose_closer }
import ./schema { name_enders }
import ./syntax { Syntax, spaces }

// Both parts are as they were written, less any quotes. The value in [url=value] has an empty
// name, and an attribute that's only a name, as in <td nowrap>, has an empty value.
pub data Attribute { name: Str, value: Str }

// An iterator over a start tag's attributes.
pub type Attributes { text: Str, syntax: Syntax, at: Size } where text.is_boundary(at)

const angle_word_enders = ascii_set(" \t\r\n\u{c}<>")
const square_word_enders = ascii_set(" \t\r\n\u{c}[]")

// The text begins just after the tag's name, and may go on past the tag's end.
internal fn attributes_in(text: Str, syntax: Syntax) -> Attributes {
  Attributes { text, syntax, at: 0 }
}

pub Attributes is Iterator {
  fn next(edit self) -> Attribute? {
    claim @text == old @text and @syntax == old @syntax
    claim result is none or @at > old @at
    claim has_no_loose_closer(@text.bytes, old @at, @at, @syntax)

    start = @text.bytes.skip(@at, spaces)
    end = @name_end(start)
    name = @text[start..end]
    if name.is_empty() and @at > 0 { return none }

    if @after_equals(end) is some(value_start) {
      (value, value_end) = @quoted_value(value_start) else @unquoted_value(value_start)
      @at = value_end
      return Attribute { name, value }
    }

    // Square brackets need a value, or else "[i think so]" would be a tag, and its words be hidden.
    if name.is_empty() or @syntax == :square { return none }
    @at = end
    Attribute { name, value: "" }
  }
}

// Returns the value of the first one with this name, ignoring the case of ASCII letters.
internal fn Attributes.value_of(take self, name: Str) -> Str? {
  from self

  while @next() is some(found) {
    decreases @text.size - @at

    if found.name.equals_no_case_ascii(name) { return found.value }
  }

  none
}

// How a start tag's attributes end. Each size is counted from the tag's name.
internal type Ending = open(Size) | self_closing(Size) | malformed(Size)

internal fn Attributes.ending(take self) -> Ending {
  claim match result {
    :open(size) | :self_closing(size) => (old @text).get(size - 1) == (old @syntax).closer
      and has_no_loose_closer((old @text).bytes, old @at, size - 1, old @syntax)
    :malformed(size) => (old @text).is_boundary(size)
  }

  while @next() is not none {
    decreases @text.size - @at
    invariant old @at <= @at and has_no_loose_closer(@text.bytes, old @at, @at, @syntax)
  }

  @tag_end(@text.bytes.skip(@at, spaces)) else :malformed(@at)
}

fn Attributes.tag_end(self, at: Size) -> Ending? {
  if @text.get(at) == @syntax.closer { return :open(at + 1) }
  if @text.get(at) == '/' and @text.get(at + 1) == @syntax.closer { return :self_closing(at + 2) }
  none
}

fn Attributes.name_end(self, start: Size) -> Size {
  require start <= @text.size

  start + @text.bytes[start..].find_in_or_end(name_enders)
}

// If an equals sign comes next, returns where its value starts.
fn Attributes.after_equals(self, at: Size) -> Size? {
  require at <= @text.size

  sign = @text.bytes.skip(at, spaces)
  if @text.get(sign) == '=' { @text.bytes.skip(sign + 1, spaces) } else { none }
}

// Returns whether the tag ends here, or else another name and its equals sign begin.
fn Attributes.can_follow_value(self, at: Size) -> Bool {
  require at <= @text.size

  end = @name_end(at)
  @tag_end(at) is not none or (end > at and @after_equals(end) is not none)
}

// Returns the value and where it ends. A quote only counts if its partner could end a value, so
// that the one in <a href="x> doesn't swallow the text up to the next link.
fn Attributes.quoted_value(self, start: Size) -> (Str, Size)? {
  quote = try @text.get(start)
  if quote is not ('"' | '\'') { return none }
  end = start + 1 + try @text.bytes[start + 1..].find(quote)
  if not spaces.has(try @text.get(end + 1)) and not @can_follow_value(end + 1) { return none }
  value = @text[start + 1..end]
  if leads_to_later_value(value, @syntax) { return none }
  (value, end + 1)
}

// Returns whether this ends one tag and stops at an equals sign in another, as x>a</a> <a href=
// does. A quote that comes next is the start of that tag's value, whatever follows it.
fn leads_to_later_value(text: [u8], syntax: Syntax) -> Bool {
  after_tag = text.cut_last(syntax.closer).1 else return false
  later_tag = after_tag.cut_last(syntax.opener).1 else return false
  later_tag.find_in(name_enders) != 0 and later_tag.trim_end_chars(spaces).ends_with("=")
}

// Between square brackets, a value can be several words on one line, as in [quote=Ann Lee].
fn Attributes.unquoted_value(self, start: Size) -> (Str, Size) {
  require @text.is_boundary(start)
  claim start <= result.1 and @text.is_boundary(result.1)
  claim every at in start..result.1 { @text[at] != @syntax.closer }

  var end = @word_end(start)
  while @syntax == :square {
    word = @text.bytes.skip(end, " ")
    if @word_end(word) == word or @can_follow_value(word) { break }
    end = @word_end(word)
  }

  (@text[start..end], end)
}

fn Attributes.word_end(self, start: Size) -> Size {
  require start <= @text.size
  claim start <= result and @text.is_boundary(result)
  claim every at in start..result { @text[at] != @syntax.closer }

  start + match @syntax {
    :angle => @text.bytes[start..].find_in_or_end(angle_word_enders)
    :square => @text.bytes[start..].find_in_or_end(square_word_enders)
  }
}
