// Reads the part of a start tag that follows its name. This file has how attributes are spelled.
// The functions marked `inline` run for every attribute, and are measurably slower as calls.
part tag_text/ending, tag_text/lost_quotes

import ./promises { ends_in_slash, has_no_loose_closer, has_only_paired_closers, is_pair }
import ./schema { Schema }
import ./syntax {
  Syntax, angle_word_enders, name_enders, spaces, spaces_in_line, square_word_enders,
}

// It begins just after the tag's name, and may go on past the tag's end.
internal type TagText {
  internal readonly text: Str,
  schema: read Schema,
  syntax: Syntax,

  // The sloppy spellings are those of <br / >, <a x="1"y>, <a x="1", y=2> and [url=a[]].
  allows_sloppy: Bool = true,
}

// An attribute, and where to look for the next.
internal data Found { name: Str, value: Str, end: Size }

// If an equals sign follows the name, then `end` is where the value starts.
data Name { text: Str, end: Size, has_value: Bool }

// The text leaves out any quotes, and `end` is where to look for the next attribute.
data Value { text: Str, end: Size }

const key_characters = ascii_set_where(c => c is 'a'..='z' | 'A'..='Z' | '0'..='9' | '_')

internal fn TagText.new(text: Str, schema: Schema, syntax: Syntax) -> TagText {
  TagText { text, schema, syntax }
}

// Returns the attribute that comes next, if one does.
internal fn TagText.attribute_after(self, at: Size) -> Found? {
  require @text.is_boundary(at)
  claim if result is some(found) {
    at < found.end
      and @text.is_boundary(found.end)
      and has_no_loose_closer(@text.bytes, at, found.end, @syntax)
  }

  name = try @name_after(at)
  if not name.has_value { return Found { name: name.text, value: "", end: name.end } }
  value = @value_at(name.end)
  Found { name: name.text, value: value.text, end: value.end }
}

// Only the first attribute can do without a name, as in [url=value].
inline fn TagText.name_after(self, at: Size) -> Name? {
  require @text.is_boundary(at)
  claim if result is some(name) {
    at < name.end
      and @text.is_boundary(name.end)
      and every between in at..name.end { @text[between] != @syntax.closer }
  }

  start = @text.bytes.skip(at, spaces)
  end = @name_end(start)
  text = @text[start..end]
  if text.is_empty() and at > 0 { return none }
  if @after_equals(end) is some(value_start) {
    return Name { text, end: value_start, has_value: true }
  }

  // Square brackets need a value, or else "[i think so]" would be a tag, and its words be hidden.
  if text.is_empty() or @syntax == :square { none } else { Name { text, end, has_value: false } }
}

fn TagText.value_at(self, start: Size) -> Value {
  require @text.is_boundary(start)
  claim start <= result.end and @text.is_boundary(result.end)
  claim has_no_loose_closer(@text.bytes, start, result.end, @syntax)

  if @quoted_value(start) is some(value) { return value }
  unquoted_end = @unquoted_end(start)
  end = @end_with_lost_quote(start, unquoted_end) else unquoted_end
  Value { text: @text[start..end], end }
}

fn TagText.name_end(self, start: Size) -> Size {
  require start <= @text.size

  start + @text.bytes[start..].find_in_or_end(name_enders)
}

// If an equals sign comes next, returns where its value starts.
inline fn TagText.after_equals(self, at: Size) -> Size? {
  require at <= @text.size

  sign = @text.bytes.skip(at, spaces)
  if @text.get(sign) == '=' { @text.bytes.skip(sign + 1, spaces) } else { none }
}

// Returns whether the tag ends here, or else another name and its equals sign begin.
inline fn TagText.can_follow_value(self, at: Size) -> Bool {
  require at <= @text.size

  end = @name_end(at)
  @tidy_tag_end(at) is not none or (end > at and @after_equals(end) is not none)
}

fn TagText.quoted_value(self, start: Size) -> Value? {
  claim if result is some(value) { start < value.end and @text.is_boundary(value.end) }

  value = try @between_quotes(start)
  if @ends_in_half_a_tag(start + 1, value.text) { none } else { value }
}

// A quote's partner is the next of its kind, and has to be somewhere that a value could end.
inline fn TagText.between_quotes(self, start: Size) -> Value? {
  quote = try @text.get(start)
  if quote is not ('"' | '\'') { return none }
  end = start + 1 + try @text.bytes[start + 1..].find(quote)
  text = @text[start + 1..end]
  if @after_sloppy_join(text, end + 1) is some(next) { return Value { text, end: next } }
  if not spaces.has(try @text.get(end + 1)) and not @can_follow_value(end + 1) { return none }
  Value { text, end: end + 1 }
}

// Between angle brackets, any attribute or the tag's end may touch a closing quote, or come after a
// comma that does. Returns where it starts, unless the value looks as if its own quote was lost.
inline fn TagText.after_sloppy_join(self, value: Str, at: Size) -> Size? {
  require @text.is_boundary(at)
  claim if result is some(next) {
    at <= next
      and @text.is_boundary(next)
      and every between in at..next { @text[between] != @syntax.closer }
  }

  if not @allows_sloppy or @syntax != :angle or may_run_past_its_tag(value) { return none }
  if @tag_end(at) is not none { return at }
  if may_run_to_next_value(value) { return none }

  next = if @text.get(at) == ',' { @text.bytes.skip(at + 1, spaces) } else { at }
  end = @name_end(next)
  follower = try @text.get(end)
  is_attribute = end > next and (follower == '=' or spaces.has(follower))
  if is_attribute or @tag_end(end) is not none { next } else { none }
}

// Between square brackets, a value can be several words on one line, as in [quote=Ann Lee].
fn TagText.unquoted_end(self, start: Size) -> Size {
  require @text.is_boundary(start)
  claim start <= result and @text.is_boundary(result)
  claim has_only_paired_closers(@text.bytes, start, result, @syntax)

  var end = @word_end(start)
  while @syntax == :square {
    word = @text.bytes.skip(end, spaces_in_line)
    if @word_end(word) == word or @can_follow_value(word) { break }
    end = @word_end(word)
  }

  end
}

fn TagText.word_end(self, start: Size) -> Size {
  require start <= @text.size
  claim start <= result and @text.is_boundary(result)
  claim has_only_paired_closers(@text.bytes, start, result, @syntax)

  if @syntax == :angle {
    return start + @text.bytes[start..].find_in_or_end(angle_word_enders)
  }

  var end = start + @text.bytes[start..].find_in_or_end(square_word_enders)
  while @pair_end(end) is some(after) {
    decreases @text.size - end

    end = after + @text.bytes[after..].find_in_or_end(square_word_enders)
  }

  end
}

// If a pair such as [] or [id] starts here, returns where it ends. A tag from the table isn't a
// pair, or else [color=red[b] would hide that tag in its value.
fn TagText.pair_end(self, start: Size) -> Size? {
  claim if result is some(end) { is_pair(@text.bytes, start, end - 1) }

  if not @allows_sloppy or @text.get(start) != '[' { return none }
  last = @text.bytes.skip(start + 1, key_characters)
  if @text.get(last) != ']' or @schema.find(@text[start + 1..last]) is not none { return none }
  last + 1
}
