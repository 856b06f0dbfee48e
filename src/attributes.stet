// Reads the part of a start tag that follows its name.
import ./promises { ends_in_slash, has_no_loose_closer, has_only_paired_closers, is_pair }
import ./schema { Schema }
import ./syntax {
  Syntax, angle_word_enders, name_enders, spaces, spaces_in_line, square_word_enders,
}

// Both parts are as they were written, less any quotes. The value in [url=value] has an empty
// name, and an attribute that's only a name, as in <td nowrap>, has an empty value.
pub data Attribute { name: Str, value: Str }

// An iterator over a start tag's attributes.
pub type Attributes {
  text: Str,
  schema: read Schema,
  syntax: Syntax,
  at: Size,

  // The sloppy spellings are those of <br / >, <a x="1"y>, <a x="1", y=2> and [url=a[]].
  allows_sloppy: Bool = true,
} where text.is_boundary(at)

const key_characters = ascii_set_where(c => c is 'a'..='z' | 'A'..='Z' | '0'..='9' | '_')

// The text begins just after the tag's name, and may go on past the tag's end.
internal fn attributes_in(text: Str, schema: Schema, syntax: Syntax) -> Attributes {
  Attributes { text, schema, syntax, at: 0 }
}

pub Attributes is Iterator {
  fn next(edit self) -> Attribute? {
    claim @text == old @text and @syntax == old @syntax
    claim result is none or @at > old @at
    claim has_no_loose_closer(@text.bytes, old @at, @at, @syntax)

    (found, unquoted) = try @advance()
    start = unquoted else return found
    @at = @lost_value_end(start) else return found
    Attribute { ..found, value: @text[start..@at] }
  }
}

// Reads an attribute, and also returns where its value starts if that's unquoted.
fn Attributes.advance(edit self) -> (Attribute, Size?)? {
  claim @text == old @text and @syntax == old @syntax
  claim result is none or @at > old @at
  claim has_no_loose_closer(@text.bytes, old @at, @at, @syntax)

  start = @text.bytes.skip(@at, spaces)
  end = @name_end(start)
  name = @text[start..end]
  if name.is_empty() and @at > 0 { return none }

  if @after_equals(end) is some(value_start) {
    quoted = @quoted_value(value_start)
    (value, value_end) = quoted else @unquoted_value(value_start)
    @at = value_end
    return (Attribute { name, value }, if quoted is none { value_start } else { none })
  }

  // Square brackets need a value, or else "[i think so]" would be a tag, and its words be hidden.
  if name.is_empty() or @syntax == :square { return none }
  @at = end
  (Attribute { name, value: "" }, none)
}

// The words after a tag's lost last quote are read as attributes if they can be. If they can't, as
// in title="Tom and Ann's page>, they're all part of the value, and this returns where that ends.
fn Attributes.lost_value_end(self, start: Size) -> Size? {
  claim if result is some(end) {
    @at <= end
      and @text.is_boundary(end)
      and has_only_paired_closers(@text.bytes, @at, end, @syntax)
  }

  quote = try @text.get(start)
  if quote is not ('"' | '\'') { return none }

  // It's only a lost last quote if a closing bracket comes before any partner or opening bracket.
  stops: [u8; 3] = [quote, @syntax.opener, @syntax.closer]
  stop = start + 1 + try @text.bytes[start + 1..].find_where(byte => stops.has(byte))
  if @text[stop] != @syntax.closer or @can_read_as_far_as(stop) { return none }

  var end = @at
  while @tag_end(@text.bytes.skip(end, spaces)) is none {
    decreases @text.size - end

    word = @text.bytes.skip(end, if @syntax == :angle { spaces } else { spaces_in_line })
    end = @word_end(word)
    if end == word { return none }
  }

  end
}

// It stops at the bracket, or else many tags in a row could each read on to the end of the input.
fn Attributes.can_read_as_far_as(take self, bracket: Size) -> Bool {
  while @at <= bracket and @advance() is not none { decreases @text.size - @at }

  @at > bracket or @tag_end(@text.bytes.skip(@at, spaces)) is not none
}

// Returns the value of the first one with this name, ignoring the case of ASCII letters.
internal fn Attributes.value_of(take self, name: Str) -> Str? {
  from self

  while @next() is some(found) {
    decreases @text.size - @at

    if found.name.equals_no_case_ascii(name) { return found.value }
  }

  none
}

// How a start tag's attributes end. Each size is counted from the tag's name.
internal type Ending = open(Size) | self_closing(Size) | malformed(Size)

spec fn Attributes.is_sound(self, ending: Ending) -> Bool {
  match ending {
    :open(size) | :self_closing(size) => @text.get(size - 1) == @syntax.closer
      and has_no_loose_closer(@text.bytes, @at, size - 1, @syntax)
      and (ending is :open(_) or ends_in_slash(@text.bytes, @at, size - 1, @syntax))
    :malformed(size) => @text.is_boundary(size)
  }
}

// A closing bracket in quotes may really be the end of a tag that has lost a quote. So if a tag has
// one, and takes a sloppy spelling to reach its end, then it's left as text and hides nothing.
internal fn Attributes.ending(self) -> Ending {
  claim @is_sound(result)

  ending = @read_to_end()
  :open(size) | :self_closing(size) = ending else return ending
  if not has_quoted_closer(@text.bytes[..size - 1], @syntax) { return ending }

  tidy = Attributes { ..self, text: @text[..size], allows_sloppy: false }.read_to_end()
  if tidy == :open(size) or tidy == :self_closing(size) { ending } else { :malformed(size) }
}

// Returns whether a tag has a closing bracket inside it, other than that of a pair such as [id].
fn has_quoted_closer(inside: [u8], syntax: Syntax) -> Bool {
  last = inside.find_last(syntax.closer) else return false
  syntax == :angle
    or inside[..last].split(']')
      .any(before => not before.trim_end_chars(key_characters).ends_with("["))
}

fn Attributes.read_to_end(take self) -> Ending {
  claim (old self).is_sound(result)

  while @next() is not none {
    decreases @text.size - @at
    invariant old @at <= @at and has_no_loose_closer(@text.bytes, old @at, @at, @syntax)
  }

  @tag_end(@text.bytes.skip(@at, spaces)) else :malformed(@at)
}

fn Attributes.tag_end(self, at: Size) -> Ending? { @tidy_tag_end(at) else @sloppy_tag_end(at) }

fn Attributes.tidy_tag_end(self, at: Size) -> Ending? {
  if @text.get(at) == @syntax.closer { return :open(at + 1) }
  if @text.get(at) == '/' and @text.get(at + 1) == @syntax.closer { return :self_closing(at + 2) }
  none
}

fn Attributes.sloppy_tag_end(self, at: Size) -> Ending? {
  if not @allows_sloppy or @syntax != :angle or @text.get(at) != '/' { return none }
  last = @text.bytes.skip(at + 1, spaces)
  if @text.get(last) == '>' { :self_closing(last + 1) } else { none }
}

fn Attributes.name_end(self, start: Size) -> Size {
  require start <= @text.size

  start + @text.bytes[start..].find_in_or_end(name_enders)
}

// If an equals sign comes next, returns where its value starts.
fn Attributes.after_equals(self, at: Size) -> Size? {
  require at <= @text.size

  sign = @text.bytes.skip(at, spaces)
  if @text.get(sign) == '=' { @text.bytes.skip(sign + 1, spaces) } else { none }
}

// Returns whether the tag ends here, or else another name and its equals sign begin.
fn Attributes.can_follow_value(self, at: Size) -> Bool {
  require at <= @text.size

  end = @name_end(at)
  @tidy_tag_end(at) is not none or (end > at and @after_equals(end) is not none)
}

// Returns the value and where it ends. A quote doesn't count if its partner belongs to a later
// tag's value, so that the one in <a href="x> doesn't swallow the text up to the next link.
fn Attributes.quoted_value(self, start: Size) -> (Str, Size)? {
  (value, end) = try @between_quotes(start)
  later = @later_value(start + 1, start + 1 + value.size) else return (value, end)

  // With no closing bracket on the way, as in "a<b =", it takes a closed value to show a later tag.
  if value.has(@syntax.closer) or @between_quotes(later) is not none { none } else { (value, end) }
}

// A quote's partner is the next of its kind, and has to be somewhere that a value could end.
fn Attributes.between_quotes(self, start: Size) -> (Str, Size)? {
  quote = try @text.get(start)
  if quote is not ('"' | '\'') { return none }
  end = start + 1 + try @text.bytes[start + 1..].find(quote)
  value = @text[start + 1..end]
  if @after_sloppy_join(value, end + 1) is some(next) { return (value, next) }
  if not spaces.has(try @text.get(end + 1)) and not @can_follow_value(end + 1) { return none }
  (value, end + 1)
}

// Between angle brackets, any attribute or the tag's end may touch a closing quote, or come after a
// comma that does. Returns where it starts, unless the value looks as if its own quote was lost.
fn Attributes.after_sloppy_join(self, value: Str, at: Size) -> Size? {
  require @text.is_boundary(at)
  claim if result is some(next) {
    at <= next
      and @text.is_boundary(next)
      and every between in at..next { @text[between] != @syntax.closer }
  }

  if not @allows_sloppy or @syntax != :angle or value.has('>') { return none }
  if @tag_end(at) is not none { return at }
  if ends_in_equals(value) { return none }

  next = if @text.get(at) == ',' { @text.bytes.skip(at + 1, spaces) } else { at }
  end = @name_end(next)
  follower = try @text.get(end)
  is_attribute = end > next and (follower == '=' or spaces.has(follower))
  if is_attribute or @tag_end(end) is not none { next } else { none }
}

fn ends_in_equals(text: [u8]) -> Bool { text.trim_end_chars(spaces).ends_with("=") }

// Where a byte is, leaving aside quoted values. A tag is untidy once it has a quote that doesn't
// open a value, and then no later one does. That keeps a<b && go('id=' + n) from ending in a value.
type Place = outside_tags | in_tag | in_untidy_tag

// If the partner opens a quoted value of a tag that begins after `start`, or is inside one, returns
// where that value starts.
//
// Any opening bracket may begin that tag, even one that seems to be in quotes, since another quote
// may have been lost too. So `place` follows the latest bracket, whatever `open_quote` says.
fn Attributes.later_value(self, start: Size, partner: Size) -> Size? {
  require start <= partner < @text.size

  text = @text.bytes[..partner]
  var at = start + try text[start..].find(@syntax.opener)
  var place = Place.outside_tags, open_quote: Size? = none
  while at < partner {
    decreases @text.size - at

    if text[at] == @syntax.closer {
      place = :outside_tags
    } else if text[at] == @syntax.opener {
      if @pair_end(at) is some(after) {
        at = after
        continue
      }

      place = if name_enders.has(@text[at + 1]) { :outside_tags } else { :in_tag }
    } else if text[at] is '"' | '\'' {
      opens_value = place == :in_tag and ends_in_equals(text[..at])
      if place == :in_tag {
        place = if opens_value { :outside_tags } else { :in_untidy_tag }
      }

      if open_quote is not none { place = :in_tag }
      open_quote = if opens_value { at } else { none }
    }

    at += 1
  }

  if open_quote is none and place != :outside_tags and ends_in_equals(text) { return partner }
  open_quote
}

// Between square brackets, a value can be several words on one line, as in [quote=Ann Lee].
fn Attributes.unquoted_value(self, start: Size) -> (Str, Size) {
  require @text.is_boundary(start)
  claim start <= result.1 and @text.is_boundary(result.1)
  claim has_only_paired_closers(@text.bytes, start, result.1, @syntax)

  var end = @word_end(start)
  while @syntax == :square {
    word = @text.bytes.skip(end, spaces_in_line)
    if @word_end(word) == word or @can_follow_value(word) { break }
    end = @word_end(word)
  }

  (@text[start..end], end)
}

fn Attributes.word_end(self, start: Size) -> Size {
  require start <= @text.size
  claim start <= result and @text.is_boundary(result)
  claim has_only_paired_closers(@text.bytes, start, result, @syntax)

  if @syntax == :angle {
    return start + @text.bytes[start..].find_in_or_end(angle_word_enders)
  }

  var end = start + @text.bytes[start..].find_in_or_end(square_word_enders)
  while @pair_end(end) is some(after) {
    decreases @text.size - end

    end = after + @text.bytes[after..].find_in_or_end(square_word_enders)
  }

  end
}

// If a pair such as [] or [id] starts here, and isn't a tag from the table, returns where it ends.
fn Attributes.pair_end(self, start: Size) -> Size? {
  claim if result is some(end) { is_pair(@text.bytes, start, end - 1) }

  if not @allows_sloppy or @text.get(start) != '[' { return none }
  last = @text.bytes.skip(start + 1, key_characters)
  if @text.get(last) != ']' or @schema.find(@text[start + 1..last]) is not none { return none }
  last + 1
}
