// Every guess that a quote was lost. README.md gives the three rules under "Lost quotes":
// 1. A tag that has lost its last quote ends at the first closing bracket after it.
// 2. A value can't end in half a tag.
// 3. No sloppy spelling hides the text after a lost quote.
part of tag_text

// Rule 1. The words after a lost last quote are read as attributes if they can be. If they can't,
// as in title="Tom and Ann's page>, they're all part of the value, and this returns where it ends.
fn TagText.end_with_lost_quote(self, start: Size, unquoted_end: Size) -> Size? {
  require @text.is_boundary(unquoted_end)
  claim if result is some(end) {
    unquoted_end <= end
      and @text.is_boundary(end)
      and has_only_paired_closers(@text.bytes, unquoted_end, end, @syntax)
  }

  bracket = try @bracket_after_lost_quote(start)
  if @are_attributes(unquoted_end, bracket) { return none }

  var end = unquoted_end
  while @tag_end(@text.bytes.skip(end, spaces)) is none {
    decreases @text.size - end

    word = @text.bytes.skip(end, if @syntax == :angle { spaces } else { spaces_in_line })
    end = @word_end(word)
    if end == word { return none }
  }

  end
}

// A value has lost its last quote if a closing bracket comes before any partner or opening bracket.
fn TagText.bracket_after_lost_quote(self, start: Size) -> Size? {
  quote = try @text.get(start)
  if quote is not ('"' | '\'') { return none }

  stops: [u8; 3] = [quote, @syntax.opener, @syntax.closer]
  stop = start + 1 + try @text.bytes[start + 1..].find_where(byte => stops.has(byte))
  if @text[stop] == @syntax.closer { stop } else { none }
}

// Returns whether all that's between these can be read as attributes. It stops at the bracket and
// looks for no further lost quote, or else many tags in a row could each read to the input's end.
fn TagText.are_attributes(self, start: Size, bracket: Size) -> Bool {
  require @text.is_boundary(start)

  var at = start
  while at <= bracket and @name_after(at) is some(name) {
    decreases @text.size - at

    at = name.end
    if name.has_value { at = @quoted_value(at)?.end else @unquoted_end(at) }
  }

  at > bracket or @tag_end(@text.bytes.skip(at, spaces)) is not none
}

// Rule 2. Returns whether the quote after this value belongs to a later tag's value. That keeps the
// quote in <a href="x> from swallowing the text up to the next link.
fn TagText.ends_in_half_a_tag(self, start: Size, value: Str) -> Bool {
  require start + value.size < @text.size

  later = @later_value(start, start + value.size) else return false

  // With no closing bracket on the way, as in "a<b =", it takes a closed value to show a later tag.
  value.has(@syntax.closer) or @between_quotes(later) is not none
}

// If the partner opens a quoted value of a tag that begins after `start`, or is inside one, returns
// where that value starts. The partner is the next of its kind, so any quote on the way is of the
// other kind.
fn TagText.later_value(self, start: Size, partner: Size) -> Size? {
  require start <= partner < @text.size

  text = @text.bytes[..partner]
  var at = start + try text[start..].find(@syntax.opener)
  var place = Place.outside_tags
  while at < partner {
    decreases @text.size - at

    if text[at] == @syntax.closer {
      place = place.tag_end
    } else if text[at] == @syntax.opener {
      if @pair_end(at) is some(after) {
        at = after
        continue
      }

      // An opening bracket that no name follows starts no tag, but still ends the one before.
      has_name = not name_enders.has(@text[at + 1])
      place = if has_name { place.tag_start } else { place.tag_end }
    } else if text[at] is '"' | '\'' {
      opens_value = place is :in_tag | :in_value_or_tag and ends_in_equals(text[..at])
      place = if opens_value { place.value_quote } else { place.other_quote }
    }

    at += 1
  }

  match place {
    :outside_tags => none
    :in_tag | :in_untidy_tag => if ends_in_equals(text) { partner } else { none }

    // It's the latest quote that opened the value.
    :in_value | :in_value_or_tag => text.find_last_where(byte => byte is '"' | '\'')
  }
}

// Where a byte would be if the value's own quote had been lost. The columns give the place after a
// tag's start, after its end, after a quote that opens a value, and after any other quote.
//
// A tag is untidy once it has a quote that doesn't open a value, and then no later one does. That
// keeps a<b && go('id=' + n) from ending in a value. A tag that starts inside a value may be real,
// since another quote may have been lost too, so then the place is either of the two.
table Place       | tag_start: Place | tag_end: Place | value_quote: Place | other_quote: Place {
  outside_tags    | :in_tag          | :outside_tags  | :outside_tags      | :outside_tags
  in_tag          | :in_tag          | :outside_tags  | :in_value          | :in_untidy_tag
  in_untidy_tag   | :in_tag          | :outside_tags  | :in_untidy_tag     | :in_untidy_tag
  in_value        | :in_value_or_tag | :in_value      | :in_tag            | :in_tag
  in_value_or_tag | :in_value_or_tag | :in_value      | :in_value_or_tag   | :in_tag
}

// Rule 3. A closing bracket in quotes may really be the end of a tag that has lost a quote. So a
// tag of this size may hide text if it has one, and takes a sloppy spelling to reach its end.
fn TagText.may_hide_text(self, size: Size) -> Bool {
  require 0 < size and @text.is_boundary(size)

  if not could_end_sooner(@text.bytes[..size - 1], @syntax) { return false }
  tidy = TagText { ..self, text: @text[..size], allows_sloppy: false }.read_to_end()
  tidy != :open(size) and tidy != :self_closing(size)
}

// Returns whether a tag has a closing bracket inside it that could be its real end.
//
// That of a pair such as [id] couldn't. Unlike `pair_end`, this counts a [b] from the table as one
// too: a tag that lost its quote before a [b] would be text, and so wouldn't end there either.
fn could_end_sooner(inside: [u8], syntax: Syntax) -> Bool {
  last = inside.find_last(syntax.closer) else return false
  syntax == :angle
    or inside[..last].split(']')
      .any(before => not before.trim_end_chars(key_characters).ends_with("["))
}

// For the same rule, nothing sloppy may follow a value such as the one in <a x="1>one 5"y>.
fn may_run_past_its_tag(value: Str) -> Bool { value.has('>') }

// Nor may a word or a comma follow one such as the first in <a x="1 y="two words">.
fn may_run_to_next_value(value: Str) -> Bool { ends_in_equals(value) }

fn ends_in_equals(text: [u8]) -> Bool { text.trim_end_chars(spaces).ends_with("=") }
