// Finds where a start tag ends.
part of tag_text

// How a start tag's attributes end. Each size is counted from the tag's name.
internal type Ending = open(Size) | self_closing(Size) | malformed(Size)

spec fn TagText.is_sound(self, ending: Ending) -> Bool {
  match ending {
    :open(size) | :self_closing(size) => @text.get(size - 1) == @syntax.closer
      and has_no_loose_closer(@text.bytes, 0, size - 1, @syntax)
      and (ending is :open(_) or ends_in_slash(@text.bytes, 0, size - 1, @syntax))
    :malformed(size) => @text.is_boundary(size)
  }
}

// A closing bracket in quotes may really be the end of a tag that has lost a quote. So if a tag has
// one, and takes a sloppy spelling to reach its end, then it's left as text and hides nothing.
internal fn TagText.ending(self) -> Ending {
  claim @is_sound(result)

  ending = @read_to_end()
  :open(size) | :self_closing(size) = ending else return ending
  if not has_quoted_closer(@text.bytes[..size - 1], @syntax) { return ending }

  tidy = TagText { ..self, text: @text[..size], allows_sloppy: false }.read_to_end()
  if tidy == :open(size) or tidy == :self_closing(size) { ending } else { :malformed(size) }
}

// Returns whether a tag has a closing bracket inside it, other than that of a pair such as [id].
fn has_quoted_closer(inside: [u8], syntax: Syntax) -> Bool {
  last = inside.find_last(syntax.closer) else return false
  syntax == :angle
    or inside[..last].split(']')
      .any(before => not before.trim_end_chars(key_characters).ends_with("["))
}

fn TagText.read_to_end(self) -> Ending {
  claim @is_sound(result)

  var at = 0
  while @attribute_after(at) is some(found) {
    decreases @text.size - at
    invariant @text.is_boundary(at) and has_no_loose_closer(@text.bytes, 0, at, @syntax)

    at = found.end
  }

  @tag_end(@text.bytes.skip(at, spaces)) else :malformed(at)
}

fn TagText.tag_end(self, at: Size) -> Ending? { @tidy_tag_end(at) else @sloppy_tag_end(at) }

fn TagText.tidy_tag_end(self, at: Size) -> Ending? {
  if @text.get(at) == @syntax.closer { return :open(at + 1) }
  if @text.get(at) == '/' and @text.get(at + 1) == @syntax.closer { return :self_closing(at + 2) }
  none
}

fn TagText.sloppy_tag_end(self, at: Size) -> Ending? {
  if not @allows_sloppy or @syntax != :angle or @text.get(at) != '/' { return none }
  last = @text.bytes.skip(at + 1, spaces)
  if @text.get(last) == '>' { :self_closing(last + 1) } else { none }
}
