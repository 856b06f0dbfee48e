// Finds where a start tag ends.
part of tag_text

// How a start tag's attributes end. Each size is counted from the tag's name.
internal type Ending = open(Size) | self_closing(Size) | malformed(Size)

spec fn TagText.is_sound(self, ending: Ending) -> Bool {
  match ending {
    :open(size) | :self_closing(size) => @text.get(size - 1) == @syntax.closer
      and has_no_loose_closer(@text.bytes, 0, size - 1, @syntax)
      and (ending is :open(_) or ends_in_slash(@text.bytes, 0, size - 1, @syntax))
    :malformed(size) => @text.is_boundary(size)
  }
}

internal fn TagText.ending(self) -> Ending {
  claim @is_sound(result)

  ending = @read_to_end()
  :open(size) | :self_closing(size) = ending else return ending
  if @may_hide_text(size) { :malformed(size) } else { ending }
}

fn TagText.read_to_end(self) -> Ending {
  claim @is_sound(result)

  var at = 0
  while @attribute_after(at) is some(found) {
    decreases @text.size - at
    invariant @text.is_boundary(at) and has_no_loose_closer(@text.bytes, 0, at, @syntax)

    at = found.end
  }

  @tag_end(@text.bytes.skip(at, spaces)) else :malformed(at)
}

fn TagText.tag_end(self, at: Size) -> Ending? { @tidy_tag_end(at) else @sloppy_tag_end(at) }

fn TagText.tidy_tag_end(self, at: Size) -> Ending? {
  if @text.get(at) == @syntax.closer { return :open(at + 1) }
  if @text.get(at) == '/' and @text.get(at + 1) == @syntax.closer { return :self_closing(at + 2) }
  none
}

fn TagText.sloppy_tag_end(self, at: Size) -> Ending? {
  if not @allows_sloppy or @syntax != :angle or @text.get(at) != '/' { return none }
  last = @text.bytes.skip(at + 1, spaces)
  if @text.get(last) == '>' { :self_closing(last + 1) } else { none }
}
