// Lists a start tag's attributes for a caller.
import ./schema { Schema }
import ./syntax { Syntax }
import ./tag_text { TagText }

// Both parts are as they were written, less any quotes. The value in [url=value] has an empty
// name, and an attribute that's only a name, as in <td nowrap>, has an empty value.
pub data Attribute { name: Str, value: Str }

// An iterator over a start tag's attributes.
pub type Attributes { tag: TagText, at: Size } where tag.text.is_boundary(at)

// The text begins just after the tag's name.
internal fn attributes_in(text: Str, schema: Schema, syntax: Syntax) -> Attributes {
  Attributes { tag: TagText.new(text, schema, syntax), at: 0 }
}

pub Attributes is Iterator {
  fn next(edit self) -> Attribute? {
    claim identical(@tag, old @tag)
    claim result is none or @at > old @at

    found = try @tag.attribute_after(@at)
    @at = found.end
    Attribute { name: found.name, value: found.value }
  }
}

// Returns the value of the first one with this name, ignoring the case of ASCII letters.
internal fn Attributes.value_of(take self, name: Str) -> Str? {
  from self

  while @next() is some(found) {
    decreases @tag.text.size - @at

    if found.name.equals_no_case_ascii(name) { return found.value }
  }

  none
}
