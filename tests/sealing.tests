// Quotes and cells that keep a slip inside them.
import tagmend { Schema, Tag }
import ./helpers { sealed_tags }

fn with_change(name: Str, change: fn(Tag) -> Tag) -> List<Tag> {
  sealed_tags().map(tag => if tag.name == name { change(tag) } else { tag })
}

fn with_optional_end(name: Str) -> List<Tag> {
  with_change(name, tag => Tag { ..tag, is_end_optional: true })
}

test "a table is refused if it seals a tag that can't be sealed" {
  _ = Schema.new(sealed_tags())

  sealed_font = with_change("font", tag => Tag { ..tag, is_sealed: true })
  sealed_heading = sealed_tags() + [Tag { name: "h1", kind: :block, is_sealed: true }]
  unsealed_table = with_change("table", tag => Tag { ..tag, is_sealed: false })
  expect Schema.new(sealed_font) fails :sealed_non_block("font")
  expect Schema.new(sealed_heading) fails :sealed_without_room("h1")
  expect Schema.new(unsealed_table) fails :sealed_in_unsealed("tr")
  expect Schema.new(with_optional_end("quote")) fails :sealed_without_end("quote")
}
