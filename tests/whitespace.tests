// What counts as whitespace, in text and inside a tag.
import tagmend { Schema }
import ./helpers { outcome }
import ./tables { every_feature_tags }

test "a zero-width space in a list needs no item" {
  expect outcome("[list]\u{200b}[*]a[/list]", every_feature_tags()) == ["<list \u{200b}<* a>>"]
}

test "a no-break space isn't whitespace inside a tag" {
  schema = Schema.new(every_feature_tags())
  parsed = tagmend.parse("[b\u{a0}]a", schema, :square)
  expect parsed.tree.nodes.map(node => node.item) is [:text("[b\u{a0}]a")]
  expect parsed.repairs.is_empty()
}
