// What counts as whitespace, in text and inside a tag.
import tagmend { Schema, Syntax }
import ./helpers { outcome, outline }
import ./samples { bracketed }
import ./tables { every_feature_tags, help_page_tags, sealed_tags }

test "a zero-width space in a list needs no item" {
  expect outcome("[list]\u{200b}[*]a[/list]", every_feature_tags()) == ["<list \u{200b}<* a>>"]
}

test "a no-break space isn't whitespace inside a tag" {
  schema = Schema.new(every_feature_tags())
  parsed = tagmend.parse("[b\u{a0}]a", schema, :square)
  expect parsed.tree.nodes.map(node => node.item) is [:text("[b\u{a0}]a")]
  expect parsed.repairs.is_empty()
}

test "a tab may be between the words of an unquoted value, but a line break may not" {
  expect outcome("[quote=Ann\tLee\tid=3]hi[/quote]", sealed_tags())
    == ["<quote(=Ann\tLee)(id=3) hi>"]
  expect outcome("[quote=Ann\nLee\tid=3]hi[/quote]", sealed_tags())
    == ["[quote=Ann\nLee\tid=3]hi", "quote dropped at 22"]
}

test "a tab counts as a space does, wherever it is" (insides: List<List<u8>>, syntax: Syntax) {
  parts: List<Text> = [" ", " ", "a", "é", "=", " x=", "/", ",", "\"", "'", "\n", "[1]"]
  tags = insides.map(picks => {
    inside = picks.map(pick => parts[pick % parts.size]).join("")
    bracketed("b={inside}", syntax) + " " + bracketed("/b ", syntax)
  })

  schema = Schema.new(help_page_tags())
  with_spaces = tags.join("")
  with_tabs = with_spaces.replace(" ", "\t")
  expect outline(tagmend.parse(with_tabs, schema, syntax)).replace("\t", " ")
    == outline(tagmend.parse(with_spaces, schema, syntax))
}
