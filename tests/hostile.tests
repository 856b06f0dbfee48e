// Input that's jumbled or very deep.
import tagmend { Schema, Syntax }
import ./tables { help_page_tags }

const scraps: List<Text> = [
  "<", ">", "[", "]", "/", "=", "\"", "'", " ", "\n", "é", "b", "li", "code", "<b ", "[b=", " x=",
  "<td>", "[li]", "</b>", "[/b]", "<code>", "[code]", "<!--", "-->", "<!doctype",
]

// The nodes are in the input's order, and nothing but end tags is left between them.
fn check_nothing_is_lost(source: Str, syntax: Syntax) {
  tags = help_page_tags()
  schema = Schema.new(tags)
  parsed = tagmend.parse(source, schema, syntax)

  var gaps = "", at = 0
  for node in parsed.tree.nodes {
    expect at <= node.span.start
    gaps.add(source[at..node.span.start])
    at = node.span.end
    match node.item {
      :text(text) | :comment(text) => expect text == source[node.span.start..at]
      :element(element) => expect element.attributes().all(found => source.contains(found.value))
    }
  }

  gaps.add(source[at..])
  var rest = gaps.words().list().join("").lower_ascii()
  for tag in tags {
    rest = rest.replace("{Char(syntax.opener)}/{tag.name}{Char(syntax.closer)}", "")
  }

  expect rest == ""
}

test "nothing is lost from a jumble of brackets and quotes" (picks: List<u8>, syntax: Syntax) {
  check_nothing_is_lost(picks.map(pick => scraps[pick % scraps.size]).join(""), syntax)
}

test "nothing is lost from any text" (source: Text, syntax: Syntax) {
  check_nothing_is_lost(source, syntax)
}

test "nothing is lost from a page that has a bit of everything" {
  page = `<!doctype html><!-- é --><P a="1" b='é' c=3 d><B>é<li>x</b ><br/><code><i></code></td>`
  check_nothing_is_lost(page, :angle)
  check_nothing_is_lost(`[font=Times New Roman size="2"]é[li][b]x[/font][code][b][/code]`, :square)
}

test "deep nesting needs no deep stack" {
  schema = Schema.new(help_page_tags())
  source = "<div>".repeat(100_000) + "a"
  parsed = tagmend.parse(source, schema, :angle)
  expect parsed.tree.walk().count() == 200_001 and parsed.repairs.size == 100_000
}
