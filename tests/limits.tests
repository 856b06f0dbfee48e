// The two limits on reopening: the allowance and max_reopened.
import tagmend { Schema, Tag }
import ./helpers { outline, repair_places }
import ./tables { forum_tags, help_page_tags, sealed_tags }

// Reopening color costs 11 bytes, and b costs 3.
const three_items = "[list][*][color=red][b]a[*]b[*]c[/b][/color][/list]"

test "a long start tag is only repeated until the usual allowance runs out" {
  color = "[color={"a ".repeat(50_000)}]"
  source = color + "[*]a".repeat(25_000)
  expect source.size == 200_008

  schema = Schema.new(forum_tags())
  parsed = tagmend.parse(source, schema, :square)
  texts = parsed.tree.nodes.filter(node => node.item is :text(_)).map(node => node.span.start)
  reopened = parsed.repairs.filter(repair => repair.action is :reopened(_))
  abandoned = parsed.repairs.filter(repair => repair.action is :abandoned(_))
  expect reopened.size == 16
  expect reopened.map(repair => repair.at.offset) == texts[..16]
  expect abandoned.map(repair => repair.at.offset) == [texts[16]]
  expect texts.size == 25_000 and parsed.tree.plain_text() == "a".repeat(25_000)
}

test "formatting that costs more than is left is abandoned, and later formatting may still fit" {
  schema = Schema.new(forum_tags())
  parsed = tagmend.parse(three_items, schema, :square, allowance: 17)
  expect outline(parsed) == "<list <* <color(=red) <b a>>><* <~color(=red) <~b b>>><* <~b c>>>"
  expect repair_places(parsed) == [
    "b cut short at 24",
    "color cut short at 24",
    "color reopened at 27",
    "b reopened at 27",
    "b cut short at 28",
    "color cut short at 28",
    "color abandoned at 31",
    "b reopened at 31",
    "color dropped at 36",
  ]
}

test "formatting that's one byte over is abandoned, and its end tag is dropped" {
  schema = Schema.new(forum_tags())
  parsed = tagmend.parse(three_items, schema, :square, allowance: 16)
  expect outline(parsed) == "<list <* <color(=red) <b a>>><* <~color(=red) <~b b>>><* c>>"
  expect repair_places(parsed)[6..]
    == ["color abandoned at 31", "b abandoned at 31", "b dropped at 32", "color dropped at 36"]
}

test "nothing is reopened with an allowance of 0" {
  schema = Schema.new(forum_tags())
  parsed = tagmend.parse(three_items, schema, :square, allowance: 0)
  expect outline(parsed) == "<list <* <color(=red) <b a>>><* b><* c>>"
  expect repair_places(parsed)[2..]
    == ["color abandoned at 27", "b abandoned at 27", "b dropped at 32", "color dropped at 36"]
}

test "all of a table's formatting shares one allowance" {
  letters = "cdefghijklmno".char_list()
  schema =
    Schema.new(forum_tags() + letters.map(letter => Tag { name: "{letter}", kind: :formatting }))
  source = letters.map(letter => "<{letter}>".repeat(3)).join("") + "<p>a".repeat(2000)
  parsed = tagmend.parse(source, schema, :angle)
  expect parsed.repairs.count(repair => repair.action is :reopened(_))
    == (65_536 + 8 * source.size) / 3
  expect parsed.repairs.count(repair => repair.action is :abandoned(_)) == 3 * letters.size
}

test "only the latest few of one tag are reopened, and the loss is reported" {
  schema = Schema.new(help_page_tags())
  parsed = tagmend.parse("[i][b=1][b=2][b=3][b=4][p]a", schema, :square)
  values = parsed.tree.nodes.filter_map(node => {
    :element(element) = node.item else return none
    if element.origin is :reopened(_) { element.value() else element.tag.name[..] } else { none }
  })

  expect values == ["i", "2", "3", "4"]
  expect parsed.repairs.filter(repair => repair.action == :abandoned(1)).map(repair => "{repair}")
    == ["1:24: gave up reopening b, which is over max_reopened or the allowance"]
}

test "the caller chooses how many are reopened" {
  schema = Schema.new(help_page_tags())
  source = "<div>" + "<b>".repeat(4) + "</div>a"
  expect outline(tagmend.parse(source, schema, :angle, max_reopened: 0)).ends_with(">>>>>a")
  expect outline(tagmend.parse(source, schema, :angle, max_reopened: 4)).count("<~b") == 4
}

test "bold that's left open in every paragraph doesn't pile up" {
  schema = Schema.new(help_page_tags())
  source = "<p><b>a".repeat(1000)
  expect tagmend.parse(source, schema, :angle).tree.nodes.size == 3 * 1000 + 3 * 997 + 2 + 1
}

test "the limits on reopening count over the whole post" {
  schema = Schema.new(sealed_tags())
  limited = tagmend.parse("[b=1][quote][b=2][div]a[/quote]b", schema, :square, max_reopened: 1)
  expect outline(limited) == "<b(=1) ><quote <~b(=1) <b(=2) >><div <~b(=2) a>>>b"

  spent = tagmend.parse("[quote][b][div]a[/quote]".repeat(2), schema, :square, allowance: 3)
  expect outline(spent) == "<quote <b ><div <~b a>>><quote <b ><div a>>"
}
