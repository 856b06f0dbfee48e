// Closing and implying elements so that everything has a place.
import tagmend { Schema, Span, Tag }
import ./helpers { mended, outline, repair_places, repairs }
import ./tables { every_feature_tags, help_page_tags, tbody_tags }

test "valid input is left as it is" {
  source = "a<ul>\n<li><p>b<br><b>c</b></p></li> </ul><code><b></code><div/>d"
  expect mended(source) == "a<ul \n<li <p b<br ><b c>>> ><code <b>><div >d"
  expect repairs(source).is_empty()
  expect mended("") == "" and repairs("").is_empty()
}

test "whatever is open at the end is closed" {
  expect mended("<div><code>a\nb") == "<div <code a\nb>>"
  expect repairs("<div><code>a\nb") == ["2:2: closed code", "2:2: closed div"]
}

test "an end tag closes what's inside its element" {
  expect mended("<div><p><span>a</div>b") == "<div <p <span a>>>b"
  expect repairs("<div><p><span>a</div>b") == ["1:16: closed span", "1:16: closed p"]
}

test "an end tag with nothing to end is dropped" {
  expect mended("a</p>b<br></br>") == "ab<br >"
  expect repairs("a</p>b<br></br>")
    == ["1:2: dropped a stray end tag for p", "1:11: dropped a stray end tag for br"]
}

test "a block closes the elements that can't hold it" {
  expect mended("<div><p><span>a<p>b</p></div>") == "<div <p <span a>><p b>>"
}

test "a list item ends when the next begins" {
  expect mended("<ol><li><div>a<li>b</li></ol>") == "<ol <li <div a>><li b>>"
  expect repairs("<ol><li>a<li>b</li></ol>") == ["1:10: closed li"]
  expect mended("<ul><li>a<ol><li>b<li>c</ol><li>d</ul>") == "<ul <li a<ol <li b><li c>>><li d>>"
}

test "missing parents are inserted" {
  expect mended("<p>a<td>b</td>") == "<p a><+table <+tr <td b>>>"
  expect repairs("<td>b</td>") == ["1:1: inserted a missing table", "1:1: inserted a missing tr"]
}

test "an inserted parent lasts until its end tag, or something that it can't hold" {
  expect mended("<li>a</li>\n<li>b</li>c") == "<+ul <li a>\n<li b>>c"
  expect mended("<li>a</li></ul><li>b</li>") == "<+ul <li a>><+ul <li b>>"
  expect repairs("<li>a</li></ul>") == ["1:1: inserted a missing ul"]
}

test "a cell goes to the innermost table" {
  expect mended("<table><td>a<table><td>b<tr><td>c</table><td>d</table>")
    == "<table <+tr <td a<table <+tr <td b>><tr <td c>>>><td d>>>"
}

test "a cell goes to the innermost table, however many parents it lacks there" {
  expect mended("<table><td>a<table><td>b", tbody_tags())
    == "<table <+tbody <+tr <td a<table <+tbody <+tr <td b>>>>>>>>"
}

test "an item ends the last one even if it could hold a list of its own" {
  tags: List<Tag> = [
    Tag { name: "body", kind: :block, holds: :anything },
    Tag { name: "ul", kind: :block, holds: :only(["li"]), parents: ["body", "li"] },
    Tag { name: "li", kind: :block, holds: :anything, parents: ["ul"] },
  ]

  expect mended("<li>a<li>b<ul><li>c", tags) == "<+body <+ul <li a><li b<ul <li c>>>>>"
}

test "nodes and repairs point to each other and to the input" {
  schema = Schema.new(help_page_tags())
  parsed = tagmend.parse("é[LI Value=3]a", schema, :square)
  expect outline(parsed) == "é<+ul <li(Value=3) a>>"
  expect parsed.repairs.map(repair => (repair.action, repair.at.offset))
    == [(:implied(1), 2), (:closed(2), 15)]
  expect parsed.tree.nodes.map(node => (node.span.start, node.span.end))
    == [(0, 2), (2, 2), (2, 14), (14, 15)]
  expect parsed.tree.nodes[2].item is :element(item) and item.attribute("value") == "3"
}

test "a column is one character, and only a line feed ends a line" {
  schema = Schema.new(every_feature_tags())
  parsed = tagmend.parse("[quote]\n😀é[/b]\rx[/i]", schema, :square)
  expect repair_places(parsed) == ["b dropped at 14", "i dropped at 20", "quote closed at 24"]
  expect parsed.repairs.map(repair => (repair.at.line, repair.at.column))
    == [(2, 3), (2, 9), (2, 13)]
}

test "what's loose in a list or a table is given an item or a cell" {
  expect mended("<ul>a<li>b</li> <ul><li>c</ul></ul>") == "<ul <+li a><li b> <+li <ul <li c>>>>"
  expect mended("<table><p>a</p><td>b</table>") == "<table <+tr <+td <p a>><td b>>>"
  expect repairs("<table>a</table>") == ["1:8: inserted a missing tr", "1:8: inserted a missing td"]
}

test "a parent that's missing can itself be given a place" {
  expect mended("<ul><td>a") == "<ul <+li <+table <+tr <td a>>>>>"
  expect mended("<table><caption>a<div>b") == "<table <caption a><+tr <+td <div b>>>>"
}

test "a list is closed if its first child couldn't hold the newcomer either" {
  expect mended("<menu>a<div>b") == "<menu <+p a>><div b>"
}

test "leaving out an optional end tag is no repair, but leaving out any other still is" {
  tags = help_page_tags().map(tag => Tag { ..tag, is_end_optional: tag.name is "li" | "p" })
  source = "<ul><li>a<li><p>b</li><li>c</ul><p>d<p>e"
  expect mended(source, tags) == "<ul <li a><li <p b>><li c>><p d><p e>"
  expect repairs(source, tags).is_empty()
  expect repairs("<ul><li><div>a<li>", tags) == ["1:15: closed div", "1:19: closed ul"]
}

test "a comment stays where it is, and isn't text" {
  source = "<ul><!-- <li> --><li>a</li></ul>"
  expect mended(source) == "<ul <!-- <li> --><li a>>" and repairs(source).is_empty()

  schema = Schema.new(help_page_tags())
  expect tagmend.parse(source, schema, :angle).tree.plain_text() == "a"
}

test "only --> ends a comment" {
  schema = Schema.new(every_feature_tags())
  parsed = tagmend.parse("a<!-- old --!> b <!-- d --> e", schema, :angle)
  expect parsed.tree.nodes.map(node => node.item)
    is [:text("a"), :comment("<!-- old --!> b <!-- d -->"), :text(" e")]
  expect parsed.repairs.is_empty()
}

test "the usual parent isn't inserted where another of the parents is already open" {
  tags: List<Tag> = [
    Tag { name: "table", kind: :block, holds: :only(["tbody", "tr"]) },
    Tag { name: "tbody", kind: :block, holds: :only(["tr"]), parents: ["table"] },
    Tag { name: "tr", kind: :block, parents: ["tbody", "table"] },
  ]

  expect repairs("<table><tr>a</tr></table>", tags).is_empty()
  expect mended("<tr>a", tags) == "<+table <+tbody <tr a>>>"
}
