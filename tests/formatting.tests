// Formatting that's cut short and reopened.
import tagmend { Schema, Tag }
import ./helpers { mended, repairs }
import ./tables { formatting_with_parent_tags, help_page_tags }

test "formatting that overlaps is cut short and reopened" {
  expect mended("<b>1<i>2</b>3</i>4") == "<b 1<i 2>><~i 3>4"
  expect repairs("<b>1<i>2</b>3</i>4") == ["1:9: cut i short", "1:13: reopened i"]
}

test "formatting isn't reopened if it has nothing left to cover" {
  expect mended("<b><i>1</b></i>2") == "<b <i 1>>2"
  expect repairs("<b><i>1</b></i>2") == ["1:8: cut i short"]
  expect mended("<p><b>1</p>") == "<p <b 1>>"
}

test "formatting carries on inside a block and after it, in its first order" {
  expect mended("<i><b>1<p>2</p>3</b>4") == "<i <b 1>><p <~i <~b 2>>><~i <~b 3>4>"
}

test "formatting that may hold blocks is still only reopened inside them" {
  expect mended("<div><font>1</div><p>2") == "<div <font 1>><p <~font 2>>"
}

test "formatting carries on through a list, but not between its items" {
  expect mended("<ul><li><b>1</li> <li>2</b></ul>") == "<ul <li <b 1>> <li <~b 2>>>"
}

test "formatting is reopened around an inline element, but never in raw text" {
  expect mended("<p><b></p><code>1</code><br>") == "<p <b >><~b <code 1><br >>"

  tags = help_page_tags() + [Tag { name: "pre", kind: :block, holds: :raw_text }]
  expect mended("<b><pre>1</pre>2", tags) == "<b ><pre 1><~b 2>"
}

test "formatting is reopened around whitespace" {
  expect mended("<b><i>1</b> </i>2") == "<b <i 1>><~i  >2"
}

test "formatting that has to keep waiting doesn't hold up later formatting" {
  expect mended("<c><a><b></c>1<c>2", formatting_with_parent_tags())
    == "<c <a <b >>><~b 1><c <~a <~b 2>>>"
}

test "formatting that needs a parent is reopened inside later formatting that is one" {
  tags = formatting_with_parent_tags() + [Tag { name: "u", kind: :formatting, parents: ["c", "b"] }]
  expect mended("<c><u><b></c>w", tags) == "<c <u <b >>><~b <~u w>>"
}

test "formatting is reopened even if its end tag is optional" {
  tags = help_page_tags().map(tag => Tag { ..tag, is_end_optional: tag.name == "b" })
  expect mended("<p><b>1</p>2", tags) == "<p <b 1>><~b 2>"
  expect repairs("<p><b>1</p>2", tags) == ["1:8: cut b short", "1:12: reopened b"]
}

test "an inline element that isn't formatting stays closed" {
  expect mended("<b><span>1</b>2</span>") == "<b <span 1>>2"
}

test "formatting that was only implied stays closed" {
  tags = help_page_tags() + [Tag { name: "note", kind: :inline, parents: ["i"] }]
  expect mended("<p><note>1</p>2", tags) == "<p <+i <note 1>>>2"
}

test "an end tag ends the latest start tag, whether that's open or waiting" {
  expect mended("<font><p><font>1</p></font>2</font>3") == "<font <p <font 1>>2>3"
  expect mended("<b><p><b>1</b>2</b>3") == "<b ><p <~b <b 1>2>3>"
}

test "a reopened element is only as late as its start tag" {
  expect mended("<c><a x=1><a x=2></c><c>w</a>v", formatting_with_parent_tags())
    == "<c <a(x=1) ><a(x=2) >><c <~a(x=1) wv>>"
}

test "an end tag ends the latest start tag, even if an earlier one was reopened inside it" {
  expect mended("<c><a x=1><a x=2><c>w</a>v", formatting_with_parent_tags())
    == "<c <a(x=1) ><a(x=2) <c <~a(x=1) w>>><~a(x=1) v>>"
}

test "an implied element doesn't take the end tag of formatting that the author wrote" {
  tags = help_page_tags() + [Tag { name: "pre", kind: :block, holds: :raw_text, parents: ["font"] }]
  expect mended("<p><font>1</p><pre>2</pre></font></font>3", tags) == "<p <font 1>><+font <pre 2>>3"
  expect mended("<p><font>1</p><pre>2</pre></font>3", tags) == "<p <font 1>><+font <pre 2>3>"
}

test "the end tag of abandoned formatting doesn't end an earlier element" {
  source = "<font x=1><p>{"<font>".repeat(4)}</p>{"</font>".repeat(4)}a</font>b"
  expect mended(source) == "<font(x=1) <p <font <font <font <font >>>>>a>b"
  expect repairs(source).last() == "1:63: dropped a stray end tag for font"
}

test "a reopened element has its original's attributes, and points to it" {
  schema = Schema.new(help_page_tags())
  parsed = tagmend.parse("[b=1][p]a[p]b", schema, :square)
  expect parsed.tree.nodes[5].item is :element(bold)
    and bold.origin == :reopened(0)
    and bold.value() == "1"
  expect parsed.repairs.map(repair => repair.action) == [
    :cut_short(0),
    :reopened(2),
    :cut_short(2),
    :closed(1),
    :reopened(5),
    :closed(5),
    :closed(4),
  ]
}

type Name = b | i | span | p | div | ul | li | td
type Piece = start(Name) | end(Name) | word

// Whatever the blocks do, a word should be bold if some <b> before it has had no </b>.
test "formatting covers just the words between its tags" (pieces: List<Piece>) {
  var source = "", bold = 0, italic = 0, expected = List<(Int, Int)>()
  for piece in pieces {
    match piece {
      :word => {
        source.add("w")
        expected.push((bold, italic))
      }
      :start(name) => {
        source.add("<{name.name}>")
        bold += Int(name == :b)
        italic += Int(name == :i)
      }
      :end(name) => {
        source.add("</{name.name}>")
        bold -= Int(name == :b and bold > 0)
        italic -= Int(name == :i and italic > 0)
      }
    }
  }

  schema = Schema.new(help_page_tags())
  var around = List<Text>(), found = List<(Int, Int)>()
  parsed =
    tagmend.parse(source, schema, :angle, max_reopened: pieces.size, allowance: Size.largest())
  for step in parsed.tree.walk() {
    match step {
      :enter(element) => around.push(element.tag.name)
      :leave(_) => _ = around.pop()
      :text(words) | :comment(words) => {
        found.grow_by(
          words.size,
          (around.count(name => name == "b"), around.count(name => name == "i")),
        )
      }
    }
  }

  expect found == expected
}
