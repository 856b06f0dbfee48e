// Blocks that come where formatting which holds anything is open.
import random
import tagmend { Schema, Tag }
import ./helpers { mended, outline, repair_places, repairs }
import ./samples { bracketed, random_post }
import ./tables { forum_tags, help_page_tags }

test "a line break before a table doesn't tear it in two" {
  schema = Schema.new(forum_tags())
  source = "<p><font size=2>x</p>\n<table><tr><td>a</font>b<td>c</table>"
  parsed = tagmend.parse(source, schema, :angle)
  expect outline(parsed)
    == "<p <font(size=2) x>><~font(size=2) \n><table <tr <td <~font(size=2) a>b><td c>>>"
  expect repair_places(parsed) == [
    "font cut short at 17",
    "font reopened at 21",
    "font cut short at 22",
    "font reopened at 37",
  ]
}

test "reopened formatting doesn't put one paragraph inside another" {
  expect mended("<p><font>x</p><p>y<p>z", forum_tags()) == "<p <font x>><p <~font y>><p <~font z>>"
}

test "reopened formatting takes no implied block" {
  expect mended("<p><font></p>x<td>a</font>b<td>c", forum_tags())
    == "<p <font >><~font x><+table <+tr <td <~font a>b><td c>>>"
}

test "reopened formatting takes a block that names it as a parent, written or implied" {
  tags = forum_tags() + [
    Tag { name: "box", kind: :block, holds: :anything, parents: ["td", "font"] },
    Tag { name: "lid", kind: :block, parents: ["box"] },
  ]

  expect mended("<p><font></p>x<box>y", tags) == "<p <font >><~font x<box y>>"
  expect mended("<p><font></p>x<lid>y", tags) == "<p <font >><~font x<+box <lid y>>>"
}

test "reopened formatting that holds only certain blocks takes them" {
  tags = forum_tags() + [Tag { name: "ins", kind: :formatting, holds: :only(["p"]) }]
  expect mended("<p><ins></p> <p>x", tags) == "<p <ins >><~ins  <p x>>"
}

test "written formatting holds blocks, and its end tag closes them" {
  expect mended("<font><p>x</p></font>", forum_tags()) == "<font <p x>>"
  expect repairs("<font><p>x</p></font>", forum_tags()).is_empty()
  expect mended("<font><table><tr><td>a</font>b<td>c</table>", forum_tags())
    == "<font <table <tr <td a>>>>b<+table <+tr <td c>>>"
}

test "written formatting that holds only inline content leaves a table whole" {
  expect mended("<b><table><tr><td>a</b>b<td>c</table>", forum_tags())
    == "<b ><table <tr <td <~b a>b><td c>>>"
}

test "once it's cut short, formatting that holds anything acts as inline formatting" (seed: u32) {
  var rng = random.new(seed)
  others = each(forum_tags(), help_page_tags()).filter(tag => tag.name != "font")
  roomy = Schema.new(others + [Tag { name: "font", kind: :formatting, holds: :anything }])
  narrow = Schema.new(others + [Tag { name: "font", kind: :formatting, holds: :inline }])

  post = random_post(edit rng, others)
  middle = rng.choice(post.pieces)?.offset else 0
  lead_in = ["p", "font", "/p"].map(inside => bracketed(inside, post.syntax)).join("")
  source = lead_in + post.source[..middle] + bracketed("/font", post.syntax) + post.source[middle..]

  found = tagmend.parse(source, roomy, post.syntax)
  wanted = tagmend.parse(source, narrow, post.syntax)
  expect outline(found) == outline(wanted)
  expect repair_places(found) == repair_places(wanted)
}
