import ./tag_text { Ending }
import ./tags { Tag }

fn just_bold() -> Schema { Schema.new([Tag { name: "b", kind: :formatting }]) }

fn ending_of(text: Str, syntax: Syntax) -> Ending {
  schema = just_bold()
  TagText.new(text, schema, syntax).ending()
}

fn listed(text: Str, syntax: Syntax) -> Text {
  schema = just_bold()
  attributes_in(text, schema, syntax).map(found => "{found.name}:{found.value}").join("|")
}

test "a value may be quoted, unquoted or missing" {
  text = ` href="a > b" alt='say "é"' width = 5 nowrap src=/x/?a=b>rest`
  expect listed(text, :angle) == `href:a > b|alt:say "é"|width:5|nowrap:|src:/x/?a=b`
  expect ending_of(text, :angle) == :open(text.size - "rest".size)
}

test "a quoted value needs no space after it" {
  expect listed(` a="1"b="2"/>`, :angle) == "a:1|b:2"
  expect ending_of(` a="1"b="2"/>`, :angle) == :self_closing(13)
}

test "a tag can have a value of its own" {
  expect listed("=http://example.com/?a=b/]", :square) == ":http://example.com/?a=b/"
  expect listed(`="[clan] Bob" post=7]`, :square) == ":[clan] Bob|post:7"
  expect listed("=]", :square) == ":"
  expect listed("=3>", :angle) == ":3"
}

test "between square brackets, an unquoted value can be several words on one line" {
  expect listed("=Ann O'Neil post=7 alt=a cat /]", :square) == ":Ann O'Neil|post:7|alt:a cat"
  expect ending_of("=red\nand more]", :square) == :malformed(4)
}

test "between square brackets, words alone aren't attributes" {
  expect ending_of(" think so]", :square) == :malformed(0)
}

test "a tag that meets another bracket or the end of the input is malformed" {
  expect ending_of(" a=1 <b>", :angle) == :malformed(4)
  expect ending_of("=x[b]", :square) == :malformed(2)
  expect ending_of(` a="1"`, :angle) == :malformed(6)
  expect ending_of(` a="1" =2>`, :angle) == :malformed(6)
}
