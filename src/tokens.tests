import ./tags { Tag }

// Writes each tag in parentheses, and puts a bar between tokens.
fn split(source: Str, syntax: Syntax = :angle) -> Text {
  schema = Schema.new([
    Tag { name: "b", kind: :formatting },
    Tag { name: "*", kind: :block },
    Tag { name: "code", kind: :inline, holds: :raw_text },
  ])

  parts = tokenize(source, schema, syntax).map(token => match token.kind {
    :text => "{source[token.span.start..token.span.end]}"
    :comment => "(!)"
    :start_tag(tag) => "({schema.tags[tag.id].name}{if tag.is_self_closing { "/" } else { "" }})"
    :end_tag(id) => "(/{schema.tags[id].name})"
  })

  parts.join("|")
}

test "tags are read in either syntax, and the other syntax is text" {
  expect split("") == ""
  expect split("é<b>ü</b>[b]") == "é|(b)|ü|(/b)|[b]"
  expect split("[*]a[b][/b]<b>", :square) == "(*)|a|(b)|(/b)|<b>"
}

test "a tag may be in upper case, have spaces at its end, or close itself" {
  expect split("<B ></B\n><b/><b />") == "(b)|(/b)|(b/)|(b/)"
}

test "whatever isn't a whole tag from the table is text" {
  source = each("a < b", "<grin>", "<bb>", "<>", "</>", "< b>", "</ b>", "<b", "</b", "<", "</b/>")
  expect split(source) == source
  expect split("<<b>><b<b>") == "<|(b)|><b|(b)"
}

test "raw text runs to its own end tag, or else to the end of the input" {
  expect split("<code><b></b><code></codes></CODE ><b>")
    == "(code)|<b></b><code></codes>|(/code)|(b)"
  expect split("[code]a[b][/code", :square) == "(code)|a[b][/code"
  expect split("<code></code>") == "(code)|(/code)"
  expect split("<code/><b>") == "(code/)|(b)"
}

test "a start tag includes its attributes, even one with brackets in it" {
  expect split(`<b title="<b>" x>a`) == "(b)|a"
  expect split(`[b=Ann Lee]a[b think so]`, :square) == "(b)|a[b think so]"
}

test "a start tag that never ends is text, along with what's in its quotes" {
  expect split(`<b title="<b>" <b>a`) == `<b title="<b>" |(b)|a`
}

test "a comment hides the tags in it, and a doctype is a comment" {
  expect split("a<!-- <b> -- --><b><!-->b-->") == "a|(!)|(b)|(!)|b-->"
  expect split(`<!DOCTYPE html PUBLIC "-//W3C//DTD HTML 3.2//EN">a`) == "(!)|a"
}

test "a comment that never ends is text, and so is one in raw text or a forum post" {
  expect split("--><!-- <b><!doctype <b><!doctype") == "--><!-- |(b)|<!doctype |(b)|<!doctype"
  expect split("<code><!--</code>-->") == "(code)|<!--|(/code)|-->"
  expect split("<!--[b]-->", :square) == "<!--|(b)|-->"
}
