// Quotes and cells that keep a slip inside them.
import tagmend { Schema, Tag }
import ./helpers { outcome, repairs }
import ./tables { every_feature_tags, implied_font_tags, sealed_tags, strict_sealed_tags }

fn with_optional_end(name: Str) -> List<Tag> {
  sealed_tags()
    .map(tag => if tag.name == name { Tag { ..tag, is_end_optional: true } } else { tag })
}

test "an end tag in a cell doesn't reach an element around the table" {
  expect outcome("<div><table><tr><td>a</div>b<td>c</table>d</div>", sealed_tags())
    == ["<div <table <tr <td ab><td c>>>d>", "div dropped at 21"]
}

test "an item in a quote gets a list of its own" {
  expect outcome("[list][*][quote]a[*]b[/quote]c[/list]", sealed_tags())
    == ["<list <* <quote a<+list <* b>>>c>>", "list implied at 17"]
}

test "a quote's end tag ends an unfinished table inside it" {
  expect outcome("[quote][table][tr][td]a[/quote]b", sealed_tags())
    == ["<quote <table <tr <td a>>>>b", "table closed at 23"]
}

test "swapped end tags in an inner table don't tear the outer one" {
  source = "[table][tr][td][table][tr][td]a[/tr][/td][/table]b[/td][td]c[/td][/tr][/table]"
  expect outcome(source, strict_sealed_tags())
    == ["<table <tr <td <table <tr <td a>>>b><td c>>>", "td closed at 31", "td dropped at 36"]
}

test "doubled end tags in an inner table are dropped" {
  source = "[table][tr][td][table][tr][td]a[/td][/td][/tr][/tr][/table]b[/td][/tr][/table]"
  expect outcome(source, strict_sealed_tags())
    == ["<table <tr <td <table <tr <td a>>>b>>>", "td dropped at 36", "tr dropped at 46"]
}

test "the end tags of a cell and a row don't end an inner table that lacks its own" {
  source = "[table][tr][td][table][tr][td]a[/td][/tr][/td][/tr][/table]b"
  expect outcome(source, strict_sealed_tags()) == [
    "<table <tr <td <table <tr <td a>>>b>>>",
    "td dropped at 41",
    "tr dropped at 46",
    "td closed at 60",
    "tr closed at 60",
    "table closed at 60",
  ]
}

test "only a written inner table keeps a stray end tag" {
  tags = sealed_tags() + [Tag { name: "tables", kind: :block, holds: :only(["table"]) }]
  expect outcome("<tr>a<table></td>b</table>c", tags)[0]
    == "<+table <tr <+td a<table <+tr <+td b>>>c>>>"
  expect outcome("<td><tables>a</td></td>b", tags)[0]
    == "<+table <+tr <td <tables <+table <+tr <+td a>>>>>>>b"
}

test "a cell's end tag ends an unfinished quote inside it" {
  expect outcome("[table][tr][td][quote]a[/td][td]b[/td][/tr][/table]", strict_sealed_tags())
    == ["<table <tr <td <quote a>><td b>>>", "quote closed at 23"]
}

test "a sealed element that's never ended keeps the rest of the post" {
  expect outcome("[list][*][quote]a[/list]b", sealed_tags())
    == ["<list <* <quote ab>>>", "list dropped at 17", "quote closed at 25", "list closed at 25"]
}

test "raw text that's never ended takes in the end tag of its quote" {
  expect outcome("[quote][code]a[/quote]reply", every_feature_tags())
    == ["<quote <code a[/quote]reply>>", "code closed at 27", "quote closed at 27"]
}

test "an implied element seals nothing" {
  tags = sealed_tags() + [Tag { name: "cite", kind: :block, parents: ["quote"] }]
  expect outcome("<div><cite>a</div>b", tags)
    == ["<div <+quote <cite a>>>b", "quote implied at 5", "cite closed at 12"]
}

test "an implied element with a sealed tag stays in reach" {
  expect outcome("<td><quote>a<td>b</table>c", sealed_tags()) == [
    "<+table <+tr <td <quote a>><td b>>>c",
    "table implied at 0",
    "tr implied at 0",
    "quote closed at 12",
  ]
}

test "an ancestor that's out of reach doesn't keep an element from a parent that's in reach" {
  tags = sealed_tags() + [Tag { name: "note", kind: :block, parents: ["*", "td"] }]
  expect outcome("<table><tr><td><list><*><quote><note>a", tags)[0]
    == "<table <tr <td <list <* <quote >>><note a>>>>"
}

test "an element passes over a parent that's out of reach, and goes back to a sealed one" {
  tags = sealed_tags() + [Tag { name: "note", kind: :inline, parents: ["font", "td"] }]
  expect outcome("<td><font><quote>a<note>b", tags)[0]
    == "<+table <+tr <td <font <quote a>><~font <note b>>>>>"
}

test "formatting that its end tag can't reach is closed when its contents end" {
  tags = each(sealed_tags(), with_optional_end("font"))
  expect outcome("<font><table><tr><td>a</font>b<td>c</table>d", tags)
    == ["<font <table <tr <td ab><td c>>>>d", "font dropped at 22", "font closed at 35"]
}

test "formatting that was carried into a cell is ended there by its end tag" {
  expect outcome("<b><table><tr><td>a</b>b<td>c</table>d", sealed_tags())
    == ["<b ><table <tr <td <~b a>b><td c>>>d", "b cut short at 3", "b reopened at 18"]
}

test "overdue formatting doesn't cover the text that ends its contents" {
  expect outcome("<font><font><td></font></font></td>a", sealed_tags()) == [
    "<font <font <+table <+tr <td >>>>>a",
    "table implied at 12",
    "tr implied at 12",
    "font dropped at 16",
    "font dropped at 23",
    "font closed at 35",
    "font closed at 35",
  ]
}

test "overdue formatting isn't reopened after an element around it ends" {
  expect outcome("<div><font><list><*><quote></font></quote>a</div>b", sealed_tags()) == [
    "<div <font <list <* <quote >a>>>>b",
    "font dropped at 27",
    "list closed at 43",
    "font closed at 43",
  ]
}

test "a reopened copy can be overdue too" {
  tags = sealed_tags() + [Tag { name: "span", kind: :inline, holds: :anything }]
  expect outcome("<div><font></div><span><quote></font>a</quote>b</span>c", tags) == [
    "<div <font >><~font <span <quote a>b>>c",
    "font cut short at 11",
    "font reopened at 17",
    "font dropped at 30",
    "font closed at 47",
  ]
}

test "overdue formatting claims no second end tag, even once it's in reach" {
  expect outcome("<font><div><quote></font></quote></font>a</div>b", sealed_tags())
    == ["<font <div <quote >a>>b", "font dropped at 18", "font dropped at 33", "font closed at 41"]

  // The second one goes to an earlier font, whether that's written or implied.
  expect outcome("<font><font><div><quote></font></quote></font>a", sealed_tags())[0]
    == "<font <font <div <quote >>>>a"
  expect outcome("<box><font><box><quote></font></quote></font>a", implied_font_tags())[0]
    == "<+font <box <font <box <quote >>>>>a"
}

test "implied formatting that its end tag can't reach just stays open" {
  expect outcome("<box><quote></font></quote></box>a", implied_font_tags())
    == ["<+font <box <quote >>a>", "font implied at 0", "font dropped at 12"]
}

test "overdue formatting is closed by a tag that goes back to it, and doesn't take that tag" {
  expect outcome("<font><box><quote></font></quote><box>a</box>", implied_font_tags()) == [
    "<font <box <quote >>><+font <box a>>",
    "font dropped at 18",
    "box closed at 33",
    "font closed at 33",
    "font implied at 33",
  ]
}

test "the end of the input closes overdue formatting like any other" {
  expect outcome("<font><quote></font>a", sealed_tags())[1..]
    == ["font dropped at 13", "quote closed at 21", "font closed at 21"]
  expect outcome("<font><quote></font>a", with_optional_end("font"))[1..]
    == ["font dropped at 13", "quote closed at 21"]
}

test "formatting that's open when its quote ends is closed" {
  expect outcome("[quote][b]a[/quote]reply", each(sealed_tags(), with_optional_end("b")))
    == ["<quote <b a>>reply", "b closed at 11"]
}

test "formatting that's waiting when its quote ends is abandoned" {
  expect outcome("[quote][list][*][i]a[/list][/quote]b[/i]", sealed_tags())
    == ["<quote <list <* <i a>>>>b", "i cut short at 20", "i abandoned at 27", "i dropped at 36"]
}

test "formatting from outside a quote carries on past it, and gets the next end tag" {
  expect outcome("[b]x[quote][b]a[/quote]y[/b]z", sealed_tags()) == [
    "<b x><quote <~b <b a>>><~b y>z",
    "b cut short at 4",
    "b reopened at 11",
    "b closed at 15",
    "b cut short at 15",
    "b reopened at 23",
  ]
}

test "formatting ends with its cell, and not at a stray end tag" {
  expect outcome("<div><table><tr><td><b>a</div>b<td>c</table>d</div>", sealed_tags())
    == ["<div <table <tr <td <b ab>><td c>>>d>", "div dropped at 24", "b closed at 31"]
  expect outcome("<td><b>a<td>b", sealed_tags())
    == ["<+table <+tr <td <b a>><td b>>>", "table implied at 0", "tr implied at 0", "b closed at 8"]
}

test "formatting outlives an implied cell, but not its row" {
  expect outcome("<table><tr><b>a<td>b</table>c", sealed_tags()) == [
    "<table <tr <+td <b a>><td <~b b>>>>c",
    "td implied at 11",
    "b cut short at 15",
    "b reopened at 19",
    "b closed at 20",
  ]
}

test "the earliest is abandoned first, between the contents' end and the sealed element's" {
  expect repairs("<table><tr><td><quote><i><b><div></table>", sealed_tags()) == [
    "1:29: cut b short",
    "1:29: cut i short",
    "1:34: closed div",
    "1:34: gave up reopening i, as its sealed element ended",
    "1:34: gave up reopening b, as its sealed element ended",
    "1:34: closed quote",
  ]
}

test "formatting that a limit abandoned claims no end tag after its quote" {
  source = "<font><quote><div>{"<font>".repeat(4)}</div></quote>a</font>b"
  expect outcome(source, sealed_tags())[0] == "<font <quote <div <font <font <font <font >>>>>>a>b"
  expect repairs(source, sealed_tags())[4..] == [
    "1:43: gave up reopening font, which is over max_reopened or the allowance",
    "1:49: gave up reopening font, as its sealed element ended",
    "1:49: gave up reopening font, as its sealed element ended",
    "1:49: gave up reopening font, as its sealed element ended",
  ]
}

test "the end of the input abandons nothing, and excuses an optional end tag" {
  expect outcome("[quote][b][div]", sealed_tags())[1..]
    == ["b cut short at 10", "div closed at 15", "quote closed at 15"]
  expect outcome("[quote][b]a", with_optional_end("b"))[1..] == ["quote closed at 11"]
}
