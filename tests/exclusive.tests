// Links that end the one before.
import tagmend { Schema, Tag }
import ./helpers { outcome, repairs }
import ./tables { every_feature_tags, implied_link_tags, link_tags }

// Tries the table as it is, and with its links' end tags optional.
fn either_way(tags: [Tag]) -> List<Tag> {
  is_end_optional = each(false, true)
  tags.map(tag => if tag.is_exclusive { Tag { ..tag, is_end_optional } } else { tag })
}

test "a new link closes the one before, which claims no later end tag" {
  tags = either_way(link_tags())
  source = "<a href=x>one<a href=y>two</a>three"
  tree = "<a(href=x) one><a(href=y) two>three"
  expect outcome(source, tags) == [tree, "a closed at 13"]
  expect outcome(source + "</a>", tags) == [tree, "a closed at 13", "a dropped at 35"]
}

test "other formatting in the earlier link carries on around the new one" {
  expect outcome("[url=x][b]one[url=y]two[/url]three[/b]", either_way(link_tags())) == [
    "<url(=x) <b one>><~b <url(=y) two>three>",
    "b cut short at 13",
    "url closed at 13",
    "b reopened at 13",
  ]
}

test "a link that's waiting is abandoned, and no limit is blamed" {
  tags = either_way(link_tags())
  source = "<ul><li><a href=x>one<li><a href=y>two</a>three</ul>"
  expect outcome(source, tags) == [
    "<ul <li <a(href=x) one>><li <a(href=y) two>three>>",
    "a cut short at 21",
    "a abandoned at 25",
  ]

  expect repairs(source, tags)[1] == "1:26: gave up reopening a, as another a started"
}

test "a new link closes the earlier one's copy" {
  expect outcome("<ul><li><a href=x>one<li>two<a href=y>three</a></ul>four", link_tags()) == [
    "<ul <li <a(href=x) one>><li <~a(href=x) two><a(href=y) three>>>four",
    "a cut short at 21",
    "a reopened at 25",
    "a closed at 28",
  ]
}

test "a block in the earlier link is closed first" {
  expect outcome("<a href=x><div>one<a href=y>two</a></div>", link_tags()) == [
    "<a(href=x) <div one>><a(href=y) two>",
    "div closed at 18",
    "a closed at 18",
    "div dropped at 35",
  ]
}

test "a list in an anchor that was never ended is split by the next link" {
  expect outcome("[a name=top][list][*][a href=y]a[/a][*]b[/list]", every_feature_tags()) == [
    "<a(name=top) <list <* >>><a(href=y) a><+list <* b>>",
    "list closed at 21",
    "a closed at 21",
    "list implied at 36",
  ]
}

test "a self-closing link ends the one before" {
  expect outcome(`<a href=x>one<a name="n"/>two`, link_tags())
    == ["<a(href=x) one><a(name=n) >two", "a closed at 13"]
}

test "links that are ended need no repair, and other tags still nest" {
  expect outcome("<a href=x>one</a><b><b>two</b></b><a href=y>three</a>", link_tags())
    == ["<a(href=x) one><b <b two>><a(href=y) three>"]
  expect outcome("<a><url>one</url></a>", link_tags()) == ["<a <url one>>"]
}

test "a link that a limit abandoned gets no second repair, and claims no later end tag" {
  expect outcome("<div><a></div><a>one</a></a>", implied_link_tags(), max_reopened: 0)
    == ["<div <a >><a one>", "a cut short at 8", "a abandoned at 8", "a dropped at 24"]

  // The end tag after the box goes to the implied link, and not to the first.
  expect outcome("<div><a></div><a/><box></box></a>one", implied_link_tags(), max_reopened: 0)[0]
    == "<div <a >><a ><+a <box >>one"
}

test "an implied link ends with no repair" {
  expect outcome("<box>one<a>two</a>", implied_link_tags())
    == ["<+a <box one>><a two>", "a implied at 0", "box closed at 8"]
  expect outcome("<icon/><url>one</url>", implied_link_tags())
    == ["<+url <icon >><url one>", "url implied at 0"]
}

test "a link from outside a quote is ended for good by one inside, if it's in reach" {
  expect outcome("<div><a=x></div><quote>one<a=y>two</a></quote>three", implied_link_tags()) == [
    "<div <a(=x) >><quote <~a(=x) one><a(=y) two>>three",
    "a cut short at 10",
    "a reopened at 23",
    "a closed at 26",
  ]
}

test "a link around a quote is closed when its contents end, and never reopened" {
  tags = either_way(implied_link_tags())
  expect outcome("<a=x><quote>one<a=y>two</a></quote>three</a>", tags)
    == ["<a(=x) <quote one<a(=y) two>>>three", "a closed at 27", "a dropped at 40"]
  expect outcome("<div><a=x><box><quote><a/></quote></div>one", tags)
    == ["<div <a(=x) <box <quote <a >>>>>one", "box closed at 34", "a closed at 34"]
}

test "a link around a quote lasts as long as anything inside it is open" {
  expect outcome("<a href=x><font><quote><a href=y>a</a></quote>rest", every_feature_tags())
    == ["<a(href=x) <font <quote <a(href=y) a>>rest>>", "font closed at 50", "a closed at 50"]
}

test "an inline link around a quote stays open, as it would at an end tag" {
  expect outcome("[url=x][quote][url=y]one[/url][/quote]two[/url]", implied_link_tags())
    == ["<url(=x) <quote <url(=y) one>>two>"]
}

test "overdue formatting is closed with the link inside it, before the new link has its place" {
  expect outcome("<a><url><quote></a></quote><url>one</url>", implied_link_tags())
    == ["<a <url <quote >>><url one>", "a dropped at 15", "url closed at 27", "a closed at 27"]
}
