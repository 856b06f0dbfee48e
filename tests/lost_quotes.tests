// Posts in which some tags have lost their last quote, and other tags have awkward values.
import random
import tagmend { Schema, Syntax, Tag }
import ./helpers { mended, outcome }
import ./samples { bracketed, pick }
import ./tables { every_feature_tags, forum_tags, help_page_tags, sealed_tags }

// A value may hold brackets and whole tags, and may begin like anything that can follow a value.
const value_scraps: List<Text> = [
  "page?id=3", "x =", "é", " ", "\n", "=", "/", ">", "]", "< ", "[ ", "<=", "[=", "<b>", "[b]",
]

const lead_ins: List<Text> = ["=", " x=", " x = ", " w=1\nx="]

type Quote = double | single
data Value { lead_in: u8, scraps: List<u8> }
type Part = word | end_tag | quoted(Value) | unclosed(u8)

test "a missing quote costs no text and no tag" (parts: List<Part>, mark: Quote, syntax: Syntax) {
  quote = if mark == :double { "\"" } else { "'" }
  var source = "", words = "", values = List<Text>()
  for number, part in parts {
    match part {
      :word => {
        source.add("w{number} ")
        words.add("w{number} ")
      }
      :end_tag => source.add(bracketed("/span", syntax))
      :quoted(Value { lead_in, scraps }) => {
        value = scraps.map(scrap => value_scraps[scrap % value_scraps.size]).join("")
        source.add(
          bracketed("span{lead_ins[lead_in % lead_ins.size]}{quote}{value}{quote}", syntax)
        )
        values.push(value)
      }
      :unclosed(lead_in) => {
        value = "{quote}page?id={number}"
        source.add(bracketed("span{lead_ins[lead_in % lead_ins.size]}{value}", syntax))
        values.push(value)
      }
    }
  }

  schema = Schema.new(help_page_tags())
  tree = tagmend.parse(source, schema, syntax).tree
  expect tree.plain_text() == words
  expect values == tree.nodes.filter_map(node => {
    :element(element) = node.item else return none
    element.attributes().last().map(found => "{found.value}")
  })
}

// Each # is a quote of the other kind than the value's own.
const nested_scraps: List<Text> = [
  "go(#id=3#)", "#a b#", "dogs# ", "x=#1#", "<u x=#y=#>", "[u=#]#]",
]

// A start tag's attributes as they're written, and as their author meant them.
data WrittenAttributes { text: Text = "", meant: List<Text> = [] }

fn WrittenAttributes.add(edit self, name: Str, quote: Str, value: Str) {
  @text.add("{if name.is_empty() { "" } else { " " }}{name}={quote}{value}{quote}")
  @meant.push("{name}={value}")
}

// Draws whole attributes, with either kind of quote or none.
fn random_attributes(edit rng: random.Rng, syntax: Syntax) -> WrittenAttributes {
  // A tag from the table would count, inside one that isn't in it.
  var scraps = value_scraps.map(scrap => scrap.replace("b", "u")) + nested_scraps

  // A tag is text if it has both a pair and a closing bracket in quotes.
  has_pairs = syntax == :square and rng.chance(0.5)
  if has_pairs { scraps.retain(scrap => not scrap.has(']')) }

  var attributes = WrittenAttributes {}
  for name in ["", "x", "y", "z"][rng.below(2)..rng.between(1, 4)] {
    quote = pick(edit rng, ["\"", "'", ""])
    if quote.is_empty() {
      attributes.add(name, "", if has_pairs { "[clan]Bob" } else { "1" })
    } else {
      value = List.filled_by(rng.below(4), _ => scraps[rng.below(scraps.size)]).join("")
      attributes.add(name, quote, value.replace("#", if quote == "'" { "\"" } else { "'" }))
    }
  }

  attributes
}

// The post keeps within README.md's limits: it has no stray quote, no value ends in half a tag, and
// the tag after one that has lost its bracket is whole.
test "a lost quote hides no text, whatever the later tags hold" (seed: u32, syntax: Syntax) {
  var rng = random.new(seed)
  schema = Schema.new(help_page_tags())
  for _ in 0..20 {
    var source = "", words = "", meant = List<List<Text>>(), is_bracket_lost = false
    for number in 0..rng.below(6) {
      var attributes = random_attributes(edit rng, syntax)
      is_quote_lost = not is_bracket_lost and rng.chance(0.5)
      is_bracket_lost = is_quote_lost and rng.chance(0.3)
      if is_quote_lost {
        attributes.add("last", "", "{pick(edit rng, ["\"", "'"])}page?id={number}")
      }

      // A tag that isn't in the table is text, and so is one that never ends.
      name = pick(edit rng, ["span", "span", "grin"])
      tag = bracketed(name + attributes.text, syntax)
      written = if is_bracket_lost { tag[..tag.size - 1] } else { tag }
      if name == "span" and not is_bracket_lost {
        meant.push(attributes.meant)
      } else {
        words += written
      }

      source.add("{written} w{number} ")
      words.add(" w{number} ")
    }

    tree = tagmend.parse(source, schema, syntax).tree
    expect (source, tree.plain_text()) == (source, words)
    expect meant == tree.nodes.filter_map(node => {
      :element(element) = node.item else return none
      element.attributes().map(found => "{found.name}={found.value}")
    })
  }
}

// Each # is a quote of the other kind than the one that was lost.
const lost_scraps: List<Text> = [
  "a", "é", " ", " ", "  ", "#", "/", "=", " y=", " y=#1#", ",", "(", "\\",
]

test "a tag that has lost its last quote ends at its first closing bracket" (
  picks: List<u8>,
  mark: Quote,
  syntax: Syntax,
) {
  (quote, other) = if mark == :double { ("\"", "'") } else { ("'", "\"") }
  scraps = lost_scraps + if syntax == :angle { ["[1]", "\n", "\t"] } else { ["<", ">"] }
  value = picks.map(scrap => scraps[scrap % scraps.size]).join("").replace("#", other)
  tag = bracketed("span x=1 last={quote}{value}", syntax)

  schema = Schema.new(help_page_tags())
  source = tag + "one" + bracketed("br", syntax)
  tree = tagmend.parse(source, schema, syntax).tree
  expect tree.plain_text() == "one" and tree.nodes[0].span.end == tag.size
  :element(span) = tree.nodes[0].item else panic("the tag isn't text")
  expect span.attribute("x") == "1"
  expect span.attribute("last") is some(found)
    and found.starts_with(quote)
    and "{quote}{value}".starts_with(found)

  // No word of the value is left out of the attributes.
  read_back = span.attributes().map(attribute => "{attribute.name}{attribute.value}").join("")
  expect read_back.count("é") == value.count("é")
}

fn post_tags() -> List<Tag> {
  sealed_tags() + [Tag { name: "a", kind: :formatting }, Tag { name: "url", kind: :inline }]
}

// Returns the attributes of the start tag that the post begins with, and where that tag ends.
fn first_tag(source: Str, syntax: Syntax = :angle) -> (Text, Size) {
  schema = Schema.new(post_tags())
  parsed = tagmend.parse(source, schema, syntax)
  first = parsed.tree.nodes[0]
  :element(element) = first.item else panic("the tag isn't text")
  (element.attributes().map(found => "{found.name}:{found.value}").join("|"), first.span.end)
}

test "a quote that's never closed doesn't swallow what follows" {
  expect first_tag(`<a href="x>one</a>` + each("", ` <a href="/y">`)) == (`href:"x`, 11)
}

test "a quote that's never closed doesn't pair with the one that opens a later value" {
  later = each(`<a href="page.php?id=3">`, `<input value=">>">`, `<img alt = " ">`)
  expect first_tag(`<a href="x>one</a> ` + later) == (`href:"x`, 11)
  expect first_tag(`[quote="Ann]hello[/quote] [url="page?id=3"]`, :square) == (`:"Ann`, 12)
}

test "a closed value may hold brackets and end in an equals sign" {
  value = each(">=", "> or <=", "<b>a</b> + <b>b</b> =", "a<b =", "a>b and c<d")
  expect first_tag("<a x='{value}'y='1'>").0 == "x:{value}|y:1"
}

test "a lost quote doesn't pair with a later tag's, past a bracket in that tag" {
  title = each("Home > Help", "a < b")
  expect outcome("<a href='x>one</a> <a title=\"{title}\" href='help?id=3'>two</a>", post_tags())
    == ["<a(href='x) one> <a(title={title})(href=help?id=3) two>"]
  expect outcome(
    `[quote="Ann]hello[/quote] [quote=[clan]Bob link="topic=3"]hi[/quote]`,
    post_tags(),
  ) == [`<quote(="Ann) hello> <quote(=[clan]Bob)(link=topic=3) hi>`]
}

test "a lost quote doesn't pair with one that's nested in a later tag's value" {
  expect outcome(
    `<a href='x>one</a> <a href="javascript:open('page.htm?id=3')">two</a>`,
    post_tags(),
  ) == [`<a(href='x) one> <a(href=javascript:open('page.htm?id=3')) two>`]
  expect outcome(`[quote='Ann]hello[/quote] [url="javascript:go('id=3')"]two[/url]`, post_tags())
    == [`<quote(='Ann) hello> <url(=javascript:go('id=3')) two>`]
}

test "a tag that has lost both its quote and its bracket is text" {
  expect outcome(`[url="x click here [url="page?id=3"]two[/url]`, post_tags())
    == [`[url="x click here <url(=page?id=3) two>`]
}

test "a value may hold brackets and whole tags" {
  expect outcome(`<a title="<b>x</b>" href='y?id=3'>t</a>`, post_tags())
    == ["<a(title=<b>x</b>)(href=y?id=3) t>"]

  script = each(
    "if (a<b && c>d) go('id=3')",
    "if (c>d && a<b) go('id=' + n)",
    "if (c>d && a<b) s = 'x'; n = 1",
    "alert('a<b is bad'); go = 'page?id=' + n + '>'",
    "show(<a href='page?id='>x</a>)",
  )
  expect outcome("<a onclick=\"{script}\">t</a>".repeat(2), post_tags())
    == ["<a(onclick={script}) t>".repeat(2)]
}

test "a lost quote doesn't pair with a later tag's, past a stray quote in that tag" {
  expect outcome(
    `[quote="Ann]hello[/quote] [quote=[clan]O'Neil link="topic=3"]hi[/quote]`,
    post_tags(),
  ) == [`<quote(="Ann) hello> <quote(=[clan]O'Neil)(link=topic=3) hi>`]
}

// The quote after y= seems to open a value, but really closes the title.
test "a lost quote doesn't pair with a later tag's, past a value that ends in half a tag" {
  expect first_tag(`<a href="x>one</a> <u title='<u y=' z='go("id=3")'>`) == (`href:"x`, 11)
}

test "a tag that has lost its last quote ends at its bracket, past an apostrophe or a slash" {
  title = each("Tom and Ann's page", "Help / FAQ")
  expect outcome("<a href=x title=\"{title}>one</a>", post_tags())
    == ["<a(href=x)(title=\"{title}) one>"]
}

test "a tag that has lost its last quote is text if an opening bracket comes first" {
  expect outcome(`<a href="x y/z <b>one</b>`, post_tags()) == [`<a href="x y/z <b one>`]
}

test "the words after a lost quote are still attributes if they can be, and may close the tag" {
  expect outcome(`<a href="x id=/y title='a/b > c'>one</a>`, post_tags())
    == [`<a(href="x)(id=/y)(title=a/b > c) one>`]
  expect outcome(`<a title="Help / FAQ />one`, post_tags()) == [`<a(title="Help / FAQ) >one`]
}

test "between square brackets, a line break ends a value that has lost its quote" {
  source = "[quote=\"Ann\nit's so :-] ok"
  expect outcome(source, post_tags()) == [source]
}

test "a lost quote may pair with a stray one" {
  expect mended(`<span x="Ann>so :-"> ok`) == "<span(x=Ann>so :-)  ok>"
}

test "an apostrophe is a stray partner for its own value's lost single quote" {
  expect outcome("<a title='Tom's and Ann's page>one</a>", every_feature_tags())
    == ["<a title='Tom's and Ann's page>one", "a dropped at 34"]
}

test "a lost quote may pair with the next tag's lost one, if its bracket was lost too" {
  expect outcome(`[url="x click [url="?id=3]two[/url]`, post_tags())
    == ["<url(=x click [url=)(?id=3) two>"]
}

test "a value that ends in half a tag is taken for a lost quote" {
  expect mended(`<span title="> <b x=">`) == `<span(title=")  <b(x=") >>`
}

fn check_text_is_kept(broken_tag: Str, text: Str, syntax: Syntax) {
  schema = Schema.new(help_page_tags())
  source = broken_tag + text
  expect tagmend.parse(source, schema, syntax).tree.plain_text().ends_with(text)
}

// In each post, the text after the stray quote would finish the tag but for one sloppy spelling.
test "no sloppy spelling between angle brackets hides the text after a lost quote" {
  sloppy = each(` y='A B',`, ` y='A B', z=2`, ` y='A B',z`, ` y='A B'z`)
  check_text_is_kept(`<span x="1>`, "one 5\"{sloppy}>", :angle)
  check_text_is_kept("<span{sloppy} x=\"1>", `one 5">`, :angle)

  ending = each("/ >", " / >", " disk/ >", "disk>", ",>", ", ok>", ", y=2>")
  check_text_is_kept(each(`<span x="1>`, `<span y="a<b" x="1>`), `one 5"` + ending, :angle)
}

test "no pair of square brackets hides the text after a lost quote" {
  pair = each("[]", "[1]", " [id]")
  check_text_is_kept(`[span="1]`, "one 5\" y=a{pair}]", :square)
  check_text_is_kept("[span=a{pair} x=\"1]", `one 5"]`, :square)
  check_text_is_kept("[span=\"a{pair}]", "one{pair}]", :square)
}

test "a word after a later quote doesn't make it the partner of a lost one" {
  expect outcome(`<a href="x>one</a> said "hi there", ok`, forum_tags())
    == [`<a(href="x) one> said "hi there", ok`]
  expect outcome(`<a href="x title="two words">t</a>`, forum_tags())
    == [`<a(href="x)(title=two words) t>`]
}

test "a quote that's after an equals sign may touch the tag's end, but not a word or a comma" {
  expect outcome(`<br x="QQ=="/ >`, forum_tags()) == ["<br(x=QQ==) >"]
  expect outcome(`<br x="1 y= ", z">`, forum_tags()) == [`<br(x="1)(y=, z) >`]
}

test "a tag with a closing bracket in quotes may be sloppy where that hides nothing more" {
  expect outcome(`<br x="a>b" y="1"z>`, forum_tags()) == ["<br(x=a>b)(y=1)(z=) >"]
  expect outcome(`<br y="1",x="a>b">`, forum_tags()) == ["<br(y=1)(x=a>b) >"]
  expect outcome(`[br=a[] x="[clan] Bob"]`, forum_tags()) == ["<br(=a[])(x=[clan] Bob) >"]
}

test "a tag from the table that's in quotes isn't taken for the end of a sloppy tag" {
  expect outcome(`[br=a[] x="[b]"]`, forum_tags()) == ["<br(=a[])(x=[b]) >"]
  expect outcome(`[br=a[] x="b]"]`, forum_tags()) == [`[br=a[] x="b]"]`]
}
