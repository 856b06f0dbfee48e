// Posts in which some tags have lost their last quote, and other tags have awkward values.
import tagmend { Schema, Syntax }
import ./helpers { help_page_tags, mended }
import ./samples { bracketed }

// A value may hold brackets and whole tags, and may begin like anything that can follow a value.
const value_scraps: List<Text> = [
  "page?id=3", "x =", "é", " ", "\n", "=", "/", ">", "]", "< ", "[ ", "<=", "[=", "<b>", "[b]",
]

const lead_ins: List<Text> = ["=", " x=", " x = ", " w=1\nx="]

type Quote = double | single
data Value { lead_in: u8, scraps: List<u8> }
type Part = word | end_tag | quoted(Value) | unclosed(u8)

test "a missing quote costs no text and no tag" (parts: List<Part>, mark: Quote, syntax: Syntax) {
  quote = if mark == :double { "\"" } else { "'" }
  var source = "", words = "", values = List<Text>()
  for number, part in parts {
    match part {
      :word => {
        source.add("w{number} ")
        words.add("w{number} ")
      }
      :end_tag => source.add(bracketed("/span", syntax))
      :quoted(Value { lead_in, scraps }) => {
        value = scraps.map(pick => value_scraps[pick % value_scraps.size]).join("")
        source.add(
          bracketed("span{lead_ins[lead_in % lead_ins.size]}{quote}{value}{quote}", syntax)
        )
        values.push(value)
      }
      :unclosed(lead_in) => {
        value = "{quote}page?id={number}"
        source.add(bracketed("span{lead_ins[lead_in % lead_ins.size]}{value}", syntax))
        values.push(value)
      }
    }
  }

  schema = Schema.new(help_page_tags())
  tree = tagmend.parse(source, schema, syntax).tree
  expect tree.plain_text() == words
  expect values == tree.nodes.filter_map(node => {
    :element(element) = node.item else return none
    element.attributes().last().map(found => "{found.value}")
  })
}

test "a lost quote may pair with a stray one" {
  expect mended(`<span x="Ann>so :-"> ok`) == "<span(x=Ann>so :-)  ok>"
}

test "a value that ends in half a tag is taken for a lost quote" {
  expect mended(`<span title="> <b x=">`) == `<span(title=")  <b(x=") >>`
}

fn check_text_is_kept(broken_tag: Str, text: Str, syntax: Syntax) {
  schema = Schema.new(help_page_tags())
  source = broken_tag + text
  expect tagmend.parse(source, schema, syntax).tree.plain_text().ends_with(text)
}

// In each post, the text after the stray quote would finish the tag but for one sloppy spelling.
test "no sloppy spelling between angle brackets hides the text after a lost quote" {
  sloppy = each(` y='A B',`, ` y='A B', z=2`, ` y='A B',z`, ` y='A B'z`)
  check_text_is_kept(`<span x="1>`, "one 5\"{sloppy}>", :angle)
  check_text_is_kept("<span{sloppy} x=\"1>", `one 5">`, :angle)

  ending = each("/ >", " / >", " disk/ >", "disk>", ",>", ", ok>", ", y=2>")
  check_text_is_kept(each(`<span x="1>`, `<span y="a<b" x="1>`), `one 5"` + ending, :angle)
}

test "no pair of square brackets hides the text after a lost quote" {
  pair = each("[]", "[1]", " [id]")
  check_text_is_kept(`[span="1]`, "one 5\" y=a{pair}]", :square)
  check_text_is_kept("[span=a{pair} x=\"1]", `one 5"]`, :square)
  check_text_is_kept("[span=\"a{pair}]", "one{pair}]", :square)
}
