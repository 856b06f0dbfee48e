fn block(name: Str, take holds: tags.Content = :anything, take parents: List<Text> = []) -> Tag {
  Tag { name, kind: :block, holds, parents }
}

test "a tag is found whatever its case" {
  schema = Schema.new([block("div"), block("Note"), block("*"), block("цитата")])
  expect schema.find("DIV") == 0 and schema.find("note") == 1 and schema.find("Note") == 1
  expect schema.find("*") == 2 and schema.find("цитата") == 3
  expect schema.find("di") is none and schema.find("") is none
}

test "a name that no input could spell is refused" {
  name = each("", "a b", "a>", "[a", "a/b", "a=", "a\"")
  expect Schema.new([block(name)]) fails :bad_name(_)
}

test "two tags can't share a name" {
  expect Schema.new([block("div"), block("DIV")]) fails :duplicate("DIV")
}

test "a parent or a child has to be in the table, with the same spelling" {
  expect Schema.new([block("li", parents: ["ul"])]) fails :unknown("ul")
  expect Schema.new([block("ul", :only(["li"]))]) fails :unknown("li")
  expect Schema.new([block("ul", :only(["LI"])), block("li")]) fails :unknown("LI")
}

test "a parent has to be able to hold the tag that needs it" {
  holds: tags.Content = each(:inline, :raw_text, :nothing, :only([]))
  expect Schema.new([block("ul", holds), block("li", parents: ["ul"])]) fails :contradiction(
    Nesting { parent: "ul", child: "li" }
  )
}

test "a listed child has to accept that parent" {
  expect Schema.new([
    block("ul", :only(["li"])),
    block("ol"),
    block("li", parents: ["ol"]),
  ]) fails :contradiction(Nesting { parent: "ul", child: "li" })
}

test "what's implied can't go round in a circle" {
  expect Schema.new([block("a", parents: ["b"]), block("b", parents: ["a"])]) fails :circular("a")
  expect Schema.new([block("ul", :only(["ul", "li"])), block("li")]) fails :circular("ul")

  // Only the first parent and the first child are ever implied.
  _ = Schema.new([block("ul", :only(["li", "ul"])), block("li", parents: ["ul", "li"])])
}

fn sealed(take tag: Tag) -> Tag { Tag { ..tag, is_sealed: true } }

test "a sealed tag has to be a block" {
  font = Tag { name: "font", kind: each(:inline, :formatting), holds: :anything }
  expect Schema.new([sealed(font)]) fails :sealed_non_block("font")
}

test "a sealed tag has to hold anything, itself or through its first children" {
  holds: tags.Content = each(:inline, :raw_text, :nothing, :only([]), :only(["p", "div"]))
  others = [block("p", :inline), block("div"), block("row", :only(["div", "p"]))]
  expect Schema.new([sealed(block("h1", holds))] + others) fails :sealed_without_room("h1")
  _ = Schema.new([sealed(block("grid", :only(["row", "p"])))] + others)
}

test "every parent of a sealed tag has to be sealed" {
  row = sealed(block("tr", parents: ["table", "tbody"]))
  others = [sealed(block("table")), row]
  expect Schema.new([block("tbody")] + others) fails :sealed_in_unsealed("tr")
  _ = Schema.new([sealed(block("tbody"))] + others)

  only_row = sealed(block("tr", parents: ["table"]))
  expect Schema.new([block("table", :only(["tr"])), only_row]) fails :sealed_in_unsealed("tr")
}

test "a sealed tag whose end tag is optional has to have a parent" {
  quote = Tag { ..sealed(block("quote")), is_end_optional: true }
  expect Schema.new([quote]) fails :sealed_without_end("quote")
  _ = Schema.new([sealed(block("post")), Tag { ..quote, parents: ["post"] }])
}

test "a tag that can't be sealed is found wherever it is in the table" {
  before = [sealed(block("quote")), block("div")]
  font = sealed(Tag { name: "font", kind: :formatting, holds: :anything })
  note = Tag { ..sealed(block("note")), is_end_optional: true }
  expect Schema.new(before + [font]) fails :sealed_non_block("font")
  expect Schema.new(before + [sealed(block("h1", :inline))]) fails :sealed_without_room("h1")
  expect Schema.new(before + [note]) fails :sealed_without_end("note")
}

test "an error about sealing names the tag, and says what's wrong with it" {
  expect "{SchemaError.sealed_non_block("font")}" == "font is sealed, but isn't a block"
  expect "{SchemaError.sealed_without_room("h1")}"
    == "h1 is sealed, so it or a first child must hold :anything"
  expect "{SchemaError.sealed_in_unsealed("tr")}" == "tr is sealed, but names a parent that isn't"
  expect "{SchemaError.sealed_without_end("quote")}"
    == "quote is sealed, so it must have a parent or need its end tag"
}

test "any tag but a block may be exclusive" {
  link = Tag { name: "a", kind: each(:inline, :formatting), is_exclusive: true }
  _ = Schema.new([link])

  div = Tag { ..block("div"), is_exclusive: true, is_sealed: each(false, true) }
  expect Schema.new([div]) fails :exclusive_block("div")
  expect Schema.new([link, div]) fails :exclusive_block("div")
  expect "{SchemaError.exclusive_block("div")}" == "div is exclusive, but is a block"
}

test "an error names the tags at fault" {
  expect "{SchemaError.bad_name("a b")}" == "\"a b\" can't be written as a tag's name"
  expect "{SchemaError.duplicate("b")}" == "the table describes b twice"
  expect "{SchemaError.unknown("LI")}"
    == "the table mentions LI, but has no tag that's spelled that way"
  expect "{SchemaError.circular("ul")}" == "the elements that are implied for ul would never end"
  expect "{SchemaError.contradiction(Nesting { parent: "p", child: "li" })}"
    == "the table both puts li in p and forbids it"
}
