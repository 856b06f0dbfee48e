fn block(name: Str, take holds: tags.Content = :anything, take parents: List<Text> = []) -> Tag {
  Tag { name, kind: :block, holds, parents }
}

test "a tag is found whatever its case" {
  schema = Schema.new([block("div"), block("Note"), block("*"), block("цитата")])
  expect schema.find("DIV") == 0 and schema.find("note") == 1 and schema.find("Note") == 1
  expect schema.find("*") == 2 and schema.find("цитата") == 3
  expect schema.find("di") is none and schema.find("") is none
}

test "a name that no input could spell is refused" {
  name = each("", "a b", "a>", "[a", "a/b", "a=", "a\"")
  expect Schema.new([block(name)]) fails :bad_name(_)
}

test "two tags can't share a name" {
  expect Schema.new([block("div"), block("DIV")]) fails :duplicate("DIV")
}

test "a parent or a child has to be in the table, with the same spelling" {
  expect Schema.new([block("li", parents: ["ul"])]) fails :unknown("ul")
  expect Schema.new([block("ul", :only(["li"]))]) fails :unknown("li")
  expect Schema.new([block("ul", :only(["LI"])), block("li")]) fails :unknown("LI")
}

test "a parent has to be able to hold the tag that needs it" {
  holds: tags.Content = each(:inline, :raw_text, :nothing, :only([]))
  expect Schema.new([block("ul", holds), block("li", parents: ["ul"])]) fails :contradiction(
    Nesting { parent: "ul", child: "li" }
  )
}

test "a listed child has to accept that parent" {
  expect Schema.new([
    block("ul", :only(["li"])),
    block("ol"),
    block("li", parents: ["ol"]),
  ]) fails :contradiction(Nesting { parent: "ul", child: "li" })
}

test "what's implied can't go round in a circle" {
  expect Schema.new([block("a", parents: ["b"]), block("b", parents: ["a"])]) fails :circular("a")
  expect Schema.new([block("ul", :only(["ul", "li"])), block("li")]) fails :circular("ul")

  // Only the first parent and the first child are ever implied.
  _ = Schema.new([block("ul", :only(["li", "ul"])), block("li", parents: ["ul", "li"])])
}

test "an error names the tags at fault" {
  expect "{SchemaError.bad_name("a b")}" == "\"a b\" can't be written as a tag's name"
  expect "{SchemaError.duplicate("b")}" == "the table describes b twice"
  expect "{SchemaError.unknown("LI")}"
    == "the table mentions LI, but has no tag that's spelled that way"
  expect "{SchemaError.circular("ul")}" == "the elements that are implied for ul would never end"
  expect "{SchemaError.contradiction(Nesting { parent: "p", child: "li" })}"
    == "the table both puts li in p and forbids it"
}
