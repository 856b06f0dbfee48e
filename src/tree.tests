import ./attributes { attributes_in }
import ./schema { Schema }

// It has the table's first tag.
fn element(schema: Schema, rest_of_tag: Str = "]") -> Element {
  Element {
    tag: schema.tags[0],
    origin: :written,
    unread: attributes_in(rest_of_tag, schema, :square),
  }
}

fn node(parent: NodeId?, item: Item) -> Node {
  Node { parent, item, span: Span { start: 0, end: 0 } }
}

// This is 1[b]2[b][/b][b]3[/b][/b][b][/b].
fn sample(bold: Schema) -> Tree {
  Tree.new([
    node(none, :text("1")),
    node(none, :element(element(bold))),
    node(1, :text("2")),
    node(1, :element(element(bold))),
    node(1, :element(element(bold))),
    node(4, :text("3")),
    node(none, :element(element(bold))),
  ])
}

test "a node's children are listed in order, without their own children" {
  bold = Schema.new([Tag { name: "b", kind: :formatting }])
  tree = sample(bold)
  expect tree.top_level() == [0, 1, 6]
  expect tree.children(1) == [2, 3, 4] and tree.children(4) == [5]
  expect tree.children(each(0, 3, 6)).is_empty()
  expect tree.plain_text() == "123"
}

test "a walk leaves every element that it enters" {
  bold = Schema.new([Tag { name: "b", kind: :formatting }])
  tree = sample(bold)
  steps = tree.walk().map(step => match step {
    :enter(_) => "("
    :text(text) | :comment(text) => "{text}"
    :leave(_) => ")"
  })

  expect steps.join("") == "1(2()(3))()"
}

test "an empty tree has nothing to visit" {
  tree = Tree.new([])
  expect tree.top_level().is_empty() and tree.walk().count() == 0
}

test "an attribute is found whatever its case, and the first one wins" {
  schema = Schema.new([Tag { name: "quote", kind: :block }])
  quote = element(schema, "=Ann POST=7 post=8]")
  expect quote.value() == "Ann" and quote.attribute("post") == "7"
  expect quote.attribute("date") is none and element(schema).value() is none
}
