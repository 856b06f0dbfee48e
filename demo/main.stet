// Prints the tree and the repairs for each forum post that's given as an argument, or for a sample.
import tagmend { Element, Schema, Tag }

const sample = """
  [b]Packing [color=green]list[/b] for
  [*]tent[/color]
  [*]stove[/i]
  [quote=Ann Lee]Use [code]gas[b][/code]
  """

fn forum_tags() -> List<Tag> {
  [
    Tag { name: "b", kind: :formatting },
    Tag { name: "i", kind: :formatting },
    Tag { name: "color", kind: :formatting },
    Tag { name: "url", kind: :inline },
    Tag { name: "code", kind: :inline, holds: :raw_text },
    Tag { name: "hr", kind: :block, holds: :nothing },
    Tag { name: "quote", kind: :block, holds: :anything },
    Tag { name: "list", kind: :block, holds: :only(["*"]) },
    Tag { name: "*", kind: :block, holds: :anything, parents: ["list"], is_end_optional: true },
  ]
}

fn label(element: Element) -> Text {
  value = element.value().map(text => "={text}") else ""
  mark = match element.origin {
    :written => ""
    :implied => " (implied)"
    :reopened(_) => " (reopened)"
  }

  "{element.tag.name}{value}{mark}"
}

fn report(post: Str, schema: Schema) -> List<Text> {
  parsed = tagmend.parse(post, schema, :square)
  var lines = List<Text>(), depth = 0
  for step in parsed.tree.walk() {
    indent = "  ".repeat(depth)
    match step {
      :text(text) | :comment(text) => lines.push("{indent}\"{text.replace("\n", `\n`)}\"")
      :enter(element) => {
        lines.push(indent + label(element))
        depth += 1
      }
      :leave(_) => depth -= 1
    }
  }

  lines + parsed.repairs.map(repair => "{repair}")
}

fn main() {
  schema = Schema.new(forum_tags())
  var posts = Env.args().map(argument => "{argument}")
  if posts.is_empty() { posts.push(sample) }
  for post in posts { Console.print(report(post, schema).join("\n")) }
}
