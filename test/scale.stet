// Parses large inputs, each shaped to make some part of a parser quadratic. Any that was would take
// minutes, and not the fraction of a second that these do.
import tagmend { Schema, Syntax, Tag }

const input_size = 2_000_000
const time_limit = 20s

// The input is the first half repeated, and then the second.
data Shape { first: Text, second: Text, syntax: Syntax = :angle }

const shapes: List<Shape> = [
  Shape { first: "<p>Some <b>valid</b> words, as most are.</p>\n", second: "a[i] < b, and c. " },
  Shape { first: "<div>", second: "</p>" },
  Shape { first: "<div>", second: "<li></ul>" },
  Shape { first: "<b>", second: "<p>a" },
  Shape { first: "<p><b><i>a", second: "</b>" },
  Shape { first: "<i><b>", second: "</i>a" },
  Shape { first: "<b>", second: "<div><div></b>" },
  Shape { first: "<ul>", second: "<td>" },
  Shape { first: `<b x="`, second: `<b x='` },
  Shape { first: `<b x="<b y=1 z=" `, second: " " },
  Shape { first: "<!--", second: "<!doctype" },
  Shape { first: "<code>", second: "</code " },
  Shape { first: "<", second: "</" },
  Shape { first: "[b=a ", second: "word ", syntax: :square },
  Shape { first: "[li]é", second: "[/b]", syntax: :square },
]

fn main() -> u8 {
  schema = Schema.new([
    Tag { name: "b", kind: :formatting },
    Tag { name: "i", kind: :formatting },
    Tag { name: "code", kind: :inline, holds: :raw_text },
    Tag { name: "p", kind: :block },
    Tag { name: "div", kind: :block, holds: :anything },
    Tag { name: "ul", kind: :block, holds: :only(["li"]) },
    Tag { name: "li", kind: :block, holds: :anything, parents: ["ul"] },
    Tag { name: "tr", kind: :block, holds: :only(["td"]) },
    Tag { name: "td", kind: :block, holds: :anything, parents: ["tr"] },
  ])

  var exit_code: u8 = 0
  for shape in shapes {
    source = half(shape.first) + half(shape.second)
    start = Clock.monotonic()
    parsed = tagmend.parse(source, schema, shape.syntax)
    elapsed = Clock.monotonic() - start

    is_fine = elapsed < time_limit and parsed.tree.nodes.size <= source.size
    if not is_fine { exit_code = 1 }
    counts = "{parsed.tree.nodes.size} nodes and {parsed.repairs.size} repairs in {elapsed}"
    Console.print(
      "{if is_fine { "ok" } else { "FAILED" }} {shape.first.trim()} {shape.second}: {counts}"
    )
  }

  exit_code
}

fn half(part: Str) -> Text { part.repeat(input_size / 2 / part.size) }
