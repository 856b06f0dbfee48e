// Parses large inputs, each shaped to make some part of a parser quadratic. Each is timed against
// a sample of the same shape, since a quadratic part that's quick could stay under any fixed limit.
import tagmend { Schema, Syntax, Tag }

const input_size = 2_000_000
const time_limit = 20s

// The input is 20 times the sample, so linear work takes 20 times as long, and quadratic work 400.
const sample_size = input_size / 20
const max_slowdown = 150
const noise = 1s  // A busy machine can add this much to any run.

// The input is the first half repeated, and then the second.
data Shape { first: Text, second: Text, syntax: Syntax = :angle }

const shapes: List<Shape> = [
  Shape { first: "<p>Some <b>valid</b> words, as most are.</p>\n", second: "a[i] < b, and c. " },
  Shape { first: "<div>", second: "</p>" },
  Shape { first: "<div>", second: "<li></ul>" },
  Shape { first: "<b>", second: "<p>a" },
  Shape { first: "<p><b><i>a", second: "</b>" },
  Shape { first: "<i><b>", second: "</i>a" },
  Shape { first: "<b>", second: "<div><div></b>" },
  Shape { first: "<ul>", second: "<td>" },
  Shape { first: `<b x="`, second: `<b x='` },
  Shape { first: `<b x="<b y=1 z=" `, second: " " },
  Shape { first: `<b x="><b y=`, second: `<b x="?y=1>` },
  Shape { first: "<!--", second: "<!doctype" },
  Shape { first: "<code>", second: "</code " },
  Shape { first: "<", second: "</" },
  Shape { first: "[b=a ", second: "word ", syntax: :square },
  Shape { first: "[li]é", second: "[/b]", syntax: :square },
]

fn main() -> u8 {
  schema = Schema.new([
    Tag { name: "b", kind: :formatting },
    Tag { name: "i", kind: :formatting },
    Tag { name: "code", kind: :inline, holds: :raw_text },
    Tag { name: "p", kind: :block },
    Tag { name: "div", kind: :block, holds: :anything },
    Tag { name: "ul", kind: :block, holds: :only(["li"]) },
    Tag { name: "li", kind: :block, holds: :anything, parents: ["ul"] },
    Tag { name: "tr", kind: :block, holds: :only(["td"]) },
    Tag { name: "td", kind: :block, holds: :anything, parents: ["tr"] },
  ])

  var exit_code: u8 = 0
  for shape in shapes {
    sample = measure(shape, sample_size, schema)
    run = measure(shape, input_size, schema)
    is_fine = run.elapsed < time_limit
      and run.elapsed < sample.elapsed * max_slowdown + noise
      and run.nodes <= run.bytes
      and run.repairs <= 2 * run.bytes
    if not is_fine { exit_code = 1 }
    counts = "{run.nodes} nodes and {run.repairs} repairs in {run.elapsed}"
    Console.print(
      "{if is_fine { "ok" } else { "FAILED" }} {shape.first.trim()} {shape.second}: {counts}"
    )
  }

  // The result is in proportion to the input here, though all of the formatting has to wait.
  start = Clock.monotonic()
  _ = tagmend.parse("<b>".repeat(300_000) + "<p>a", schema, :angle, max_reopened: 300_000)
  elapsed = Clock.monotonic() - start
  if elapsed >= time_limit {
    Console.print("FAILED with a high max_reopened: {elapsed}")
    exit_code = 1
  }

  exit_code
}

data Run { bytes: Size, nodes: Size, repairs: Size, elapsed: Duration }

fn measure(shape: Shape, size: Size, schema: Schema) -> Run {
  source = fill(shape.first, size / 2) + fill(shape.second, size / 2)
  start = Clock.monotonic()
  parsed = tagmend.parse(source, schema, shape.syntax)
  elapsed = Clock.monotonic() - start
  Run { bytes: source.size, nodes: parsed.tree.nodes.size, repairs: parsed.repairs.size, elapsed }
}

fn fill(part: Str, size: Size) -> Text { part.repeat(size / part.size) }
