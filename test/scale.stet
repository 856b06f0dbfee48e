// Parses large inputs, each shaped to make some part of a parser quadratic. Each is timed against
// a sample of the same shape, since a quadratic part that's quick could stay under any fixed limit.
import tagmend { Schema, Syntax, Tag }

const input_size = 2_000_000
const time_limit = 20s

// The input is 20 times the sample, so linear work takes 20 times as long, and quadratic work 400.
const sample_size = input_size / 20
const max_slowdown = 150
const noise = 1s  // A busy machine can add this much to any run.

// With no limit on reopening, each byte, node and repair may cost this many times what it did.
const max_cost_ratio = 10

// Each part in turn is repeated, to fill an equal share of the input.
data Shape { parts: List<Text>, syntax: Syntax = :angle }

const shapes: List<Shape> = [
  Shape { parts: ["<p>Some <b>valid</b> words, as most are.</p>\n", "a[i] < b, and c. "] },
  Shape { parts: ["<div>", "</p>"] },
  Shape { parts: ["<div>", "<li></ul>"] },
  Shape { parts: ["<b>", "<p>a"] },
  Shape { parts: ["<p><b><i>a", "</b>"] },
  Shape { parts: ["<i><b>", "</i>a"] },
  Shape { parts: ["<b>", "<div><div></b>"] },
  Shape { parts: ["<b>", "<ul> "] },
  Shape { parts: ["<div><a></div>", "<div><a>", "</div>", "<div>a"] },
  Shape { parts: ["<ul>", "<td>"] },
  Shape { parts: [`<b x="`, `<b x='`] },
  Shape { parts: [`<b x="<b y=1 z=" `, " "] },
  Shape { parts: [`<b x="><b y=`, `<b x="?y=1>`] },
  Shape { parts: [`<b x='`, `<b y="<b z=1 `, `' `] },
  Shape { parts: [`<b x='<b y="1' `, " "] },
  Shape { parts: [`<b x="<b y=`, " ", "'", `">`] },
  Shape { parts: [`[b="`, "[b=[a]", "[word", `="]`], syntax: :square },
  Shape { parts: [`<b x="1 z=1' y='>`] },
  Shape { parts: ["<b", ` x="1"y`, ` x="a b/c`, " a/b", ">"] },
  Shape { parts: ["<b", ` z="<b x='1 2', y=3"`, ` z=">">`] },
  Shape { parts: [`<b x="1",`, " ", `<b x="1"/`, " "] },
  Shape { parts: ["[b=", "a[] [1]", "[", "word"], syntax: :square },
  Shape { parts: ["<!--", "<!doctype"] },
  Shape { parts: ["<code>", "</code "] },
  Shape { parts: ["<", "</"] },
  Shape { parts: ["[b=a ", "word "], syntax: :square },
  Shape { parts: ["[b=", "a ", "]", "[li]a"], syntax: :square },
  Shape { parts: ["[li]é", "[/b]"], syntax: :square },
  Shape { parts: ["<div>", "<q>", "</div>"] },
  Shape { parts: ["<ul><li>", "<q><li>"] },
  Shape { parts: ["<q><b><i><p>a", "</q>a"] },
  Shape { parts: ["<b>", "<q><b><p></q>", "</b>"] },
  Shape { parts: ["<cell><q>", "<u><div>", "<cell><b>a"] },
  Shape { parts: ["<cell><row>", "<cell><row>", "</cell>"] },
  Shape { parts: ["<cell>", "<div>", "<row></cell></row>"] },
  Shape { parts: ["<u>", "<q>", "<div>", "</u>"] },
  Shape { parts: ["<u>", "<div>", "<q>", "</u>", "</u>", "</q>", "</q>", "</u>"] },
  Shape { parts: ["<u><box><q></u></q>", "<box>"] },
  Shape { parts: ["<div>", "<link>a", "<url>a"] },
  Shape { parts: ["<link>", "<div>", "<link/>", "</link>"] },
  Shape { parts: ["<p><link><b>", "<p><link>a<p>a"] },
  Shape { parts: ["<b>", "<url><i>a", "<link><url>"] },
  Shape { parts: ["<link><q>", "<link/>", "</link>", "</q><link>"] },
  Shape { parts: ["<url><q>", "<div>", "<url/>", "</q>"] },
]

fn main() -> u8 {
  schema = Schema.new([
    Tag { name: "b", kind: :formatting },
    Tag { name: "i", kind: :formatting },
    Tag { name: "a", kind: :formatting, holds: :anything, parents: ["div"] },
    Tag { name: "code", kind: :inline, holds: :raw_text },
    Tag { name: "p", kind: :block },
    Tag { name: "div", kind: :block, holds: :anything },
    Tag { name: "ul", kind: :block, holds: :only(["li"]) },
    Tag { name: "li", kind: :block, holds: :anything, parents: ["ul"] },
    Tag { name: "tr", kind: :block, holds: :only(["td"]) },
    Tag { name: "td", kind: :block, holds: :anything, parents: ["tr"] },
    Tag { name: "q", kind: :block, holds: :anything, is_sealed: true },
    Tag { name: "row", kind: :block, holds: :only(["cell"]), is_sealed: true },
    Tag { name: "cell", kind: :block, holds: :anything, parents: ["row"], is_sealed: true },
    Tag { name: "u", kind: :formatting, holds: :anything },
    Tag { name: "box", kind: :block, holds: :anything, parents: ["u"] },
    Tag { name: "link", kind: :formatting, holds: :anything, is_exclusive: true },
    Tag { name: "url", kind: :inline, holds: :anything, is_exclusive: true },
  ])

  var exit_code: u8 = 0
  for shape in shapes {
    sample = measure(shape, sample_size, schema)
    run = measure(shape, input_size, schema)
    is_fine = run.elapsed < time_limit
      and run.elapsed < sample.elapsed * max_slowdown + noise
      and run.nodes <= run.bytes
      and run.repairs <= 2 * run.bytes
      and run.repeated_bytes <= 65_536 + 8 * run.bytes
    if not report(shape, run, is_fine) { exit_code = 1 }
    if not check_without_limit(shape, run, schema) { exit_code = 1 }
  }

  exit_code
}

// The tree may then be quadratic in the input, but the time has to keep in step with the two. The
// input is doubled until they're large.
fn check_without_limit(shape: Shape, usual: Run, schema: Schema) -> Bool {
  var size: Size = 1000
  loop {
    run = measure(shape, size, schema, max_reopened: size, allowance: Size.largest())
    is_fine = run.elapsed < usual.elapsed * max_cost_ratio * run.work() / usual.work() + noise
    if not is_fine or run.work() >= input_size { return report(shape, run, is_fine) }
    size *= 2
  }
}

fn report(shape: Shape, run: Run, is_fine: Bool) -> Bool {
  name = "{shape.parts.map(part => part.trim()).join(" ")} with a limit of {run.max_reopened}"
  counts = "{run.nodes} nodes and {run.repairs} repairs in {run.elapsed}"
  Console.print("{if is_fine { "ok" } else { "FAILED" }} {name}: {counts}")
  is_fine
}

data Run {
  max_reopened: Size,
  bytes: Size,
  nodes: Size,
  repairs: Size,
  repeated_bytes: Int,
  elapsed: Duration,
}

fn Run.work(self) -> Int { @bytes + @nodes + @repairs }

fn measure(
  shape: Shape,
  size: Size,
  schema: Schema,
  max_reopened: Size = 3,
  allowance: Size? = none,
) -> Run {
  source = shape.parts.map(part => fill(part, size / shape.parts.size)).join("")
  start = Clock.monotonic()
  parsed = tagmend.parse(source, schema, shape.syntax, max_reopened, allowance)
  elapsed = Clock.monotonic() - start
  nodes = parsed.tree.nodes[..]
  repeated_bytes = nodes.sum(node => {
    :element(element) = node.item else return 0
    :reopened(original) = element.origin else return 0
    nodes[original].span.end - nodes[original].span.start
  })

  repairs = parsed.repairs.size
  Run { max_reopened, bytes: source.size, nodes: nodes.size, repairs, repeated_bytes, elapsed }
}

fn fill(part: Str, size: Size) -> Text { part.repeat(size / part.size) }
