# tagmend
Forum posts and old help pages are full of tags that overlap or never close. This Stet package parses such markup, in `[square]` or `<angle>` brackets, into a tree that's always properly nested.

You give it a table of your tags, which says what may contain what. It then inserts missing parents, ends a list item when the next begins, and reopens formatting that was cut short. It keeps your text in order, and lists each repair with its line and column.

**This isn't a sanitizer.** Text and attributes come back as they were written, with nothing decoded, and a tag that isn't in your table, such as `<script>`, comes back as text. Escape them when you write a page, and check any URL.

## Parsing a post
Add the package to your program with `stet add PATH/TO/THIS/FOLDER forum/tagmend`, where `forum` is any scope that you like. Then describe your tags once with `Schema.new`, and call `parse` for each post, with `:square` or `:angle` for its brackets. `parse` never fails.

In this post, Ann's bold is never ended, the reply's bold and italics overlap, and the items have no list.

```stet
import forum/tagmend { Schema, Tag }

const post = """
  [quote=Ann][b]What should I pack?[/quote]
  Bring [b]warm [i]and[/b] dry[/i] clothes, and also:
  [*]a tent
  [*]a [url=https://example.com/stoves]stove[/url]
  """

fn main() {
  schema = Schema.new([
    Tag { name: "b", kind: :formatting },
    Tag { name: "i", kind: :formatting },
    Tag { name: "url", kind: :formatting, is_exclusive: true },
    Tag { name: "quote", kind: :block, holds: :anything, is_sealed: true },
    Tag { name: "list", kind: :block, holds: :only(["*"]) },
    Tag { name: "*", kind: :block, holds: :anything, parents: ["list"], is_end_optional: true },
  ])

  parsed = tagmend.parse(post, schema, :square)

  var depth = 0
  for step in parsed.tree.walk() {
    indent = "  ".repeat(depth)
    match step {
      :enter(element) => {
        value = element.value().map(text => "={text}") else ""
        mark = if element.origin is :written { "" } else { " (added)" }
        Console.print("{indent}{element.tag.name}{value}{mark}")
        depth += 1
      }
      :text(text) => Console.print("{indent}\"{text.replace("\n", `\n`)}\"")
      :comment(_) => {}
      :leave(_) => depth -= 1
    }
  }

  for repair in parsed.repairs { Console.print("{repair}") }
}
```

The program prints the tree, and then the repairs:

```text
quote=Ann
  b
    "What should I pack?"
"\nBring "
b
  "warm "
  i
    "and"
i (added)
  " dry"
" clothes, and also:\n"
list (added)
  *
    "a tent\n"
  *
    "a "
    url=https://example.com/stoves
      "stove"
1:34: closed b
2:21: cut i short
2:25: reopened i
3:1: inserted a missing list
```

To try a post of your own, run `stet build demo/main.stet -o tmp/demo` in this folder, and then `tmp/demo '[b]your [i]own[/b] post'`. With no argument, the demo parses a sample.

## Reading the result
`parse` returns a `tree` and a list of `repairs`. Both borrow from the post and the schema.

`tree.walk()` visits everything in order, as in the example. It uses no recursion, so use it for untrusted input, which can nest to any depth. You can also read `tree.nodes`, where each node has its parent and its span of bytes in the input. `top_level()` and `children(id)` list nodes by their parent, and `plain_text()` returns all the text without the tags.

An element has its `tag` from your table, and an `origin`, which is `:written`, `:implied` or `:reopened(original)`. `attributes()` lists its attributes, `attribute("href")` finds one by name, and `value()` returns the `red` of `[color=red]`.

A repair has the name of its `tag`, a position `at` with an offset, a line and a column, and an `action`. Each action but the last holds the element's id.

| Action | What happened |
|-|-|
| `:implied` | The parser inserted a missing element. |
| `:closed` | It ended an element whose end tag hadn't come. |
| `:cut_short` | It ended formatting early. That formatting is then *waiting* to be reopened. |
| `:reopened` | It opened a copy of waiting formatting. |
| `:abandoned` | It gave up on reopening formatting. The repair's `is_sealed_in` is set if that's because a sealed element ended, and its `is_superseded` is set if a new link started. Otherwise the formatting was over a limit. |
| `:dropped_end_tag` | It left out an end tag that had nothing it could end. |

## Describing your tags
Each `Tag` in the table needs a name and a kind. The other fields are optional.

| Field | What it says |
|-|-|
| `name` | The input may spell the name with ASCII letters in either case. |
| `kind` | A tag is a `:block`, is `:inline`, or is `:formatting`, which is inline and gets reopened. |
| `holds` | This is what may be directly inside it: `:anything`, `:inline`, `:only(names)`, `:raw_text` or `:nothing`. The default is `:inline`, which means text and all but blocks. An `:only` element also holds whitespace, and its first name is inserted around anything else. |
| `parents` | If there are any, the element has to be directly inside one. The first is inserted when none is open. That one, its own first parent and so on up are the tag's *first parents*. |
| `is_end_optional` | Leaving out its end tag doesn't count as a repair. |
| `is_sealed` | A slip inside the element stays there, which suits quotes and tables. See [Sealed quotes and cells](#sealed-quotes-and-cells). |
| `is_exclusive` | Its start tag ends the earlier element with that tag, which suits links. See [Exclusive links](#exclusive-links). |

`Schema.new` fails if a name can't be written, is repeated or is unknown, if two rows contradict each other, if what's inserted would go round in a circle, if a tag is sealed that can't be, or if a block is exclusive.

## What's proved
The rules in this section hold for every table and input. Most are claims on `parse` in tagmend.stet, whose terms are in src/promises.stet.

**Telling tags from text is mostly just tested.** The rules below are about the text and tags that the parser found. They'd still hold if it took a tag for text, took raw text for a tag, misread an attribute, or took some of your words for part of a start tag. That last can happen, as in `x<i then y -> 0` or after a lost quote, and those words are then missing from the tree's text.

These rules are about the tree and your text:
- `Schema.new`, `parse` and each call that reads the result end without a panic, unless memory runs out or you give `children` an id that isn't in the tree.
- Every element and text has a parent that the table allows.
- Every byte of the input is in exactly one text, comment or tag. Each text, comment and start tag is in the tree once, in order. Text and comments are unchanged, and a start tag keeps its name and span.
- Only end tags are left out, and they have nothing in their brackets but a slash, a name from the table and spaces.
- A start tag begins with its name. Unless it has a quote in it, it stops at its first closing bracket, not counting pairs such as `[id]`. A comment stops at its first `-->`, and a doctype at its first `>`.
- Each element's contents follow it in `tree.nodes` without a break. `children` and `top_level` list just the nodes with that parent, in order, and `plain_text` joins all the text. A `walk` visits each node once, in order and inside its parent, and leaves each element after its last child.

These are about repairs, and the elements that the parser adds:
- Valid input gets no repairs, and each node has the parent that it was written in. Here *valid* means that it obeys the table, has every end tag in its place (even the optional ones), and has no exclusive link inside another with its tag, unless that tag is `:inline` and a sealed element lies between them.
- If no end tag in the table is optional, any other input gets at least one repair.
- Every node that you didn't write is an element that's marked as implied or reopened, and has a repair with its id, tag and offset. No repair says that of any other node.
- A reopened element has the tag and attributes of the written formatting that it points to. If it holds `:anything`, it has no block as its child, except one that names it as a parent.
- The start tags that reopened elements repeat never add up to more than the [allowance](#large-and-hostile-posts).

These are about sealed elements and exclusive links:
- Formatting that starts inside a sealed element covers nothing outside it: each copy is inside every sealed element that its original is in.
- Only three things can end a sealed element: a sealed tag's end tag, a start tag that names a sealed parent (itself, or through the parents that would be implied for it), and the end of the input.
- The end tag of a cell or a row never ends a sealed table: no end tag ends a sealed element whose tag is one of its first parents. Beyond that, which elements a tag ends is only tested.
- Once an exclusive link has started, no earlier link with that tag is reopened, whether after it or around it. That the new link closes one that's still open is only tested.

`stet add` counts 2 guards and 5 loops as unproved, since it doesn't use the claims. `stet prove deps` proves the package. In your own code, `claim never panics` and `claim terminates` can be proved of a function that calls `parse`, as test/caller.sh checks in two new programs. `must not panic` is refused.

## What's only tested
Generated tables and posts, in both syntaxes, are checked against the rules in NOTES.md and against a plain model that gives each tree and repair. These rules are tested that way, and aren't proved:
- Formatting covers the text between its tags, as far as the end of any sealed element that it starts in or the next link that ends it. It covers no other, unless it was out of reach of the tag that would end it. It's never given up without a repair that says so.
- The right elements are closed, implied, reopened or abandoned. Those that are closed or abandoned get the right repairs, and so do dropped end tags.
- Optional end tags, and elements that are out of reach, behave as this page says.
- A new link closes the one before.
- Every tag and comment is found, a start tag with quotes ends where it should, and its attributes are read correctly.

Other tests check these:
- A lost quote hides none of the text after its tag, outside the limits under [Lost quotes](#lost-quotes).
- The sloppy spellings give the attributes that were meant, and hide no text after a lost quote.
- A repair has the right line and column, and `Schema.new` refuses the tables that it should.
- Time and the size of the result are in proportion to the input, on 44 large and hostile shapes. With no limit on reopening, the result can be quadratic, and the time stays in proportion to it.

## Large and hostile posts
2 MB of ordinary markup takes about 20 ms. But a hostile post can spend its whole allowance (below) on three-byte tags. With 13 formatting tags, 200 KB then took 0.2 s and 140 MB, and 2 MB took 1.5 s and 1.3 GB. So limit the size of posts, or pass a smaller allowance.

`parse` takes two optional limits, without which a hostile post could make a tree of quadratic size. Both count over the whole post, sealed or not. Formatting that's over either is `:abandoned`. To reopen everything, pass `Size.largest()` for both.
- `max_reopened` is how many elements with the same tag may wait to be reopened at once. It's usually 3, and beyond that the earliest is abandoned.
- `allowance` is a number of bytes for the whole parse, usually 65,536 plus 8 times the input's size. A reopened element has all of its original's attributes, and uses up the size of that start tag, brackets included. Formatting that costs more than is left is abandoned where it would have been reopened. Later formatting that still fits is reopened.

## Fine points
You can parse posts without reading on. This section has the exact rules and their limits, and NOTES.md has the finer ones.

### Formatting around blocks
Formatting that holds `:anything` holds the blocks that are written inside it, and its end tag closes them. That can split a table: in `<font><table><tr><td>a</font>b<td>c</table>`, "b" falls out of its cell and "c" gets a second table. To avoid it, seal the table, or let the formatting hold only `:inline` content. A reopened copy acts that way already: it's cut short at a block and carries on inside, unless the block names it as a parent.

### Sealed quotes and cells
No tag is sealed by default. So `[quote][b]a[/quote]reply` makes the reply bold, and a stray `[/div]` in a cell can tear its table in two. This table keeps such slips inside their quote or cell:

```stet
schema = Schema.new([
  Tag { name: "b", kind: :formatting },
  Tag { name: "font", kind: :formatting, holds: :anything },
  Tag { name: "div", kind: :block, holds: :anything },
  Tag { name: "list", kind: :block, holds: :only(["*"]) },
  Tag { name: "*", kind: :block, holds: :anything, parents: ["list"], is_end_optional: true },
  Tag { name: "quote", kind: :block, holds: :anything, is_sealed: true },
  Tag { name: "table", kind: :block, holds: :only(["tr"]), is_sealed: true },
  Tag { name: "tr", kind: :block, holds: :only(["td"]), parents: ["table"], is_sealed: true },
  Tag { name: "td", kind: :block, holds: :anything, parents: ["tr"], is_sealed: true },
])
```

A sealed tag has to be a block that holds `:anything`, or whose first child (and so on down) does. It may only name sealed parents, and has to name one if its end tag is optional. A *sealed element* is a written element with such a tag. An implied one seals nothing.
- **The elements around it are out of reach,** unless their tag is sealed too. Their end tags are dropped, and a `[*]` in a quote gets a list of its own. A cell still ends the cell before it, and `[/quote]` still ends an unfinished table.
- **An inner table keeps its stray end tags.** A sealed tag's end tag is dropped if, inside the element that it belongs to, a sealed element is open whose tag is one of its first parents. The element stays open, and can take a later end tag. So a swapped or doubled `[/td]` or `[/tr]` doesn't tear the outer table, though `[/td]` still ends an unfinished quote.
- **Formatting that starts inside ends with it.** It's `:closed` if it's open and `:abandoned` if it's waiting, and claims no later end tag.
- **Formatting that starts outside carries on** into it and beyond, until its end tag. But if its element is out of reach, that end tag is dropped, and it's closed as soon as all that's open inside it has ended. So in `<font><table><tr><td>a</font>b<td>c</table>d`, the table stays whole, and the font covers "b" and "c" but not "d". That's the one case where formatting covers text after its end tag.

**The price** is that a sealed element that's never ended keeps the rest of the post. In `[list][*][quote]a[/list]b`, the list's end tag is dropped, and "b" is part of the quote. Nor does an outer cell's end tag end an inner table that lacks its own. In `[table][tr][td][table][tr][td]a[/td][/tr][/td][/tr][/table]b`, `[/table]` ends the inner table, and "b" is in the outer cell.

### Exclusive links
No tag is exclusive by default, so one forgotten `</a>` can turn the rest of a page into a link. Any tag but a block may be marked:

```stet
schema = Schema.new([Tag { name: "a", kind: :formatting, holds: :anything, is_exclusive: true }])
parsed = tagmend.parse("<a href=x>one<a href=y>two</a>three", schema, :angle)
```
That gives a link around "one", a link around "two" and the plain text "three", with the repair `1:14: closed a`.

An exclusive start tag, self-closing or not, first ends the element that an end tag in its place would belong to. That element is never reopened, and claims no later end tag.
- **If it or its copy is open,** it's `:closed`, after all that's open inside it, blocks included. Other formatting in there is cut short and carries on.
- **If it's waiting,** it's `:abandoned`.
- Either is a repair at the new start tag, even if the end tag is optional, so such input isn't valid. An implied element ends without one.

**A link never ends a sealed element.** If the earlier link is around one that the new link is in, it's out of reach, as it would be for an end tag. Formatting is then closed, and reported, as soon as all that's open inside it has ended. So in `<a href=x><quote>one<a href=y>two</a></quote>three`, x is around the whole quote but not "three". An `:inline` or implied link just stays open. That can leave one link inside another, and so can a table that implies links.

### Sloppy spellings
The parser reads these three spellings as tags, and they need no repair. Any other tag that it can't read is text.
- Between angle brackets, whitespace may follow a self-closing slash, as in `<br / >`.
- Between angle brackets, a closing quote may be followed directly by a word alone, as in `<span value="1"selected>`, or by a comma and then the next attribute or the tag's end, as in `<font face="A B", size=2>`. That's only so if the value holds no `>` and, trailing whitespace aside, doesn't end in `=`.
- Between square brackets, an unquoted value may hold pairs of square brackets around ASCII letters, digits and underscores, or nothing, as in `[url=/?a[]=1&q[id]=2]`. A tag from the table never counts as such a pair.

### Lost quotes
The input can't always show that a quote was lost, since a quoted value may hold brackets and whole tags. The parser guesses by three rules.
1. **A tag that has lost its last quote,** as `<a href="x>` has, ends at the first closing bracket after it, and keeps the quote in its value. It's text if an opening bracket comes first, unless that begins a pair in a value that can be read as an unquoted one.
2. **A value can't end in half a tag.** A quote doesn't pair with the next of its kind if that one opens a quoted value in a later start tag, or is inside one. That tag needn't be in your table. If there's no closing bracket between the two quotes, the rule only applies if that later value has its closing quote.
3. **No sloppy spelling hides the text after a lost quote.** So a tag that has a closing bracket in quotes is text if it takes one of those spellings to reach its end, as `<img alt="a > b" / >` does. The bracket of a pair such as `[id]` doesn't count, and here that includes `[b]`, even if `b` is in your table.

The guess has these limits, and none of them gets a repair of its own:
- A lost quote may pair with a stray one, and then what's between is hidden, or else is all text, tags included. In `[quote="Ann]so :-"] ok`, the words `so :-` become part of the value. A quote in text, a comment or an unquoted value is stray. The second rule may also miss a later tag's value if that tag has a stray quote before it.
- An apostrophe in a value whose own single quote was lost is such a stray one. So the start tag in `<a title='Tom's and Ann's page>one</a>` is text, and its end tag is dropped.
- A tag that has lost its bracket too may hide the text up to a stray closing bracket, or up to the next tag if that has also lost a quote, as in `[url="x click [url="?id=3]`.
- A value that really ends in half a tag is taken for a lost quote. `<span title="> <a href=">` is read as a `span` and an `a`.
