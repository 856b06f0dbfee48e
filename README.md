# tagmend
A Stet package that parses sloppy `<angle>` or `[square]` tags into a valid tree. You say what may contain what. It inserts missing parents, ends a list item when the next begins, reopens formatting that was cut short, and lists each repair with its line and column.

Add it to a program with `stet add PATH/TO/THIS/FOLDER forum/tagmend`, where `forum` is any scope that you like.

```stet
import forum/tagmend { Schema, Tag }

fn main() {
  schema = Schema.new([
    Tag { name: "b", kind: :formatting },
    Tag { name: "i", kind: :formatting },
    Tag { name: "code", kind: :block, holds: :raw_text },
    Tag { name: "list", kind: :block, holds: :only(["*"]) },
    Tag { name: "*", kind: :block, holds: :anything, parents: ["list"], is_end_optional: true },
  ])

  parsed = tagmend.parse("[b]1[i]2[/b]3[/i][*]4[*]5", schema, :square)
  steps = parsed.tree.walk().map(step => match step {
    :enter(element) => "{element.tag.name}{if element.origin is :written { "" } else { "+" }}("
    :text(text) => "{text}"
    :comment(_) => ""
    :leave(_) => ")"
  })

  Console.print(steps.join(""))
  for repair in parsed.repairs { Console.print("{repair}") }
}
```
```text
b(1i(2))i+(3)list+(*(4)*(5))
1:9: cut i short
1:13: reopened i
1:18: inserted a missing list
```

For a demo, run `stet build demo/main.stet -o tmp/demo`, and then `tmp/demo`, or `tmp/demo '[b]your [i]own[/b] post'`.

**This isn't a sanitizer.** Text and attributes come back as they were written, with nothing decoded, and a tag that isn't in your table, such as `<script>`, comes back as text. Escape them when you write a page, and check any URL.

## The table
| A `Tag`'s field | What it says |
|-|-|
| `name` | The input may spell it with ASCII letters in either case. |
| `kind` | `:block`, `:inline`, or `:formatting`, which is inline and gets reopened. |
| `holds` | What may be directly inside it: `:anything`, `:inline` (the default: text, and all but blocks), `:only(names)`, `:raw_text` or `:nothing`. An `:only` element also holds whitespace, and its first name is inserted around anything else. |
| `parents` | If there are any, it has to be directly inside one. The first is inserted when none is open. |
| `is_end_optional` | Leaving out its end tag doesn't count as a repair. |
| `is_sealed` | A slip inside it stays there. See "Sealed quotes and cells", below. |
| `is_exclusive` | Its start tag ends the earlier element with that tag. See "Exclusive links", below. |

`Schema.new` fails if a name can't be written, is repeated or is unknown, if two rows contradict each other, if what's inserted would go round in a circle, if a tag is sealed that can't be, or if a block is exclusive. `parse` never fails.

Formatting that holds `:anything` holds the blocks that are written inside it, and its end tag closes them. That can split a table: in `<font><table><tr><td>a</font>b<td>c</table>`, "b" falls out of its cell and "c" gets a second table. To avoid it, seal the table, or let the formatting hold only `:inline` content. A reopened copy acts that way already: it's cut short at a block and carries on inside, unless the block names it as a parent.

## Sealed quotes and cells
No tag is sealed by default. So `[quote][b]a[/quote]reply` makes the reply bold, and a stray `[/div]` in a cell can tear its table in two. This table keeps such slips inside their quote or cell:

```stet
schema = Schema.new([
  Tag { name: "b", kind: :formatting },
  Tag { name: "font", kind: :formatting, holds: :anything },
  Tag { name: "div", kind: :block, holds: :anything },
  Tag { name: "list", kind: :block, holds: :only(["*"]) },
  Tag { name: "*", kind: :block, holds: :anything, parents: ["list"], is_end_optional: true },
  Tag { name: "quote", kind: :block, holds: :anything, is_sealed: true },
  Tag { name: "table", kind: :block, holds: :only(["tr"]), is_sealed: true },
  Tag { name: "tr", kind: :block, holds: :only(["td"]), parents: ["table"], is_sealed: true },
  Tag { name: "td", kind: :block, holds: :anything, parents: ["tr"], is_sealed: true },
])
```

A sealed tag has to be a block that holds `:anything`, or whose first child (and so on down) does. It may only name sealed parents, and has to name one if its end tag is optional. A *sealed element* is a written element with such a tag. An implied one seals nothing.
- **The elements around it are out of reach,** unless their tag is sealed too. Their end tags are dropped, and a `[*]` in a quote gets a list of its own. A cell still ends the cell before it, and `[/quote]` still ends an unfinished table.
- **An inner table keeps its stray end tags.** A sealed tag's end tag is dropped if, inside the element that it belongs to, a sealed element is open whose tag is its first parent (or that one's first parent, and so on up). The element stays open, and can take a later end tag. So a swapped or doubled `[/td]` or `[/tr]` doesn't tear the outer table, though `[/td]` still ends an unfinished quote.
- **Formatting that starts inside ends with it.** It's `:closed` if it's open and `:abandoned` if it's waiting, and claims no later end tag.
- **Formatting that starts outside carries on** into it and beyond, until its end tag. But if its element is out of reach, that end tag is dropped, and it's closed as soon as all that's open inside it has ended. So in `<font><table><tr><td>a</font>b<td>c</table>d`, the table stays whole, and the font covers "b" and "c" but not "d". That's the one case where formatting covers text after its end tag.

**The price** is that a sealed element that's never ended keeps the rest of the post. In `[list][*][quote]a[/list]b`, the list's end tag is dropped, and "b" is part of the quote. Nor does an outer cell's end tag end an inner table that lacks its own. In `[table][tr][td][table][tr][td]a[/td][/tr][/td][/tr][/table]b`, `[/table]` ends the inner table, and "b" is in the outer cell.

## Exclusive links
No tag is exclusive by default, so one forgotten `</a>` can turn the rest of a page into a link. Any tag but a block may be marked:

```stet
schema = Schema.new([Tag { name: "a", kind: :formatting, holds: :anything, is_exclusive: true }])
parsed = tagmend.parse("<a href=x>one<a href=y>two</a>three", schema, :angle)
```
That gives `a(one)a(two)three`, and the repair `1:14: closed a`.

An exclusive start tag, self-closing or not, first ends the element that an end tag in its place would belong to. That element is never reopened, and claims no later end tag.
- **If it or its copy is open,** it's `:closed`, after all that's open inside it, blocks included. Other formatting in there is cut short and carries on.
- **If it's waiting,** it's `:abandoned`.
- Either is a repair at the new start tag, even if the end tag is optional, so such input isn't valid. An implied element ends without one.

**A link never ends a sealed element.** If the earlier link is around one that the new link is in, it's out of reach, as it would be for an end tag. Formatting is then closed, and reported, as soon as all that's open inside it has ended. So in `<a href=x><quote>one<a href=y>two</a></quote>three`, x is around the whole quote but not "three". An `:inline` or implied link just stays open. That can leave one link inside another, and so can a table that implies links.

## The result
It borrows from the input and the schema.
- `tree.walk()` visits everything in order without recursion, so use it for untrusted input, which can nest to any depth. There are also `tree.nodes`, `top_level()`, `children(id)` and `plain_text()`. Each node has its parent, and its span of bytes in the input.
- An element's `origin` is `:written`, `:implied` or `:reopened(original)`. It has `attributes()`, `attribute("href")`, and `value()` for `[color=red]`.
- A repair has a `tag`, a position `at`, and an `action`: `:implied`, `:closed`, `:cut_short`, `:reopened` or `:abandoned`, each with the element's id, or `:dropped_end_tag`. Its `is_sealed_in` is set if formatting was abandoned because its sealed element ended, and not for a limit. Its `is_superseded` is set if that was because a new link started.

## Limits on reopening
Without them, a hostile post could make a tree of quadratic size. Both are arguments of `parse` and count over the whole post, sealed or not. Formatting that's over either is `:abandoned`. To reopen everything, pass `Size.largest()` for both.
- `max_reopened` is how many elements with the same tag may wait to be reopened at once. It's usually 3, and beyond that the earliest is abandoned.
- `allowance` is a number of bytes for the whole parse, usually 65,536 plus 8 times the input's size. A reopened element has all of its original's attributes, and uses up the size of that start tag, brackets included. Formatting that costs more than is left is abandoned where it would have been reopened. Later formatting that still fits is reopened.

NOTES.md has the finer rules.

## Sloppy spellings
These are read as tags, and need no repair. Other unreadable tags are text.
- Between angle brackets, whitespace may follow a self-closing slash, as in `<br / >`.
- Between angle brackets, a closing quote may be followed directly by a word alone, as in `<span value="1"selected>`, or by a comma and then the next attribute or the tag's end, as in `<font face="A B", size=2>`. That's only so if the value holds no `>` and, trailing whitespace aside, doesn't end in `=`.
- Between square brackets, an unquoted value may hold pairs of square brackets around ASCII letters, digits and underscores, or nothing, as in `[url=/?a[]=1&q[id]=2]`. A tag from the table never counts as such a pair.

None of them hides the text after a lost quote. So a tag that has a closing bracket in quotes, other than a pair's, is text if it takes one of these spellings to reach its end, as `<img alt="a > b" / >` does.

## Lost quotes
A tag that has lost its last quote, as `<a href="x>` has, ends at the first closing bracket after it, and keeps the quote in its value. It's text if an opening bracket comes first, unless that begins a pair in a value that can be read as an unquoted one.

A quoted value may hold brackets and whole tags, so the input can't always show that a quote was lost. The rule is that **a value can't end in half a tag:** a quote doesn't pair with the next of its kind if that one opens a quoted value in a later start tag, or is inside one. That tag needn't be in your table. If there's no closing bracket between the two quotes, the rule only applies if that later value has its closing quote.

These are the limits, and none of them gets a repair:
- A lost quote may pair with a stray one, and then what's between is hidden, or else is all text, tags included. In `[quote="Ann]so :-"] ok`, the words `so :-` become part of the value. A quote in text, a comment or an unquoted value is stray. The rule may also miss a later tag's value if that tag has a stray quote before it.
- A tag that has lost its bracket too may hide the text up to a stray closing bracket, or up to the next tag if that has also lost a quote, as in `[url="x click [url="?id=3]`.
- A value that really ends in half a tag is taken for a lost quote. `<span title="> <a href=">` is read as a `span` and an `a`.

## What's proved
These hold for every table and input. Most are claims on `parse` in tagmend.stet, whose terms are in src/promises.stet.

**Telling tags from text is mostly just tested.** The rules below are about the text and tags that the parser found. They'd still hold if it took a tag for text, took raw text for a tag, misread an attribute, or took some of your words for part of a start tag. That last can happen, as in `x<i then y -> 0` or after a lost quote, and those words are then missing from the tree's text.

- `Schema.new`, `parse` and each call that reads the result end without a panic, unless memory runs out or you give `children` an id that isn't in the tree.
- Every element and text has a parent that the table allows.
- Every byte of the input is in exactly one text, comment or tag. Each text, comment and start tag is in the tree once, in order. Text and comments are unchanged, and a start tag keeps its name and span.
- Only end tags are left out, and they have nothing in their brackets but a slash, a name from the table and spaces.
- A start tag begins with its name. Unless it has a quote in it, it stops at its first closing bracket, not counting pairs such as `[id]`. A comment stops at its first `-->`, and a doctype at its first `>`.
- Every node that you didn't write is an element that's marked as implied or reopened, and has a repair with its id, tag and offset. No repair says that of any other node.
- A reopened element has the tag and attributes of the written formatting that it points to. If it holds `:anything`, it has no block as its child, except one that names it as a parent.
- Formatting that starts inside a sealed element covers nothing outside it: each copy is inside every sealed element that its original is in.
- Only three things can end a sealed element: a sealed tag's end tag, a start tag that names a sealed parent (itself, or through the parents that would be implied for it), and the end of the input.
- The end tag of a cell or a row never ends a sealed table: no end tag ends a sealed element whose tag is its first parent, or that one's, and so on up. Beyond that, which elements a tag ends is only tested.
- Once an exclusive link has started, no earlier link with that tag is reopened, whether after it or around it. That the new link closes one that's still open is only tested.
- The start tags that reopened elements repeat never add up to more than the allowance.
- Valid input gets no repairs, and each node has the parent that it was written in. Here *valid* means that it obeys the table, has every end tag in its place (even the optional ones), and has no exclusive link inside another with its tag, unless that tag is `:inline` and a sealed element lies between them.
- If no end tag in the table is optional, any other input gets at least one repair.
- Each element's contents follow it in `tree.nodes` without a break. `children` and `top_level` list just the nodes with that parent, in order, and `plain_text` joins all the text. A `walk` visits each node once, in order and inside its parent, and leaves each element after its last child.

`stet add` counts 2 guards and 5 loops as unproved, since it doesn't use the claims. `stet prove deps` proves the package. In your own code, `claim never panics` and `claim terminates` can be proved of a function that calls `parse`, as test/caller.sh checks in two new programs. `must not panic` is refused.

## What's only tested
Generated tables and posts, in both syntaxes, are checked against the rules in NOTES.md and against a plain model that gives each tree and repair. That covers:
- That formatting covers the text between its tags, as far as the end of any sealed element that it starts in or the next link that ends it, and no other, unless it was out of reach of the tag that would end it. Also that it's never given up without a repair that says so.
- Which elements are closed, implied, reopened or abandoned, and the repairs for those that are closed or abandoned and for dropped end tags.
- Optional end tags, and what's out of reach.
- That a new link closes the one before.
- That every tag and comment is found, where a start tag with quotes ends, and reading attributes.

Other tests cover:
- That a lost quote hides none of the text after its tag, outside the limits under "Lost quotes".
- That the sloppy spellings give the attributes that were meant, and hide no text after a lost quote.
- A repair's line and column, and which tables `Schema.new` refuses.
- That time and the size of the result are in proportion to the input, on 44 large and hostile shapes. With no limit on reopening, the result can be quadratic, and the time stays in proportion to it. 2 MB of ordinary markup takes about 20 ms. A hostile post can spend its whole allowance on three-byte tags. With 13 formatting tags, 200 KB then took 0.2 s and 140 MB, and 2 MB took 1.5 s and 1.3 GB. So limit the size of posts, or pass a smaller allowance.
