# Reviews

## 2027-01-07, at 6e0bd25
I used the demo and a caller of my own, with a table of 20 tags, in both syntaxes, with and without sealed and exclusive tags. These showed nothing wrong:
- 60,000 valid posts, built from known trees with awkward quoted values, came back as written, with no repairs.
- 100,000 jumbles of tags kept all their text. About 57,000 of them, put inside a sealed quote, gave the tree that they gave alone, and left what followed untouched.
- 2,800 repetitive posts of 400 KB each took under 0.1 s, reading every attribute included.

By hand I tried links that meet seals and limits, nested tables, prose that looks like tags, lost quotes, and adding the package to a new program.

### Bugs
**1. A lost quote can still swallow all the text up to a later tag's value, with no repair.** NOTES.md says that a quote doesn't count if its partner comes "straight after an `=` in a later tag". None of these posts has a stray quote, so README.md's two limits don't excuse them. The first two break rule 2, and the first also breaks rule 10, since it's a sloppy spelling that makes the difference. None gets a repair.

- In the demo: `[quote="Ann]hello[/quote] [quote=[clan]Bob link="topic=3"]hi[/quote]`
  - Right: `quote("hello") " " quote("hi")`, as it gives with `Bob` for `[clan]Bob`.
  - Got: one `quote("hi")`, whose value is `Ann]hello[/quote] [quote=[clan]Bob link=`. "hello" is gone, and Bob's words are in Ann's quote.
- With `a` in the table: `<a href='x>one</a> <a title="Home > Help" href='help?id=3'>two</a>`
  - Right: `a("one") " " a("two")`, as it gives with the title `Home Help`.
  - Got: one `a("two")`, whose href is `x>one</a> <a title="Home > Help" href=`. The title `a < b` does the same. With 2,000 paragraphs between the links, the whole 62 KB page's `plain_text()` was "two".
- In the demo, with the bracket lost too: `[url="x click here [url="page?id=3"]two[/url]`
  - Right: the text `[url="x click here `, since that tag never ends, and then `url("two")` with the value `page?id=3`.
  - Got: one `url("two")`, whose value is `x click here [url=`. Angle brackets do the same.

**2. A caller can't prove `claim never panics` through `parse`,** though README.md said that it could. After `stet add`, I gave that claim to a function whose body was `tagmend.parse(post, schema, :square).repairs.size`. `stet prove` of that file should pass. It left the package's claims at src/builder.stet:82 and :259 unproved, and so did `--thorough`, on stet 20270105. `stet prove deps` passes, and I saw no panic. README.md now says so, and should get its promise back if this is mended.

### For the owner to decide
Each of these is as README.md or NOTES.md describes, but could hurt a user.
- **Should one forgotten `</a>` still be able to link the rest of a page?** It does if the next link is in a sealed element and the first is `:inline` (NOTES.md's open question). It also does for formatting, if anything unclosed lies between the link and the sealed element. In `<a href=x><font><quote><a href=y>a</a></quote>rest`, where `a` and `font` hold anything, "rest" and all that follows go to x. Later links don't end it either, so they're inside it.
- **Should an unclosed anchor tear a list?** With `a` exclusive and holding anything, `<a name=top><ul><li><a href=y>a</a><li>b</ul>` gives `a(ul(li())) a("a")` and then a second list for "b". Old help pages often leave such anchors open.
- **Should prose be hidden as attributes?** With `i` in the table, `if x<i then the sum -> 0` has the text `if x 0`. The only repair says that `i` was closed.
- **Should a lost quote that meets a stray one get a repair?** In `<a href='x>one</a> <b>two</b> the dogs' bowl`, the apostrophe turns every tag before it into text, with no repair. If a `>` comes next, the words are hidden instead.
