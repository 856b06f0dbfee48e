# Reviews
Bugs 1 to 5 below have been fixed, and so has the table that swapped end tags tore. The owner has settled the other questions as the package behaves.

## 2027-01-07, at 6e0bd25
I used the demo and a caller of my own, with a table of 20 tags, in both syntaxes, with and without sealed and exclusive tags. These showed nothing wrong:
- 60,000 valid posts, built from known trees with awkward quoted values, came back as written, with no repairs.
- 100,000 jumbles of tags kept all their text. About 57,000 of them, put inside a sealed quote, gave the tree that they gave alone, and left what followed untouched.
- 2,800 repetitive posts of 400 KB each took under 0.1 s, reading every attribute included.

By hand I tried links that meet seals and limits, nested tables, prose that looks like tags, lost quotes, and adding the package to a new program.

### Bugs
**1. A lost quote can still swallow all the text up to a later tag's value, with no repair.** NOTES.md says that a quote doesn't count if its partner comes "straight after an `=` in a later tag". None of these posts has a stray quote, so README.md's two limits don't excuse them. The first two break rule 2, and the first also breaks rule 10, since it's a sloppy spelling that makes the difference. None gets a repair.

- In the demo: `[quote="Ann]hello[/quote] [quote=[clan]Bob link="topic=3"]hi[/quote]`
  - Right: `quote("hello") " " quote("hi")`, as it gives with `Bob` for `[clan]Bob`.
  - Got: one `quote("hi")`, whose value is `Ann]hello[/quote] [quote=[clan]Bob link=`. "hello" is gone, and Bob's words are in Ann's quote.
- With `a` in the table: `<a href='x>one</a> <a title="Home > Help" href='help?id=3'>two</a>`
  - Right: `a("one") " " a("two")`, as it gives with the title `Home Help`.
  - Got: one `a("two")`, whose href is `x>one</a> <a title="Home > Help" href=`. The title `a < b` does the same. With 2,000 paragraphs between the links, the whole 62 KB page's `plain_text()` was "two".
- In the demo, with the bracket lost too: `[url="x click here [url="page?id=3"]two[/url]`
  - Right: the text `[url="x click here `, since that tag never ends, and then `url("two")` with the value `page?id=3`.
  - Got: one `url("two")`, whose value is `x click here [url=`. Angle brackets do the same.

**2. A caller can't prove `claim never panics` through `parse`,** though README.md said that it could. After `stet add`, I gave that claim to a function whose body was `tagmend.parse(post, schema, :square).repairs.size`. `stet prove` of that file should pass. It left the package's claims at src/builder.stet:82 and :259 unproved, and so did `--thorough`, on stet 20270105. `stet prove deps` passes, and I saw no panic. README.md now says so, and should get its promise back if this is mended.

### For the owner to decide
Each of these is as README.md or NOTES.md describes, but could hurt a user.
- **Should one forgotten `</a>` still be able to link the rest of a page?** It does if the next link is in a sealed element and the first is `:inline` (NOTES.md's open question). It also does for formatting, if anything unclosed lies between the link and the sealed element. In `<a href=x><font><quote><a href=y>a</a></quote>rest`, where `a` and `font` hold anything, "rest" and all that follows go to x. Later links don't end it either, so they're inside it.
- **Should an unclosed anchor tear a list?** With `a` exclusive and holding anything, `<a name=top><ul><li><a href=y>a</a><li>b</ul>` gives `a(ul(li())) a("a")` and then a second list for "b". Old help pages often leave such anchors open.
- **Should prose be hidden as attributes?** With `i` in the table, `if x<i then the sum -> 0` has the text `if x 0`. The only repair says that `i` was closed.
- **Should a lost quote that meets a stray one get a repair?** In `<a href='x>one</a> <b>two</b> the dogs' bowl`, the apostrophe turns every tag before it into text, with no repair. If a `>` comes next, the words are hidden instead.

## 2027-01-07, at cf62d94
I looked where the review above didn't, with the demo and a caller of my own. The code hasn't changed since, so its bugs still stand. These showed nothing wrong:
- 223 real HTML manual pages (23 MB) gave the same start tags, attributes and text as Python's `html.parser`, apart from `<?xml … ?>`. With one closing quote removed, at 8,286 places in turn, no text was hidden, and 5 tags became text.
- 90,000 posts on 3,000 random tables with nothing exclusive, under varied limits, gave the same trees and repairs as e117986 does (rule 14).
- 90,000 more, on tables with exclusive tags too, had the right line, column and tag in each repair, with CR LF and four-byte characters. No element was closed twice, or reopened once abandoned. Where nothing was sealed, formatting covered no text outside its tags.
- 1,840 posts of 0.6 or 2 MB, each with up to five repetitive stretches, on random tables and under varied limits, took 1.3 s at most.
- README.md's examples in a new program, 200 tasks that share a table, an empty post, and nesting a million deep.

By hand I tried comments, doctypes, raw text, Unicode spaces, swapped end tags and quotes inside quotes.

### Bugs
**3. A lost quote swallows all the text up to a quote that's nested in a later tag's value, with no repair.** README.md says that a lost quote "doesn't swallow the text up to a later tag's value", and excuses only "a stray quote in the text itself". Here the later tag is well formed, and its quotes are paired. This breaks rule 2. Unlike in bug 1, the partner doesn't follow an `=` and the later tag has no bracket in a value, so NOTES.md's rule on quotes lets it through as well.

- With `a` in the table: `<a href='x>one</a> <a href="javascript:open('page.htm?id=3')">two</a>`
  - Right: `a("one") " " a("two")`, as it gives without the `?id=3`.
  - Got: one `a("two")`, whose href is `x>one</a> <a href="javascript:open(`. With 2,000 paragraphs between the links, the whole 65 KB page's text was "two".
  - The other way round does the same: `<a href="x>one</a> <a onclick='go("id=3")'>two</a>`.
- In the demo: `[quote='Ann]hello[/quote] [url="javascript:go('id=3')"]two[/url]`
  - Right: `quote("hello") " " url("two")`, as it gives with `'id'` for `'id=3'`.
  - Got: `quote("two")`. "hello" is gone, and the repairs only say that `[/url]` was dropped and the quote closed.

**4. A tag that has lost its last quote is text if a later word of that value has an apostrophe or a slash.** README.md says that such a tag "ends at its bracket", with two limits, and this is neither. It's minor, since no text is lost.
- With `a` in the table: `<a href=x title="Tom and Ann's page>one</a>`, or the same with `title="Help / FAQ>`
  - Right: `a("one")` with the href `x`, as it gives with `title="Ann's page>` or `title="Help FAQ>`.
  - Got: no link. The start tag is part of the text, and `</a>` is dropped as a stray.

**5. A tab between the words of an unquoted value makes the tag text.** NOTES.md says that such a value "may be several words on one line", and that a tab is whitespace inside a tag. It's minor too.
- In the demo: `[quote=Ann⇥Lee]hi[/quote]`, where ⇥ is a tab
  - Right: `quote("hi")`, as it gives with a space, or with a tab before `id=3` or before the bracket.
  - Got: the text `[quote=Ann⇥Lee]hi`, and `[/quote]` is dropped as a stray.

### For the owner to decide
Each of these is as README.md or NOTES.md describes, but could hurt a user.
- **Should two swapped end tags in an inner sealed table tear the outer one?** With README.md's sealed table, in `[table][tr][td][table][tr][td]a[/tr][/td][/table]b[/td][td]c[/td][/tr][/table]`, the late `[/td]` ends the outer cell, and the inner `[/table]` then ends the outer table. So "b" falls out, and "c" gets a new table. That's the kind of slip that sealing is for.
- **Should unended raw text get out of a sealed element?** If `code` holds raw text, `[quote][code]a[/quote]reply` puts the reply in the code, inside the quote, though the quote's end tag was written.
- **Should an end tag with attributes end its element?** It does in a browser. Here `<font size=2>a</font size=2>b` shows the end tag as text and keeps the font on, and `<script>a</script foo>b` makes the rest of the page script.
- **Should `<?xml … ?>` be a comment, as a doctype is?** It's text, so 33 of the 223 real pages would show it to their readers.
- **Should `--!>` end a comment?** It does in a browser. In `a<!-- old --!> b <p>c <!-- d --> e`, "b" and "c" are part of one comment, with no repair.
- **Should code in a forum post be hidden as a value?** In the demo, `rows = df[b == 3] and more` has the text `rows = df and more`, with the last two words in bold. The only repair says that `b` was closed.
