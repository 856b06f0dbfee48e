# Notes

## Open questions
- `<img alt="a > b" / >` and `<font face="A B", title="a > b">` come back as text, though each of their spellings is allowed. They look just like a lost quote followed by a stray one, as in `<a href="x>one 5" / >`, so rule 10 was put first. Should they be read as tags, at the price of hiding such text?

## Rules that must always hold
1. Nothing in my tree is in a place that my table forbids, whatever the input.
2. None of my text is lost, repeated or moved.
3. If my input was already valid, I get the tree that I wrote, and no repairs.
4. I can tell every element that the parser invented or reopened from those that I wrote.
5. Every change is in the list of repairs, with the place in my input that caused it.
6. Formatting covers the text that I put between its tags, wherever the table, `max_reopened` and the allowance let it, and no other text.
7. No post, however hostile, crashes the parser, or takes time or memory out of proportion to its size.
8. The start tags that my reopened elements repeat never add up to more than the allowance, whatever the table and the post.
9. Formatting is never given up without a repair that says so.
10. No sloppy spelling of a tag hides text that follows a tag with a lost quote.

## Other rules
- The top level holds text, and any element that doesn't need a particular parent.
- Containment is about direct children, so a table can't forbid a link anywhere inside a link.
- An end tag for formatting belongs to the latest start tag with its name that hasn't had one, whether that element is open, waiting to be reopened or abandoned. Any other end tag belongs to the innermost open element with its name, which may be an implied one.
- An end tag closes all that's inside its element, blocks included. If it has no element, or an abandoned one, it's dropped.
- An element that needs a parent goes back to the innermost open one, and closes what's between. But if a first parent of its first parent (and so on up) is open deeper than that, the missing parents are inserted there, so a cell stays in an inner table.
- An implied element ends, with no further repair, at an end tag that belongs to it or at something that it can't hold. It's never reopened. If it's formatting, it covers whatever it holds until then.
- An `:only` element is closed if its first child (and so on down) couldn't hold the newcomer either.
- Formatting is reopened just before the next text or inline element that it may hold, in the order of its start tags, except that one which the table doesn't allow there yet lets later ones go first. It carries on across blocks and cells until its end tag.
- Nothing is implied, closed or rearranged to make room for reopening. The formatting has to be able to hold the newcomer itself, and to go in the element that the newcomer is in.
- A reopened copy of formatting that holds anything takes no block, written or implied, except one that names it as a parent. That's about direct children too, so a written element inside the copy may still hold blocks, which the copy's end tag closes.
- Only the latest `max_reopened` elements of each tag wait to be reopened, which is 3 unless the caller says otherwise.
- The allowance is only looked at when formatting is due to be reopened, so formatting that's too costly still waits until then, and counts toward `max_reopened`.
- Formatting whose end tag is optional is still reported when it's cut short.
- Whitespace means Unicode spaces, line breaks and zero-width characters. Inside a tag, only ASCII spaces, tabs and line breaks count.
- `<b/>` is an empty element, whatever the tag. A slash that touches an unquoted value is part of that value.
- Raw text with no end tag runs to the end of the input.
- These are text, and get no repair: a tag that isn't in the table, a tag or comment that never ends, a start tag whose attributes can't be read (along with what's in its quotes), and an end tag with attributes.
- Between angle brackets a word alone is an attribute, so `a<b and c>d` has a tag in it if the table has `b`.
- Between square brackets every attribute needs a value, so `[i think so]` is text. An unquoted value there may be several words on one line, as in `[quote=Ann Lee]`.
- A quote only counts if its partner is followed by whitespace, another `name=`, the tag's end or one of README.md's sloppy spellings, and doesn't come straight after an `=` in a later tag. Otherwise it's part of an unquoted value.
- So a lost quote may pair with a stray one, and a value that ends in half a tag is taken for a lost quote.
- A comma is only ignored if it touches the closing quote before it. Any other is part of a name or a value.
- With angle brackets, `<!-- … -->` and a doctype are comments. They stay where they are, even in an implied element that holds raw text, and need no repair.
