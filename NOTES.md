# Notes

## Open questions
- Reopening all formatting can make a tree quadratic in its input, which a forum can't afford. So by default only the latest 3 elements of each tag wait to be reopened, and dropping one is a repair. A caller who wants them all passes a larger `max_reopened`.
- Rule 6 says "wherever the table allows it". That's taken to mean that the formatting may hold the text itself, and may go in the element that the text is in. Nothing is implied, closed or rearranged to make room for it.
- Rule 7 covers the parser, but not what a caller does with the tree. One long attribute on formatting that's reopened in every paragraph is shared by all the copies, so reading or writing out each copy's attributes is quadratic. The README warns of that. Should the parser limit it?
- SPEC.md doesn't say what a tag that's missing from the table is. Here it's text and needs no repair, since `items[0]` and `<grin>` are ordinary things to write.

## Rules that must always hold
1. Nothing in my tree is in a place that my table forbids, whatever the input.
2. None of my text is lost, repeated or moved.
3. If my input was already valid, I get the tree that I wrote, and no repairs.
4. I can tell every element that the parser invented or reopened from those that I wrote.
5. Every change is in the list of repairs, with the place in my input that caused it.
6. Formatting covers the text that I put between its tags, wherever the table and `max_reopened` allow it, and no other text.
7. No post, however hostile, crashes the parser, or takes time or memory out of proportion to its size.

## Other rules
- The top level holds text, and any element that doesn't need a particular parent.
- Containment is about direct children, so a table can't forbid a link anywhere inside a link.
- An end tag for formatting belongs to the latest start tag with its name that hasn't had one, whether that element is open, waiting to be reopened or abandoned. Any other end tag belongs to the innermost open element with its name, which may be an implied one.
- An end tag closes all that's inside its element, blocks included. If it has no element, or an abandoned one, it's dropped.
- An element that needs a parent goes back to the innermost open one, and closes what's between. But if a first parent of its first parent (and so on up) is open deeper than that, the missing parents are inserted there, so a cell stays in an inner table.
- An implied element ends, with no further repair, at an end tag that belongs to it or at something that it can't hold. It's never reopened. If it's formatting, it covers whatever it holds until then.
- An `:only` element is closed if its first child (and so on down) couldn't hold the newcomer either.
- Formatting is reopened just before the next text or inline element that it may hold, in the order of its start tags, except that one which the table doesn't allow there yet lets later ones go first. It carries on across blocks and cells until its end tag.
- Whitespace means Unicode spaces, line breaks and zero-width characters.
- `<b/>` is an empty element, whatever the tag. A slash that touches an unquoted value is part of that value.
- Raw text with no end tag runs to the end of the input.
- These are text, and get no repair: a tag or comment that never ends (along with what's in the tag's quotes), and an end tag with attributes.
- Between square brackets every attribute needs a value, so `[i think so]` is text. An unquoted value there may be several words on one line, as in `[quote=Ann Lee]`.
- A quote only counts if its partner is followed by whitespace, another `name=` or the tag's end, and doesn't come straight after an `=` in a later tag. Otherwise it's part of an unquoted value.
- With angle brackets, `<!-- … -->` and a doctype are comments. They stay where they are, and need no repair.
