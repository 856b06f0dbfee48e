# Notes

## Rules that must always hold
1. Nothing in my tree is in a place that my table forbids, whatever the input.
2. None of my text is lost, repeated or moved. Outside the limits that README.md gives, a lost quote hides none of the text after its tag, and no sloppy spelling of a tag adds to those limits.
3. If my input was already valid, I get the tree that I wrote, and no repairs.
4. I can tell every element that the parser invented or reopened from those that I wrote.
5. Every change is in the list of repairs, with the place in my input that caused it. That includes giving up on formatting.
6. Formatting covers the text that I put between its tags, wherever the table, `max_reopened` and the allowance let it.
   - It never covers anything outside a sealed element that it starts in.
   - If it's exclusive, the next start tag with its name ends it, and it's never reopened once that has come.
   - It covers no other text, unless a sealed element puts it out of reach of the tag that would end it, and then only until all that's open inside it has ended.
7. A sealed element is ended only by the end tag of a sealed tag, by a start tag that goes back to a parent with a sealed tag (directly, or through implied parents), or by the end of the input. The end tag of a cell or a row never ends a sealed table that I wrote.
8. No post, however hostile, crashes the parser. In my own program, I can prove that a function never panics if all it does is parse a post.
9. No post takes time or memory out of proportion to its size, and the start tags that my reopened elements repeat never add up to more than the allowance, whatever the table.

## Other rules
These are the ones that README.md and SPEC.md don't give.

### Placing
- The top level holds text, and any element that doesn't need a particular parent.
- Containment is about direct children, so only marking a link as exclusive keeps another from starting deeper inside it.
- An element that needs a parent goes back to the innermost open one, and closes what's between. But if a first parent of its first parent (and so on up) is open deeper than that, the missing parents are inserted there, so a cell stays in an inner table. Both searches ignore whatever is out of reach.
- An `:only` element is closed if its first child (and so on down) couldn't hold the newcomer either.
- An implied element ends, with no further repair, at an end tag that belongs to it or at something that it can't hold. It stays open if that end tag can't reach it, and it's never reopened. If it's formatting, it covers whatever it holds until it ends.

### Ending
- An end tag for formatting belongs to the latest start tag with its name that hasn't had one, whether that element is open, waiting to be reopened or abandoned, unless it started in a sealed element that has ended, or a later start tag ended it. Any other end tag belongs to the innermost open element with its name, which may be an implied one, but not overdue formatting.
- An end tag closes all that's inside its element, blocks included. If it has no element, or one that's abandoned, it's dropped.
- If one tag ends several sealed elements, all the open formatting that started in the outermost is closed, and not cut short.
- Written or reopened formatting that's out of reach of the tag that would end it is *overdue*. Once its contents have ended, it's closed before the tag or text that ended them is given a place, and is never reopened.
- A start tag that goes back to a parent that's overdue ends that parent's contents, so the parent is closed, and the tag looks for one afresh. In `<font><box><quote></font></quote><box>`, if `box` needs a `font`, the second `box` gets an implied one.
- Cutting formatting short is a repair even if its end tag is optional. So is closing it with its sealed element, or because it's overdue, and that repair is located at the tag or text that ended the sealed element or the formatting's contents.
- The end of the input abandons nothing, and reports no element whose end tag is optional, even overdue formatting.
- An exclusive start tag gets no repair if the earlier link was abandoned already, or is out of reach. An `:inline` or implied link that's out of reach can still take a later end tag.
- Implying or reopening an exclusive element ends nothing.

### Reopening
- Formatting is reopened just before the next text or inline element that it may hold, across blocks and cells. It's reopened in the order of its start tags, except that one which the table doesn't allow there yet lets later ones go first.
- Nothing is implied, closed or rearranged to make room for reopening. The formatting has to be able to hold the newcomer itself, and to go in the element that the newcomer is in.
- A reopened copy keeps out implied blocks as it does written ones, but only as its direct children. A written element inside the copy may still hold blocks, which the copy's end tag closes.
- Formatting that's too costly for the allowance still waits until it's due to be reopened, and counts toward `max_reopened` until then.
- Waiting formatting that started in a sealed element is abandoned, earliest first, after the contents of the innermost such element are closed, and just before that element ends.

### Reading tags
- Whitespace means Unicode spaces, line breaks and zero-width characters. Inside a tag, only ASCII spaces, tabs and line breaks count.
- `<b/>` is an empty element, whatever the tag. A slash that touches an unquoted value is part of that value.
- Raw text with no end tag runs to the end of the input.
- These are text, and get no repair: a tag or comment that never ends, all that's in the quotes of a start tag whose attributes can't be read, and an end tag with attributes.
- Between angle brackets a word alone is an attribute, so `a<b and c>d` has a tag in it if the table has `b`.
- Between square brackets every attribute needs a value, so `[i think so]` is text. An unquoted value there may be several words on one line, as in `[quote=Ann Lee]`, and keeps the spaces and tabs between them.
- A comma is only ignored if it touches the closing quote before it. Any other is part of a name or a value.
- With angle brackets, `<!-- … -->` and a doctype are comments. They stay where they are, even in an implied element that holds raw text, and need no repair.
- A quote only counts if its partner is followed by whitespace, another `name=`, the tag's end or one of README.md's sloppy spellings. Otherwise it's part of an unquoted value.
- For the rule that a value can't end in half a tag, a start tag is any opening bracket that a name follows. Once it has a quote that doesn't open a value, its later quotes aren't paired up, so `"c>d && a<b && go('id=' + n)"` is a whole value. A partner straight after an `=` in such a tag still doesn't count.
- The words after a lost last quote are attributes if they can all be read that way, so `title="Help FAQ>` has a `title` of `"Help`, and a `FAQ`. Otherwise they're all part of the value, as in `title="Help / FAQ>`. Between square brackets, such a value can't hold a line break.
