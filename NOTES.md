# Notes

## Rules that must always hold
1. Nothing in my tree is in a place that my table forbids, whatever the input.
2. None of my text is lost, repeated or moved.
3. If my input was already valid, I get the tree that I wrote, and no repairs.
4. I can tell every element that the parser invented or reopened from those that I wrote.
5. Every change is in the list of repairs, with the place in my input that caused it.
6. Formatting covers the text that I put between its tags, wherever the table, `max_reopened` and the allowance let it, as far as the end of any sealed element that it starts in and, if it's exclusive, the next start tag with its name. It covers no other text, unless a sealed element puts it out of reach of the tag that would end it, and then only until all that's open inside it has ended.
7. No post, however hostile, crashes the parser, or takes time or memory out of proportion to its size.
8. The start tags that my reopened elements repeat never add up to more than the allowance, whatever the table and the post.
9. Formatting is never given up without a repair that says so.
10. Outside the limits that README.md gives, a lost quote hides none of the text after its tag. No sloppy spelling of a tag adds to those limits.
11. Formatting that I start inside a sealed element never covers anything outside it, whatever the table and the post.
12. A sealed element is ended only by the end tag of a sealed tag, by a start tag that goes back to a parent with a sealed tag (directly, or through implied parents), or by the end of the input.
13. Once I start an exclusive link, no earlier link with that tag is ever reopened.
14. The end tag of a cell or a row never ends a sealed table that I wrote.
15. In my own program, I can prove that a function never panics if all it does is parse a post.

## Other rules
- The top level holds text, and any element that doesn't need a particular parent.
- Containment is about direct children, so only marking a link as exclusive keeps another from starting deeper inside it.
- An end tag for formatting belongs to the latest start tag with its name that hasn't had one, whether that element is open, waiting to be reopened or abandoned, unless it started in a sealed element that has ended, or a later start tag ended it. Any other end tag belongs to the innermost open element with its name, which may be an implied one, but not overdue formatting.
- An end tag closes all that's inside its element, blocks included. If it has no element, or one that's abandoned or out of reach, it's dropped. It's also dropped if it would end a sealed element whose tag is its first parent, or that one's, and so on up.
- An element that needs a parent goes back to the innermost open one, and closes what's between. But if a first parent of its first parent (and so on up) is open deeper than that, the missing parents are inserted there, so a cell stays in an inner table. Both searches ignore whatever is out of reach.
- An implied element ends, with no further repair, at an end tag that belongs to it or at something that it can't hold. It's never reopened. If it's formatting, it covers whatever it holds until then.
- An `:only` element is closed if its first child (and so on down) couldn't hold the newcomer either.
- Formatting is reopened just before the next text or inline element that it may hold, in the order of its start tags, except that one which the table doesn't allow there yet lets later ones go first. It carries on across blocks and cells until its end tag, the end of a sealed element that it started in, or a start tag that ends it.
- Nothing is implied, closed or rearranged to make room for reopening. The formatting has to be able to hold the newcomer itself, and to go in the element that the newcomer is in.
- A reopened copy of formatting that holds anything takes no block, written or implied, except one that names it as a parent. That's about direct children too, so a written element inside the copy may still hold blocks, which the copy's end tag closes.
- Only the latest `max_reopened` elements of each tag wait to be reopened, which is 3 unless the caller says otherwise.
- The allowance is only looked at when formatting is due to be reopened, so formatting that's too costly still waits until then, and counts toward `max_reopened`.
- Formatting whose end tag is optional is still reported when it's cut short.
- Whitespace means Unicode spaces, line breaks and zero-width characters. Inside a tag, only ASCII spaces, tabs and line breaks count.
- `<b/>` is an empty element, whatever the tag. A slash that touches an unquoted value is part of that value.
- Raw text with no end tag runs to the end of the input.
- These are text, and get no repair: a tag that isn't in the table, a tag or comment that never ends, a start tag whose attributes can't be read (along with what's in its quotes), and an end tag with attributes.
- Between angle brackets a word alone is an attribute, so `a<b and c>d` has a tag in it if the table has `b`.
- Between square brackets every attribute needs a value, so `[i think so]` is text. An unquoted value there may be several words on one line, as in `[quote=Ann Lee]`, and keeps the spaces and tabs between them.
- A quote only counts if its partner is followed by whitespace, another `name=`, the tag's end or one of README.md's sloppy spellings, and the value wouldn't end in half a tag. Otherwise it's part of an unquoted value.
- For that rule, a start tag is any opening bracket that a name follows. Once it has a quote that doesn't open a value, its later quotes aren't paired up, so `"c>d && a<b && go('id=' + n)"` is a whole value. A partner straight after an `=` in such a tag still doesn't count.
- The words after a lost last quote are attributes if they can all be read that way, so `title="Help FAQ>` has a `title` of `"Help`, and a `FAQ`. Otherwise they're all part of the value, as in `title="Help / FAQ>`. Between square brackets, such a value can't hold a line break.
- `<img alt="a > b" / >`, `<font face="A B", title="a > b">` and their like are text, though each of their spellings is allowed, since they look just like a lost quote followed by a stray one.
- A comma is only ignored if it touches the closing quote before it. Any other is part of a name or a value.
- With angle brackets, `<!-- … -->` and a doctype are comments. They stay where they are, even in an implied element that holds raw text, and need no repair.

### Sealing
- An implied element with a sealed tag is always in reach, as a written one is.
- A written table keeps a stray `[/td]` or `[/tr]` from the cell or row around it, even if that one is implied. An implied table doesn't.
- Formatting that started inside a sealed element and is still open when that ends is closed, and not cut short. If one tag ends several sealed elements, that goes for whatever started in the outermost.
- Such formatting that's waiting is abandoned, earliest first, after the contents of the innermost sealed element that it started in are closed, and just before that element ends.
- Written or reopened formatting that's out of reach when its end tag comes is *overdue*. It's closed as soon as all that's open inside it has ended, before the tag or text that ended them is given a place, and is never reopened.
- A start tag that goes back to a parent that's overdue formatting ends that parent's contents, so the parent is closed, and the tag looks for one afresh. In `<font><box><quote></font></quote><box>`, if `box` needs a `font`, the second `box` gets an implied one.
- Both sorts of closing are repairs even if the formatting's end tag is optional, and are located at the tag or text that ended the sealed element or the formatting's contents.
- Implied formatting is like any implied element: it ends with no repair, and stays open if its end tag can't reach it.
- The end of the input abandons nothing, and reports no element whose end tag is optional, even overdue formatting.

### Exclusive tags
- Any tag but a block may be exclusive.
- A written start tag with an exclusive tag, self-closing or not, first ends the element that an end tag in its place would belong to, which then claims no later end tag. Only then is the new element given its place, and waiting formatting reopened around it.
- If that element or its copy is open, it's closed, after all that's inside it. If it's waiting, it's abandoned. Either is a repair at the new start tag, even if the end tag is optional, unless the element was implied.
- If it was abandoned already, it gets no second repair.
- If it's out of reach, the start tag gets no repair. Written or reopened formatting becomes overdue, and any other element stays open and keeps its end tag.
- So a new link never ends a sealed element. In `<a href=x><quote>one<a href=y>two</a></quote>three`, if x is formatting, it stays around the whole quote, second link included, and its one repair is at `</quote>`, where it's closed. An `:inline` or implied x isn't closed late, so it covers "three" too.
- Input in which one link ends another, or makes it overdue, isn't valid.
- Implying or reopening an element ends nothing, so a link can still be inside one with its tag if one of them was implied, or if the outer one is overdue or out of reach.
