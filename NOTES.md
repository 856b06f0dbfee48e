# Notes

## Open questions
- Reopening all formatting can make a tree quadratic in its input, which a forum can't afford. So by default only the latest 3 elements of each tag wait to be reopened, and dropping one is a repair. A caller who wants them all passes a larger `max_reopened`.
- SPEC.md doesn't say what a tag that's missing from the table is. Here it's text and needs no repair, since `items[0]` and `<grin>` are ordinary things to write.

## Rules that must always hold
1. Nothing in my tree is in a place that my table forbids, whatever the input.
2. None of my text is lost, repeated or moved.
3. If my input was already valid, I get the tree that I wrote, and no repairs.
4. I can tell every element that the parser invented or reopened from those that I wrote.
5. Every change is in the list of repairs, with the place in my input that caused it.
6. Formatting covers the text that I put between its tags, wherever the table and `max_reopened` allow it, and no other text.
7. No post, however hostile, crashes the parser, or takes time or memory out of proportion to its size.
