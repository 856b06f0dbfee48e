// Parses sloppy angle- or square-bracket tags into a tree that obeys the caller's table of tags.

pub module

// No post can crash the parser or hang it.
must not panic
must terminate

import ./src/attributes
import ./src/builder
import ./src/promises
import ./src/repairs
import ./src/schema as schemas
import ./src/syntax as syntaxes
import ./src/tags
import ./src/tokens
import ./src/tree

pub type Tag = tags.Tag
pub type Kind = tags.Kind
pub type Content = tags.Content
pub type Schema = schemas.Schema
pub type SchemaError = schemas.SchemaError
pub type Nesting = schemas.Nesting
pub type Syntax = syntaxes.Syntax
pub type Span = tokens.Span
pub type Attribute = attributes.Attribute
pub type Attributes = attributes.Attributes
pub type NodeId = tree.NodeId
pub type Node = tree.Node
pub type Item = tree.Item
pub type Element = tree.Element
pub type Origin = tree.Origin
pub type Tree = tree.Tree
pub type Step = tree.Step
pub type Walk = tree.Walk
pub type Repair = repairs.Repair
pub type Action = repairs.Action
pub type Position = repairs.Position
pub type Parsed = builder.Parsed

// Returns a tree that obeys the table, and the repairs that it took. No input is refused.
//
// At most `max_reopened` elements with the same tag wait to be reopened at once, and the latest
// ones are kept.
//
// Each reopened element uses up as many bytes of the `allowance` as its original's start tag has,
// and formatting that costs more than is left is abandoned. The usual allowance is 65,536 bytes
// plus 8 times the input's size, which keeps the tree, attributes and all, in proportion to it.
pub fn parse(
  source: Str,
  schema: Schema,
  syntax: Syntax,
  max_reopened: Size = 3,
  allowance: Size? = none,
) -> Parsed {
  spec input = tokens.tokenize(source, schema, syntax)

  claim never panics
  claim terminates
  claim promises.obeys_table(result.tree.nodes)

  // Every byte of the input is in one token. An end tag is the only sort that the tree doesn't
  // keep, and has nothing in its brackets but a slash, a name from the table and spaces.
  claim promises.covers(input, source.size)
  claim every token in input {
    promises.is_text_or_markup(token, source.bytes, syntax, schema.tags)
  }

  // The input's text, comments and start tags are all in the tree, in order, and are the only nodes
  // there that aren't marked as implied or reopened.
  claim promises.pieces_in_tree(result.tree.nodes)
    == promises.pieces_in_input(input, source.bytes, schema.tags)

  // A reopened element has the tag and attributes of the written formatting that it points to.
  claim promises.are_copies_faithful(result.tree.nodes)

  // A reopened element that holds anything has no block as its child, whether written or implied,
  // unless the block names it as a parent.
  claim promises.do_copies_keep_blocks_out(result.tree.nodes)

  // Formatting that starts inside a sealed element is never reopened outside it.
  claim promises.do_copies_stay_sealed_in(result.tree.nodes)

  // Once an exclusive link has started, no earlier link with that tag is reopened.
  claim promises.do_links_stay_ended(result.tree.nodes)

  // The start tags that reopened elements repeat never add up to more than the allowance.
  claim promises.repeated_bytes(result.tree.nodes) <= (allowance else (65_536 + 8 * source.size))

  // Each implied or reopened element has a repair with its id, its tag and its offset, and no
  // repair says that of any other node.
  claim promises.are_inventions_reported(result.tree.nodes, result.repairs)
  claim promises.are_reports_true(result.tree.nodes, result.repairs)

  // Valid input gets no repairs, and its tree is nested as it was written.
  claim if promises.parents_if_valid(input, source, schema.tags) is some(parents) {
    result.repairs.is_empty() and promises.parents_in_tree(result.tree.nodes) == parents
  }

  // Invalid input is never mended in silence, unless the table lets an end tag be left out.
  claim if promises.needs_every_end_tag(schema.tags) and result.repairs.is_empty() {
    promises.parents_if_valid(input, source, schema.tags) is not none
  }

  builder.parse(source, schema, syntax, max_reopened, allowance else usual_allowance(source))
}

fn usual_allowance(source: Str) -> Size { 65_536 + 8 * source.size }
