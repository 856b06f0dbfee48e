// Decides what to close, imply and reopen, so that each token has a place that the table allows.
// This file hands each token to the parts, which do one job each.
part builder/placing, builder/ending, builder/reopening, builder/terms, builder/valid_input

import ./attributes { Attributes, attributes_in }
import ./draft { Draft, Open, Target, are_copies_before, are_seals_open, has_room_in, is_latest }
import ./promises {
  Piece, Strict, are_copies_faithful, is_formatting, is_original, is_text_or_markup,
  are_inventions_reported, are_reports_true, do_copies_keep_blocks_out, do_copies_stay_sealed_in,
  do_links_stay_ended, has_link_to_end, names_sealed_parent, needs_every_end_tag, obeys_table,
  parents_if_valid, parents_in_tree, read_all_strictly, read_strictly, pieces_in_input,
  pieces_in_tree, pieces_of_token, repeated_bytes,
}
import ./repairs { Action, Cause, Repair, RepairLog }
import ./schema { Child, Schema, TagId, leads_in, leads_out, permits }
import ./syntax { Syntax }
import ./tokens { Span, StartTag, Token, tokenize }
import ./tree { NodeId, Tree }
import ./waiting { Formatting, Waiting }

// It borrows from the input and from the table.
pub data Parsed { tree: Tree, repairs: List<Repair> }

type Builder {
  source: Str,
  schema: read Schema,
  syntax: Syntax,
  draft: Draft,
  log: RepairLog,
  offset: Size = 0,  // This is where the current token starts.

  // For each formatting tag, these are the written elements that no tag has ended, with the
  // latest last. Each of them is open, waiting or abandoned, and in no sealed element that's ended.
  unended: List<List<NodeId>>,
  waiting: Waiting,

  // This is the written formatting that will end with an open sealed element, with the latest last.
  started_in_seals: List<Formatting> = [],

  // For each node, this is its latest copy, or else 0. It's only grown when one is reopened.
  latest_copies: List<NodeId> = [],

  // These are the formatting elements that a tag would have ended, if they'd been in reach. Any
  // that's still open is closed as soon as it's the innermost.
  overdue: Set<NodeId> = Set(),
}
  // The fields agree with each other, and no node or repair is ahead of the current token.
  claim identical(@schema, @draft.schema)
  claim @log.source == @source and @log.counted.offset <= @offset and @source.is_boundary(@offset)
  claim @unended.size == @schema.tags.size
  claim every node in @draft.nodes { node.span.start <= @offset }

  // Each implied or reopened element has its repair, and no repair is ever taken back.
  claim are_inventions_reported(@draft.nodes, @log.repairs)
  claim are_reports_true(@draft.nodes, @log.repairs)
  claim every method { @log.repairs.size >= old @log.repairs.size }

  // A copy is faithful, since only written formatting is ever waiting or unended.
  claim every queue in @waiting.queues {
    queue.id < @schema.tags.size and every original in queue.order.unordered() {
      is_original(@draft.nodes, original, @schema.tags[queue.id])
    }
  }
  claim every id, originals in @unended {
    every original in originals { is_original(@draft.nodes, original, @schema.tags[id]) }
  }

  // Ending formatting or closing what's overdue never ends a sealed element, which is a block.
  claim every latest in @latest_copies { latest == 0 or is_formatting(@draft.nodes, latest) }
  claim every node in @overdue { is_formatting(@draft.nodes, node) }

  // A tag finds the formatting that it ends, which is either waiting or open as its latest copy.
  claim @latest_copies.size <= @draft.nodes.size
  claim every entry in @draft.open { entry.node == @latest_node(entry.original()) }
  claim every entry in @draft.open { not @waiting.has(formatting_of(entry)) }

  // Formatting is never reopened outside a sealed element that it started in. Whatever is open or
  // waiting in there is listed, in order, so none of it is left waiting when that element ends.
  claim every formatting in @started_in_seals {
    formatting.id < @schema.tags.size and formatting.original < @draft.nodes.size
  }
  claim every j in 0..@started_in_seals.size {
    every i in 0..j {
      @started_in_seals[i].original < @started_in_seals[j].original
    }
  }
  claim every entry in @draft.open {
    if @is_reopenable(entry) { is_listed(formatting_of(entry), @started_in_seals, @draft) }
  }
  claim every formatting: Formatting {
    if @waiting.has(formatting) { is_listed(formatting, @started_in_seals, @draft) }
  }
  claim every formatting: Formatting {
    if @waiting.has(formatting) {
      are_seals_open(formatting.original, @draft.nodes, @draft.open)
    }
  }

  // No link is reopened once the next has started. At most one is unended, it's the latest to have
  // started, and no other is waiting or could be cut short.
  claim every id, originals in @unended { originals.size <= 1 or not @schema.tags[id].is_exclusive }
  claim every id, originals in @unended {
    if @schema.tags[id].is_exclusive {
      every original in originals { is_latest(original, @schema.tags[id], @draft.nodes) }
    }
  }
  claim every entry in @draft.open {
    if @is_reopenable(entry) {
      @overdue.has(entry.node) or @is_current(formatting_of(entry))
    }
  }
  claim every formatting: Formatting {
    if @waiting.has(formatting) { @is_current(formatting) }
  }

  // Nor is it reopened around the next. Once it has ended, no link with its tag is unended or gets
  // a copy until the new one is opened.
  claim every method except [add, start_element, open_written] {
    every id, originals in @unended { (old @unended)[id].starts_with(originals) }
  }
  claim every method except [add, start_element, open_written] {
    every id, tag in @schema.tags {
      if tag.is_exclusive
          and (old @unended)[id].size == 0
          and are_copies_before(old @offset, tag, old @draft.nodes) {
        are_copies_before(old @offset, tag, @draft.nodes)
      }
    }
  }

// The claims are those of `tagmend.parse`, which explains them.
pub fn parse(
  source: Str,
  schema: Schema,
  syntax: Syntax,
  max_reopened: Size,
  allowance: Size,
) -> Parsed {
  claim obeys_table(result.tree.nodes)
  claim are_copies_faithful(result.tree.nodes)
  claim do_copies_keep_blocks_out(result.tree.nodes)
  claim do_copies_stay_sealed_in(result.tree.nodes)
  claim do_links_stay_ended(result.tree.nodes)
  claim repeated_bytes(result.tree.nodes) <= allowance
  claim are_inventions_reported(result.tree.nodes, result.repairs)
  claim are_reports_true(result.tree.nodes, result.repairs)
  claim pieces_in_tree(result.tree.nodes)
    == pieces_in_input(tokenize(source, schema, syntax), source.bytes, schema.tags)
  claim if parents_if_valid(tokenize(source, schema, syntax), source, schema.tags)
      is some(parents) {
    result.repairs.is_empty() and parents_in_tree(result.tree.nodes) == parents
  }

  claim if needs_every_end_tag(schema.tags) and result.repairs.is_empty() {
    parents_if_valid(tokenize(source, schema, syntax), source, schema.tags) is not none
  }

  tokens = tokenize(source, schema, syntax)
  var builder = Builder {
    source,
    schema,
    syntax,
    draft: Draft.new(schema, allowance),
    log: RepairLog.new(source),
    unended: List.filled(schema.tags.size, List<NodeId>()),
    waiting: Waiting.new(max_reopened),
  }

  for index, token in tokens {
    // The tree has the pieces of all the earlier tokens, and nothing from this one on.
    invariant builder.offset <= if index == 0 { 0 } else { tokens[index - 1].span.end }
    invariant builder.is_before(if index == 0 { 0 } else { tokens[index - 1].span.end })
    invariant builder.pieces() == pieces_in_input(tokens[..index], source.bytes, schema.tags)

    // The builder agrees with a strict reader until there's a fault, which then gets a repair.
    invariant if read_all_strictly(tokens[..index], source, schema.tags) is some(strict) {
      builder.is_unrepaired() and builder.as_strict() == strict
    }

    invariant if needs_every_end_tag(schema.tags) and builder.log.repairs.size == 0 {
      read_all_strictly(tokens[..index], source, schema.tags) is not none or builder.owes_repair()
    }

    builder.add(token)
  }

  builder.finish()
  Builder { draft, log, .. } = take builder
  Parsed { tree: Tree.new(draft.into_nodes()), repairs: take log.repairs }
}

fn Builder.add(edit self, token: Token) {
  proved require @offset <= token.span.start < token.span.end and @is_before(token.span.start)
  proved require @source.is_boundary(token.span.start) and @source.is_boundary(token.span.end)
  proved require is_text_or_markup(token, @source.bytes, @syntax, @schema.tags)
  claim @offset == token.span.start
  claim @pieces() == (old self).pieces() + pieces_of_token(token, @source.bytes, @schema.tags)
  claim @follows_strictly(old self, token)
  claim @reports_fault(old self, token)

  // A sealed element is only ended by a sealed tag's end tag, or by a start tag that names a sealed
  // parent, itself or through the parents that would be implied for it.
  claim @draft.keeps_seals(old @draft.open) or match token.kind {
    :end_tag(id) => @schema.tags[id].is_sealed
    :start_tag(tag) => names_sealed_parent(@schema.with_first_parents(tag.id), @schema.tags)
    :text | :comment => false
  }

  // The end tag of a cell or a row never ends a sealed table.
  claim if token.kind is :end_tag(id) { @draft.keeps_first_parents_of(id, old @draft.open) }

  @offset = token.span.start
  match token.kind {
    :text => @add_text(token.span)
    :comment => @draft.add_comment(@source[token.span.start..token.span.end], token.span)
    :start_tag(tag) => @start_element(tag, token.span)
    :end_tag(id) => @end_element(id, :end_tag)
  }
}

fn Builder.add_text(edit self, span: Span) {
  proved require span.start == @offset
  require span.start <= span.end
    and @source.is_boundary(span.start)
    and @source.is_boundary(span.end)
  claim @follows_strictly(old self, Token { kind: :text, span })
  claim @reports_fault(old self, Token { kind: :text, span })

  text = @source[span.start..span.end]
  child: Child = if text.is_blank() { :blank_text } else { :text }
  @make_room(child)
  @reopen_around(child)
  spec before = @draft.nodes
  @draft.add_text(text, span)

  // Text isn't a start tag, so the latest link stays the latest.
  prove every tag in @schema.tags {
    every node in 0..before.size {
      if is_latest(node, tag, before) { is_latest(node, tag, @draft.nodes) }
    }
  }
}

fn Builder.start_element(edit self, start: StartTag, span: Span) {
  require start.id < @schema.tags.size
  proved require span.start == @offset and @is_before(@offset) and @source.is_boundary(span.end)
  proved require is_text_or_markup(
    Token { kind: :start_tag(start), span },
    @source.bytes,
    @syntax,
    @schema.tags,
  )
  claim @draft.keeps_seals(old @draft.open)
    or names_sealed_parent(@schema.with_first_parents(start.id), @schema.tags)
  claim @follows_strictly(old self, Token { kind: :start_tag(start), span })
  claim @reports_fault(old self, Token { kind: :start_tag(start), span })
  claim @pieces() == (old self).pieces() + [(:start_tag(@schema.tags[start.id]), span)]

  tag = @schema.tags[start.id]
  if tag.is_exclusive { @end_element(start.id, :start_tag) }
  @make_room_for_element(start.id)
  if tag.kind != :block { @reopen_around(:element(start.id)) }

  attributes = attributes_in(@source[span.start + 1 + tag.name.size..span.end], @schema, @syntax)
  @open_written(start, attributes, span)
}

// Adds the author's element, once it has a place and any earlier link has ended.
fn Builder.open_written(edit self, start: StartTag, attributes: Attributes, span: Span) {
  from attributes
  proved require @offset == span.start <= span.end and @draft.has_room_for(:element(start.id))
  proved require if @schema.tags[start.id].is_exclusive {
    @unended[start.id].size == 0
      and are_copies_before(@offset, @schema.tags[start.id], @draft.nodes)
  }

  claim @draft.keeps_seals(old @draft.open)
  claim identical(@log, old @log)
  claim @pieces() == (old self).pieces() + [(:start_tag(@schema.tags[start.id]), span)]
  claim if (old self).owes_repair() { @owes_repair() }
  claim if (old self).is_unrepaired() { @is_unrepaired() }

  tag = @schema.tags[start.id]

  // The new element supersedes no other tag's link, and nothing that's waiting has its node.
  prove every id, other in @schema.tags { id == start.id or other != tag }
  prove not @waiting.has(Formatting { id: start.id, original: @draft.nodes.size })

  spec before = @draft
  node = @draft.open_element(start.id, :written, attributes, span)

  // It puts no earlier node inside a sealed element.
  prove every inner in 0..node {
    if are_seals_open(inner, before.nodes, before.open) {
      are_seals_open(inner, @draft.nodes, before.open)
    }
  }

  if start.is_self_closing or tag.holds is :nothing {
    _ = @draft.close_innermost()
    prove @draft.open == before.open  // So all that was true of the open elements still is.
  } else if tag.kind == :formatting {
    @unended[start.id].push(node)
    if @draft.seal_depth() > 0 {
      @started_in_seals.push(Formatting { id: start.id, original: node })
    }
  }
}

fn Builder.finish(edit self) {
  claim identical(@draft.nodes, old @draft.nodes)
  claim if old @draft.open.size == 0 { @log.repairs.size == old @log.repairs.size }
  claim if (old self).must_report() and @log.repairs.size == 0 { old @draft.open.size == 0 }

  @offset = @source.size
  @waiting = Waiting.new(0)  // What still waits has nothing left to cover, so it needs no repair.
  while not @draft.open.is_empty() { @report_closed(@draft.close_innermost()) }
}

// An element that the author didn't write takes up none of the input.
fn Builder.empty_span(self) -> Span { Span { start: @offset, end: @offset } }

// The other actions are reported by `imply`, `reopen` and `abandon`.
fn Builder.report(edit self, action: Action, id: TagId) {
  require id < @schema.tags.size
  proved require action is :closed(_) | :cut_short(_) | :dropped_end_tag
  claim @log.repairs.size > 0

  @log.add(action, @schema.tags[id].name, @offset)
}
