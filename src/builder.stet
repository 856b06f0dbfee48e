// Decides what to close, imply and reopen, so that each token has a place that the table allows.
import ./attributes { Attributes, attributes_in }
import ./draft { Draft, Open, are_copies_before, are_seals_open, has_room_in, is_latest }
import ./promises {
  Piece, Strict, are_copies_faithful, is_formatting, is_original, is_text_or_markup,
  are_inventions_reported, are_reports_true, do_copies_keep_blocks_out, do_copies_stay_sealed_in,
  do_links_stay_ended, has_link_to_end, names_sealed_parent, needs_every_end_tag, obeys_table,
  parents_if_valid, parents_in_tree, read_all_strictly, read_strictly, pieces_in_input,
  pieces_in_tree, pieces_of_token, repeated_bytes,
}
import ./repairs { Action, Repair, RepairLog }
import ./schema { Child, Schema, TagId, leads_in, leads_out, permits }
import ./syntax { Syntax }
import ./tokens { Span, StartTag, Token, tokenize }
import ./tree { NodeId, Origin, Tree }
import ./waiting { Formatting, Waiting }

// It borrows from the input and from the table.
pub data Parsed { tree: Tree, repairs: List<Repair> }

// What ends an element: its own end tag, or the next start tag if its tag is exclusive.
type Ender = end_tag | start_tag

type Builder {
  source: Str,
  schema: read Schema,
  syntax: Syntax,
  draft: Draft,
  log: RepairLog,
  offset: Size = 0,  // This is where the current token starts.

  // For each formatting tag, these are the written elements that no tag has ended, with the
  // latest last. Each of them is open, waiting or abandoned, and in no sealed element that's ended.
  unended: List<List<NodeId>>,
  waiting: Waiting,

  // This is the written formatting that will end with an open sealed element, with the latest last.
  sealed_in: List<Formatting> = [],

  // For each node, this is its latest copy, or else 0. It's only grown when one is reopened.
  latest_copies: List<NodeId> = [],

  // These are the formatting elements that a tag would have ended, if they'd been in reach. Any
  // that's still open is closed as soon as it's the innermost.
  overdue: Set<NodeId> = Set(),
}
  claim identical(@schema, @draft.schema)
  claim @log.source == @source and @log.counted.offset <= @offset and @source.is_boundary(@offset)
  claim @unended.size == @schema.tags.size
  claim are_inventions_reported(@draft.nodes, @log.repairs)
  claim are_reports_true(@draft.nodes, @log.repairs)
  claim every queue in @waiting.queues {
    queue.id < @schema.tags.size and every original in queue.order.unordered() {
      is_original(@draft.nodes, original, @schema.tags[queue.id])
    }
  }
  claim every id, originals in @unended {
    every original in originals { is_original(@draft.nodes, original, @schema.tags[id]) }
  }
  claim every id, originals in @unended { originals.size <= 1 or not @schema.tags[id].is_exclusive }
  claim every latest in @latest_copies { latest == 0 or is_formatting(@draft.nodes, latest) }
  claim every node in @overdue { is_formatting(@draft.nodes, node) }
  claim every formatting in @sealed_in {
    formatting.id < @schema.tags.size and formatting.original < @draft.nodes.size
  }
  claim every j in 0..@sealed_in.size {
    every i in 0..j { @sealed_in[i].original < @sealed_in[j].original }
  }
  claim every entry in @draft.open {
    if entry.origin is not :implied and @schema.tags[entry.id].kind == :formatting {
      is_listed(Formatting { id: entry.id, original: entry.original() }, @sealed_in, @draft)
    }
  }
  claim every formatting: Formatting {
    if @waiting.has(formatting) { is_listed(formatting, @sealed_in, @draft) }
  }
  claim every formatting: Formatting {
    if @waiting.has(formatting) {
      are_seals_open(formatting.original, @draft.nodes, @draft.open)
    }
  }
  claim every node in @draft.nodes { node.span.start <= @offset }
  claim every entry in @draft.open { entry.node == @latest_node(entry.original()) }
  claim @latest_copies.size <= @draft.nodes.size
  claim every id, originals in @unended {
    if @schema.tags[id].is_exclusive {
      every original in originals { is_latest(original, @schema.tags[id], @draft.nodes) }
    }
  }
  claim every entry in @draft.open {
    if entry.origin is not :implied and @schema.tags[entry.id].kind == :formatting {
      @overdue.has(entry.node) or @is_current(formatting_of(entry))
    }
  }
  claim every formatting: Formatting {
    if @waiting.has(formatting) { @is_current(formatting) }
  }
  claim every entry in @draft.open { not @waiting.has(formatting_of(entry)) }
  claim every method except [add, start_element, open_written] {
    every id, tag in @schema.tags {
      if tag.is_exclusive
          and (old @unended)[id].size == 0
          and are_copies_before(old @offset, tag, old @draft.nodes) {
        are_copies_before(old @offset, tag, @draft.nodes)
      }
    }
  }
  claim every method { @log.repairs.size >= old @log.repairs.size }
  claim every method except [add, start_element, open_written] {
    every id, originals in @unended { (old @unended)[id].starts_with(originals) }
  }

// If its tag is exclusive, then it's what the next start tag with that name will end.
spec fn Builder.is_current(self, formatting: Formatting) -> Bool {
  formatting.id < @schema.tags.size
    and formatting.id < @unended.size
    and if @schema.tags[formatting.id].is_exclusive {
      @unended[formatting.id].last() == formatting.original
    }
}

// This element or its copy is open, deeper than this.
spec fn Builder.is_open_past(self, depth: Size, formatting: Formatting) -> Bool {
  any index in depth..@draft.open.size { formatting_of(@draft.open[index]) == formatting }
}

spec fn formatting_of(entry: Open) -> Formatting {
  Formatting { id: entry.id, original: entry.original() }
}

// Returns this element's latest copy, or else the element itself.
fn Builder.latest_node(self, original: NodeId) -> NodeId {
  max(original, @latest_copies.get(original) else 0)
}

// If it started after an open sealed element did, then it's in the list.
spec fn is_listed(formatting: Formatting, sealed_in: [Formatting], draft: Draft) -> Bool {
  sealed_in.has(formatting) or every entry in draft.open {
    formatting.original <= entry.node or not draft.is_sealed(entry)
  }
}

pub fn parse(
  source: Str,
  schema: Schema,
  syntax: Syntax,
  max_reopened: Size,
  allowance: Size,
) -> Parsed {
  claim obeys_table(result.tree.nodes)
  claim are_copies_faithful(result.tree.nodes)
  claim do_copies_keep_blocks_out(result.tree.nodes)
  claim do_copies_stay_sealed_in(result.tree.nodes)
  claim do_links_stay_ended(result.tree.nodes)
  claim repeated_bytes(result.tree.nodes) <= allowance
  claim are_inventions_reported(result.tree.nodes, result.repairs)
  claim are_reports_true(result.tree.nodes, result.repairs)
  claim pieces_in_tree(result.tree.nodes)
    == pieces_in_input(tokenize(source, schema, syntax), source.bytes, schema.tags)
  claim if parents_if_valid(tokenize(source, schema, syntax), source, schema.tags)
      is some(parents) {
    result.repairs.is_empty() and parents_in_tree(result.tree.nodes) == parents
  }

  claim if needs_every_end_tag(schema.tags) and result.repairs.is_empty() {
    parents_if_valid(tokenize(source, schema, syntax), source, schema.tags) is not none
  }

  tokens = tokenize(source, schema, syntax)
  var builder = Builder {
    source,
    schema,
    syntax,
    draft: Draft.new(schema, allowance),
    log: RepairLog.new(source),
    unended: List.filled(schema.tags.size, List<NodeId>()),
    waiting: Waiting.new(max_reopened),
  }

  for index, token in tokens {
    invariant builder.offset <= if index == 0 { 0 } else { tokens[index - 1].span.end }
    invariant builder.is_before(if index == 0 { 0 } else { tokens[index - 1].span.end })
    invariant builder.pieces() == pieces_in_input(tokens[..index], source.bytes, schema.tags)

    invariant if read_all_strictly(tokens[..index], source, schema.tags) is some(strict) {
      builder.is_unrepaired() and builder.as_strict() == strict
    }

    invariant if needs_every_end_tag(schema.tags) and builder.log.repairs.size == 0 {
      read_all_strictly(tokens[..index], source, schema.tags) is not none or builder.owes_repair()
    }

    builder.add(token)
  }

  builder.finish()
  Builder { draft, log, .. } = take builder
  Parsed { tree: Tree.new(draft.into_nodes()), repairs: take log.repairs }
}

spec fn Builder.pieces(self) -> [(Piece, Span)] { pieces_in_tree(@draft.nodes) }

spec fn Builder.is_before(self, offset: Size) -> Bool {
  every node in @draft.nodes { node.span.start < offset }
}

// Until the first repair, all that's open was written, and all unended formatting is open.
spec fn Builder.is_unrepaired(self) -> Bool {
  @log.repairs.size == 0
    and @waiting.queues.size == 0
    and @latest_copies.size == 0
    and @overdue.size == 0
    and (every entry in @draft.open { entry.origin is :written })
    and every id, originals in @unended {
      originals
        == if @schema.tags[id].kind == :formatting { nodes_with_tag(@draft.open, id) } else { [] }
    }
}

// Closing any open element early would be a repair.
spec fn Builder.must_report(self) -> Bool {
  needs_every_end_tag(@schema.tags) and every entry in @draft.open { entry.origin is :written }
}

// Formatting is open that no end tag belongs to, so there'll be a repair when it's closed. That's
// how a link is left by the next, if it's out of reach.
spec fn Builder.owes_repair(self) -> Bool {
  @has_only_written() and any entry in @draft.open {
    @schema.tags[entry.id].kind == :formatting and not @unended[entry.id].has(entry.node)
  }
}

spec fn Builder.has_only_written(self) -> Bool {
  @must_report() and @waiting.queues.size == 0 and @latest_copies.size == 0
}

spec fn Builder.has_link_to_end(self, id: TagId) -> Bool {
  has_link_to_end(@as_strict().open, id, @schema.tags)
}

spec fn nodes_with_tag(open: [Open], id: Int) -> [NodeId] {
  open.filter(entry => entry.id == id).map(entry => entry.node)
}

proof fn last_has_tag(open: [Open], id: Int) {
  claim if nodes_with_tag(open, id).last() is some(node) {
    any entry in open { entry.id == id and entry.node == node }
  }
}

spec fn Builder.as_strict(self) -> Strict {
  Strict {
    open: @draft.open.map(entry => (entry.id, Int(entry.node))),
    parents: parents_in_tree(@draft.nodes),
  }
}

// If the input is still valid after this token, the builder has done what a strict reader would.
spec fn Builder.follows_strictly(self, before: Builder, token: Token) -> Bool {
  if before.is_unrepaired()
      and read_strictly(before.as_strict(), token, @source, @schema.tags) is some(strict) {
    @is_unrepaired() and @as_strict() == strict
  }
}

// If the input is invalid after this token, there's been a repair or one is owed.
spec fn Builder.reports_fault(self, before: Builder, token: Token) -> Bool {
  is_fault = before.is_unrepaired()
    and needs_every_end_tag(@schema.tags)
    and read_strictly(before.as_strict(), token, @source, @schema.tags) is none
  if is_fault or before.owes_repair() { @log.repairs.size > 0 or @owes_repair() }
}

fn Builder.add(edit self, token: Token) {
  proved require @offset <= token.span.start < token.span.end and @is_before(token.span.start)
  proved require @source.is_boundary(token.span.start) and @source.is_boundary(token.span.end)
  proved require is_text_or_markup(token, @source.bytes, @syntax, @schema.tags)
  claim @offset == token.span.start
  claim @pieces() == (old self).pieces() + pieces_of_token(token, @source.bytes, @schema.tags)
  claim @follows_strictly(old self, token)
  claim @reports_fault(old self, token)

  // A sealed element is only ended by a sealed tag's end tag, or by a start tag that names a sealed
  // parent, itself or through the parents that would be implied for it.
  claim @draft.keeps_seals(old @draft.open) or match token.kind {
    :end_tag(id) => @schema.tags[id].is_sealed
    :start_tag(tag) => names_sealed_parent(@schema.with_usual_ancestors(tag.id), @schema.tags)
    :text | :comment => false
  }

  // The end tag of a cell or a row never ends a sealed table.
  claim if token.kind is :end_tag(id) { @draft.keeps_ancestors_of(id, old @draft.open) }

  @offset = token.span.start
  match token.kind {
    :text => @add_text(token.span)
    :comment => @draft.add_comment(@source[token.span.start..token.span.end], token.span)
    :start_tag(tag) => @start_element(tag, token.span)
    :end_tag(id) => @end_element(id, :end_tag)
  }
}

fn Builder.add_text(edit self, span: Span) {
  proved require span.start == @offset
  require span.start <= span.end
    and @source.is_boundary(span.start)
    and @source.is_boundary(span.end)
  claim @follows_strictly(old self, Token { kind: :text, span })
  claim @reports_fault(old self, Token { kind: :text, span })

  text = @source[span.start..span.end]
  child: Child = if text.is_blank() { :blank_text } else { :text }
  @make_room(child)
  @reopen_around(child)
  spec before = @draft.nodes
  @draft.add_text(text, span)

  // This saves the prover a long search.
  prove every tag in @schema.tags {
    every node in 0..before.size {
      if is_latest(node, tag, before) { is_latest(node, tag, @draft.nodes) }
    }
  }
}

fn Builder.start_element(edit self, start: StartTag, span: Span) {
  require start.id < @schema.tags.size
  proved require span.start == @offset and @is_before(@offset) and @source.is_boundary(span.end)
  proved require is_text_or_markup(
    Token { kind: :start_tag(start), span },
    @source.bytes,
    @syntax,
    @schema.tags,
  )
  claim @draft.keeps_seals(old @draft.open)
    or names_sealed_parent(@schema.with_usual_ancestors(start.id), @schema.tags)
  claim @follows_strictly(old self, Token { kind: :start_tag(start), span })
  claim @reports_fault(old self, Token { kind: :start_tag(start), span })
  claim @pieces() == (old self).pieces() + [(:start_tag(@schema.tags[start.id]), span)]

  tag = @schema.tags[start.id]
  if tag.is_exclusive { @end_element(start.id, :start_tag) }
  @make_room_for_element(start.id)
  if tag.kind != :block { @reopen_around(:element(start.id)) }

  attributes = attributes_in(@source[span.start + 1 + tag.name.size..span.end], @schema, @syntax)
  @open_written(start, attributes, span)
}

// Adds the author's element, once it has a place and any earlier link has ended.
fn Builder.open_written(edit self, start: StartTag, attributes: Attributes, span: Span) {
  from attributes
  proved require @offset == span.start <= span.end and @draft.has_room_for(:element(start.id))
  proved require if @schema.tags[start.id].is_exclusive {
    @unended[start.id].size == 0
      and are_copies_before(@offset, @schema.tags[start.id], @draft.nodes)
  }

  claim @draft.keeps_seals(old @draft.open)
  claim identical(@log, old @log)
  claim @pieces() == (old self).pieces() + [(:start_tag(@schema.tags[start.id]), span)]
  claim if (old self).owes_repair() { @owes_repair() }
  claim if (old self).is_unrepaired() { @is_unrepaired() }

  tag = @schema.tags[start.id]
  prove every id, other in @schema.tags { id == start.id or other != tag }
  prove not @waiting.has(Formatting { id: start.id, original: @draft.nodes.size })
  spec before = @draft
  node = @draft.open_element(start.id, :written, attributes, span)
  prove every inner in 0..node {
    if are_seals_open(inner, before.nodes, before.open) {
      are_seals_open(inner, @draft.nodes, before.open)
    }
  }

  if start.is_self_closing or tag.holds is :nothing {
    _ = @draft.close_innermost()
    prove @draft.open == before.open
  } else if tag.kind == :formatting {
    @unended[start.id].push(node)
    if @draft.seal_depth() > 0 { @sealed_in.push(Formatting { id: start.id, original: node }) }
  }
}

// Formatting is paired with its end tag as the author wrote them, whatever has become of the
// element since. Any other end tag belongs to the innermost open element with its name, leaving out
// formatting that's overdue. An exclusive start tag ends whatever an end tag in its place would.
fn Builder.end_element(edit self, id: TagId, ender: Ender) {
  require id < @schema.tags.size
  proved require ender == :end_tag or @schema.tags[id].is_exclusive
  claim identical(@draft.nodes, old @draft.nodes)
  claim @draft.keeps_seals(old @draft.open) or @schema.tags[id].is_sealed
  claim @draft.keeps_ancestors_of(id, old @draft.open)
  claim if @schema.tags[id].is_exclusive and @schema.tags[id].kind == :formatting {
    @unended[id].size == 0
  }

  claim if (old self).owes_repair() and @log.repairs.size == 0 { @owes_repair() }
  claim if ender == :start_tag
      and (old self).is_unrepaired()
      and not (old self).has_link_to_end(id) {
    identical(self, old self)
  }

  claim if ender == :start_tag
      and (old self).is_unrepaired()
      and (old self).has_link_to_end(id)
      and needs_every_end_tag(@schema.tags)
      and @log.repairs.size == 0 {
    @owes_repair()
  }

  claim if ender == :end_tag and (old self).is_unrepaired() and (old @draft.open).last()?.id == id {
    @is_unrepaired() and @draft.open == (old @draft.open)[..old @draft.open.size - 1]
  }

  claim if ender == :end_tag
      and (old self).is_unrepaired()
      and needs_every_end_tag(@schema.tags)
      and @log.repairs.size == 0 {
    (old @draft.open).last()?.id == id
  }

  prove every other in 0..@unended.size {
    (nodes_with_tag(@draft.open, other).last() else 0) <= (@draft.open.last()?.node else 0)
  } by {
    last_has_tag(@draft.open, other)
  }

  if @schema.tags[id].kind != :formatting {
    proof inline_link_is_found(self, id)
    return @end_at(@draft.depth_to_end(id), id, ender)
  }

  proof last_has_tag(@draft.open, id)
  proof formatting_link_is_found(self, id)
  original = @unended[id].last() else return @end_at(@draft.depth_of_implied(id), id, ender)
  spec is_valid = @is_unrepaired() and @draft.open.last()?.id == id
  prove if is_valid {
    @draft.open.last()?.node == original and @has_nothing_to_end_in(original)
  }

  prove if is_valid {
    @unended[id] == nodes_with_tag(@draft.open[..@draft.open.size - 1], id) + [original]
  }

  @end_formatting(Formatting { id, original }, ender)
  _ = @unended[id].pop()
}

// Until the first repair, these two say that the parser finds an earlier link just when a strict
// reader would.
proof fn inline_link_is_found(builder: Builder, id: TagId) {
  require id < builder.schema.tags.size
  claim if builder.is_unrepaired()
      and builder.schema.tags[id].is_exclusive
      and builder.schema.tags[id].kind != :formatting {
    builder.has_link_to_end(id) == (builder.draft.depth_of(id) > 0)
  }
}

proof fn formatting_link_is_found(builder: Builder, id: TagId) {
  require id < builder.schema.tags.size and builder.schema.tags[id].kind == :formatting
  claim builder.has_link_to_end(id) == (nodes_with_tag(builder.draft.open, id).size > 0)
}

// Ends this formatting, whether it's waiting, open or abandoned.
fn Builder.end_formatting(edit self, formatting: Formatting, ender: Ender) {
  proved require formatting.id < @schema.tags.size
    and is_original(@draft.nodes, formatting.original, @schema.tags[formatting.id])
  claim identical(@draft.nodes, old @draft.nodes)
  claim @draft.keeps_seals(old @draft.open)
  claim not @waiting.has(formatting)
  claim every entry in @draft.open {
    if entry.original() == formatting.original { @overdue.has(entry.node) }
  }

  claim if (old self).has_only_written() and @log.repairs.size == 0 {
    @has_only_written()
      and if ender == :start_tag {
        @draft.open == old @draft.open
      } else {
        (old @draft.open).last()?.node == formatting.original
          and @draft.open == (old @draft.open)[..old @draft.open.size - 1]
      }
  }

  claim if ender == :end_tag
      and (old self).is_unrepaired()
      and (old @draft.open).last()?.node == formatting.original
      and (old self).has_nothing_to_end_in(formatting.original) {
    @draft.open == (old @draft.open)[..old @draft.open.size - 1]
      and @unended == old @unended
      and @waiting.queues.size == 0
      and @overdue.size == 0
      and identical(@log, old @log)
  }

  Formatting { id, original } = formatting
  if @waiting.remove(formatting) {
    if ender == :start_tag {
      @log.add(:abandoned(original), @schema.tags[id].name, @offset, is_superseded: true)
    }

    return
  }

  node = @latest_node(original)
  depth = @draft.depth_of_node(node)
  if depth == 0 { @overdue.add(node) }
  @end_at(depth, id, ender)
}

// A depth of 0 means that the tag has nothing in reach to end.
fn Builder.end_at(edit self, depth: Size, id: TagId, ender: Ender) {
  require id < @schema.tags.size
  proved require depth <= @draft.open.size
  claim if depth > 0 { @draft.open.size < depth }
  claim @draft.open.size <= old @draft.open.size
    and @draft.open == (old @draft.open)[..@draft.open.size]
  claim every other: Formatting {
    if @waiting.has(other) {
      (old self).waiting.has(other) or (depth > 0 and (old self).is_open_past(depth, other))
    }
  }

  claim if depth == 0 and ender == :start_tag { identical(self, old self) }
  claim if (old self).must_report() and @log.repairs.size == 0 {
    if ender == :start_tag {
      depth == 0
    } else {
      0 < depth == old @draft.open.size
        and @draft.open == (old @draft.open)[..depth - 1]
        and (old @waiting.queues.size > 0 or @waiting.queues.size == 0)
    }
  }

  claim if depth == 0 or depth > (old self).draft.seal_depth() {
    @draft.keeps_seals(old @draft.open)
  }

  claim depth == 0 or @draft.keeps_seals((old @draft.open)[..depth - 1])

  claim if ender == :end_tag
      and 0 < depth == old @draft.open.size
      and old @overdue.size == 0
      and (old self).has_nothing_to_end_in((old @draft.open)[depth - 1].node) {
    @draft.open == (old @draft.open)[..depth - 1]
      and @unended == old @unended
      and @waiting.queues.size == 0
      and identical(@log, old @log)
  }

  if depth == 0 {
    if ender == :end_tag { @report(:dropped_end_tag, id) }
    return
  }

  @close_down_to(depth, ending: @draft.first_sealed_past(depth - 1))
  closed = @close_innermost()
  if ender == :start_tag and closed.origin is not :implied { @report(:closed(closed.node), id) }
  @close_overdue()
}

fn Builder.finish(edit self) {
  claim identical(@draft.nodes, old @draft.nodes)
  claim if old @draft.open.size == 0 { @log.repairs.size == old @log.repairs.size }
  claim if (old self).must_report() and @log.repairs.size == 0 { old @draft.open.size == 0 }

  @offset = @source.size
  @waiting = Waiting.new(0)  // What still waits has nothing left to cover, so it needs no repair.
  while not @draft.open.is_empty() { @report_closed(@draft.close_innermost()) }
}

// Makes room for a child that needs no particular parent. A list that the author started is kept
// open, by giving the child an item of its own. One that was only implied just ends.
fn Builder.make_room(edit self, child: Child) {
  proved require permits(@schema.tags, none, child)
  claim if (old self).draft.has_room_for(child) { identical(self, old self) }
  claim if (old self).must_report() and @log.repairs.size == 0 { identical(self, old self) }
  claim @pieces() == (old self).pieces()
  claim @draft.has_room_for(child)
  claim @draft.keeps_seals(old @draft.open)

  while not @draft.accepts(child) {
    decreases @draft.open.size
    invariant @draft.keeps_seals(old @draft.open)
    invariant if (old self).must_report() and @log.repairs.size == 0 { identical(self, old self) }

    innermost = @draft.open[@draft.open.size - 1]
    if innermost.origin is not :implied
        and @schema.tags[innermost.id].holds is :only(_)
        and @schema.with_wrappers_for(innermost.id, child) is some(chain) {
      return @imply_inward(chain)
    }

    @close_early()
    @close_overdue()
  }
}

// The first of the chain is the innermost open element already.
fn Builder.imply_inward(edit self, chain: [TagId]) {
  proved require @draft.open.last() is some(innermost)
    and @schema.tags[innermost.id].holds is :only(_)
    and leads_in(chain, innermost.id, @schema.tags)
  claim chain.size == 1 or @log.repairs.size > 0
  claim @pieces() == (old self).pieces()
  claim @draft.keeps_seals(old @draft.open)
  claim @draft.open.last()?.id == chain.last()
  claim chain.size == 1 or @draft.open.last()?.origin == :implied

  for index in 1..chain.size {
    invariant @draft.open.last()?.id == chain[index - 1]
    invariant index == 1 or @draft.open.last()?.origin == :implied
    invariant @pieces() == (old self).pieces()  // This saves the prover a long search.

    @imply(chain[index])
  }
}

fn Builder.make_room_for_element(edit self, id: TagId) {
  require id < @schema.tags.size
  claim if (old self).draft.has_room_for(:element(id)) { identical(self, old self) }
  claim if (old self).must_report() and @log.repairs.size == 0 { identical(self, old self) }
  claim @pieces() == (old self).pieces()
  claim @draft.has_room_for(:element(id))
  claim @draft.keeps_seals(old @draft.open)
    or names_sealed_parent(@schema.with_usual_ancestors(id), @schema.tags)

  if @draft.accepts(:element(id)) { return }

  chain = @schema.with_usual_ancestors(id)
  outermost = @make_room_for_one_of(chain)
  for index in reverse 0..outermost {
    invariant @pieces() == (old self).pieces()  // This saves the prover a long search.

    @imply(chain[index + 1])
  }
}

// Makes room for an element or else for one of its usual ancestors, and returns that one's index.
fn Builder.make_room_for_one_of(edit self, chain: [TagId]) -> Size {
  proved require chain.size > 0 and leads_out(chain, chain[0], @schema.tags)
  claim if (old self).must_report() and @log.repairs.size == 0 { identical(self, old self) }
  claim @pieces() == (old self).pieces()
  claim result < chain.size and @draft.has_room_for(:element(chain[result]))
  claim @draft.keeps_seals(old @draft.open) or names_sealed_parent(chain, @schema.tags)

  while @find_parent(chain) is some((index, depth)) {
    decreases @draft.open.size
    invariant @draft.keeps_seals(old @draft.open) or names_sealed_parent(chain, @schema.tags)

    // A parent that's overdue ends along with its contents, and then the search starts again.
    @close_down_to(depth, ending: @draft.first_sealed_past(depth))
    @close_overdue()
    if @draft.open.size == depth { return index }
  }

  last = chain.size - 1
  @make_room(:element(chain[last]))
  last
}

// Returns the index of the first in the chain that has a parent to go to, and that parent's depth.
//
// An element that needs a parent goes back to one that's open, which is how a list item ends the
// one before it. But a cell in an inner table gets a new row there, and doesn't end that table.
fn Builder.find_parent(self, chain: [TagId]) -> (Size, Size)? {
  proved require chain.size > 0 and leads_out(chain, chain[0], @schema.tags)
  claim if result is some((index, depth)) {
    index < chain.size
      and depth <= @draft.open.size
      and has_room_in(@draft.open[..depth], :element(chain[index]), @schema.tags)
      and (depth >= @draft.seal_depth() or names_sealed_parent(chain, @schema.tags))
  }

  for index, id in chain[..chain.size - 1] {
    if @draft.accepts(:element(id)) { return (index, @draft.open.size) }

    depth = @draft.depth_of_any(@schema.parents_of(id))
    if depth > 0 and depth >= @draft.depth_of_any(chain[index + 2..]) { return (index, depth) }
  }

  none
}

fn Builder.imply(edit self, id: TagId) {
  proved require @draft.has_room_for(:element(id))
  claim @draft.open.last()?.id == id and @draft.open.last()?.origin == :implied
  claim @pieces() == (old self).pieces()

  @invent(id, :implied, attributes_in("", @schema, @syntax))
}

// Formatting that can't go between the innermost element and this child keeps waiting.
fn Builder.reopen_around(edit self, child: Child) {
  proved require @draft.has_room_for(child)
  proved require child is not :element(id) or @schema.tags[id].kind != :block
  claim if (old @waiting).queues.size == 0 { identical(self, old self) }
  claim @pieces() == (old self).pieces()
  claim @draft.has_room_for(child)
  claim @draft.keeps_seals(old @draft.open)

  while @first_to_reopen(child) is some(index) {
    decreases @waiting.count()
    invariant @draft.has_room_for(child)
    invariant @pieces() == (old self).pieces()

    due = @waiting.take_first(index)
    if @draft.can_afford(due.original) { @reopen(due) } else { @abandon(due) }
  }
}

// Returns the queue with the earliest formatting that fits. The search starts afresh each time,
// since what was just reopened may be the parent that earlier formatting was waiting for.
fn Builder.first_to_reopen(self, child: Child) -> Size? {
  require child is not :element(id) or id < @schema.tags.size
  claim if result is some(index) { @can_reopen_from(index, child) }

  var first: Size? = none, earliest = 0
  for index, queue in @waiting.queues {
    original = queue.order.peek() else continue
    if first is not none and earliest < original { continue }
    if @draft.accepts(:element(queue.id)) and @schema.allows(queue.id, child) {
      first = index
      earliest = original
    }
  }

  first
}

spec fn Builder.can_reopen_from(self, index: Size, child: Child) -> Bool {
  index < @waiting.queues.size
    and @waiting.queues[index].order.size > 0
    and @draft.has_room_for(:element(@waiting.queues[index].id))
    and permits(@schema.tags, @waiting.queues[index].id, child)
}

fn Builder.reopen(edit self, formatting: Formatting) {
  proved require @draft.has_room_for(:element(formatting.id))
  proved require is_original(@draft.nodes, formatting.original, @schema.tags[formatting.id])
  proved require @draft.can_afford(formatting.original)
  proved require are_seals_open(formatting.original, @draft.nodes, @draft.open)
  proved require is_listed(formatting, @sealed_in, @draft)
  proved require @is_current(formatting) and not @is_open_past(0, formatting)
  proved require not @waiting.has(formatting)
  claim @draft.open.last()?.id == formatting.id
  claim identical(@waiting, old @waiting)

  :element(original) = @draft.nodes[formatting.original].item else never
  @invent(formatting.id, :reopened(formatting.original), original.attributes())
}

fn Builder.abandon(edit self, formatting: Formatting) {
  require formatting.id < @schema.tags.size

  @report(:abandoned(formatting.original), formatting.id)
}

// Opens an element that the author didn't write, and reports it.
fn Builder.invent(edit self, id: TagId, origin: Origin, attributes: Attributes) {
  from attributes
  proved require @draft.has_room_for(:element(id)) and origin is not :written
  proved require if origin is :reopened(original) {
    is_original(@draft.nodes, original, @schema.tags[id])
      and @draft.nodes[original].item is :element(first)
      and identical(first.unread, attributes)
      and @draft.can_afford(original)
      and are_seals_open(original, @draft.nodes, @draft.open)
      and is_listed(Formatting { id, original }, @sealed_in, @draft)
      and @is_current(Formatting { id, original })
      and not @is_open_past(0, Formatting { id, original })
      and not @waiting.has(Formatting { id, original })
  }

  node = @draft.open_element(id, origin, attributes, Span { start: @offset, end: @offset })
  if origin is :reopened(original) {
    @latest_copies.grow_to(original + 1, 0)
    @latest_copies[original] = node
  }

  action: Action = if origin is :implied { :implied(node) } else { :reopened(node) }
  @log.add(action, @schema.tags[id].name, @offset)
}

fn Builder.close_down_to(edit self, depth: Size, ending: NodeId?) {
  proved require depth <= @draft.open.size
  claim @draft.open == (old @draft.open)[..depth]
  claim every other: Formatting {
    if @waiting.has(other) {
      (old self).waiting.has(other) or (old self).is_open_past(depth, other)
    }
  }

  claim if depth == old @draft.open.size { identical(self, old self) }
  claim if (old self).must_report() and @log.repairs.size == 0 { identical(self, old self) }

  while @draft.open.size > depth {
    decreases @draft.open.size

    @close_early(ending)
  }
}

// Closes the innermost element, though its end tag hasn't come. `ending` is the outermost sealed
// element that's about to end, if any is.
fn Builder.close_early(edit self, ending: NodeId? = none) {
  require not @draft.open.is_empty()
  claim @draft.open == (old @draft.open)[..old @draft.open.size - 1]
  claim identical(@draft.nodes, old @draft.nodes)
  claim if (old self).must_report() { @log.repairs.size > 0 }
  claim every other: Formatting {
    if @waiting.has(other) and not (old self).waiting.has(other) {
      (old @draft.open).last() is some(last)
        and formatting_of(last) == other
        and not @overdue.has(last.node)
    }
  }

  closed = @close_innermost()

  // This saves the prover a long search.
  prove if (old self).must_report() {
    closed.origin is :written and not @schema.tags[closed.id].is_end_optional
  }

  if closed.origin is :implied or @schema.tags[closed.id].kind != :formatting {
    return @report_closed(closed)
  }

  is_sealed_in = ending is some(sealed) and sealed < closed.original()
  if is_sealed_in or @overdue.has(closed.node) { return @report(:closed(closed.node), closed.id) }

  @report(:cut_short(closed.node), closed.id)
  @keep_waiting(Formatting { id: closed.id, original: closed.original() })
}

fn Builder.keep_waiting(edit self, formatting: Formatting) {
  proved require @may_wait(formatting)
  proved require @is_current(formatting) and not @is_open_past(0, formatting)
  claim every other: Formatting {
    if @waiting.has(other) { (old self).waiting.has(other) or other == formatting }
  }

  if @waiting.add(formatting) is some(earliest) {
    @abandon(Formatting { id: formatting.id, original: earliest })
  }
}

// It's written formatting that's in no sealed element that has ended, and won't be missed when one
// does.
spec fn Builder.may_wait(self, formatting: Formatting) -> Bool {
  formatting.id < @schema.tags.size
    and is_original(@draft.nodes, formatting.original, @schema.tags[formatting.id])
    and are_seals_open(formatting.original, @draft.nodes, @draft.open)
    and is_listed(formatting, @sealed_in, @draft)
}

fn Builder.close_innermost(edit self) -> Open {
  require not @draft.open.is_empty()
  claim old @draft.open == @draft.open + [result] and (old @draft.open).last() == result
  claim identical(@draft.nodes, old @draft.nodes)
  claim if result.origin is not :implied and @schema.tags[result.id].kind == :formatting {
    @may_wait(Formatting { id: result.id, original: result.original() })
      and (@overdue.has(result.node) or @is_current(formatting_of(result)))
  }

  claim not @is_open_past(0, formatting_of(result))
  claim every other: Formatting {
    if @waiting.has(other) { (old self).waiting.has(other) }
  }

  claim if (old self).has_nothing_to_end_in(result.node) {
    @unended == old @unended and @waiting.queues.size == 0 and identical(@log, old @log)
  }

  innermost = @draft.open[@draft.open.size - 1]
  if @draft.is_sealed(innermost) { @end_formatting_in(innermost.node) }
  @draft.close_innermost()
}

// Sees that no formatting from this sealed element is reopened later, or claims an end tag.
fn Builder.end_formatting_in(edit self, sealed: NodeId) {
  proved require @draft.open.last() is some(last) and last.node == sealed and @draft.is_sealed(last)
  claim identical(@draft, old @draft)
  claim every other: Formatting {
    if @waiting.has(other) { (old self).waiting.has(other) and other.original <= sealed }
  }

  claim if (old self).has_nothing_to_end_in(sealed) {
    @unended == old @unended and @waiting.queues.size == 0 and identical(@log, old @log)
  }

  first = @sealed_in.partition_point(formatting => formatting.original <= sealed)
  prove every other: Formatting {
    if @waiting.has(other) and other.original > sealed { @sealed_in.has(other) }
  }

  prove every index in 0..first { @sealed_in[index].original <= sealed }
  for index in first..@sealed_in.size {
    invariant every other: Formatting {
      if @waiting.has(other) {
        (old @waiting).has(other) and not @sealed_in[first..index].has(other)
      }
    }

    invariant if (old self).has_nothing_to_end_in(sealed) { identical(self, old self) }

    @abandon_sealed_in(@sealed_in[index])
  }

  prove every other: Formatting {
    if @waiting.has(other) { other.original <= sealed }
  }

  // Whatever is unended in there has a turn of its own, so taking one off each time is enough.
  for formatting in @sealed_in.split_off(first) {
    invariant every id, originals in old @unended {
      if (originals.last() else 0) <= sealed { @unended[id] == originals }
    }

    edit unended = @unended[formatting.id]
    if unended.last() is some(latest) and latest > sealed { _ = unended.pop() }
  }
}

// Abandons this formatting if it's waiting, since its sealed element is ending.
fn Builder.abandon_sealed_in(edit self, formatting: Formatting) {
  proved require formatting.id < @schema.tags.size
  claim if old @waiting.queues.size == 0 { identical(self, old self) }
  claim every other: Formatting {
    if @waiting.has(other) { (old self).waiting.has(other) and other != formatting }
  }

  if @waiting.remove(formatting) {
    name = @schema.tags[formatting.id].name
    @log.add(:abandoned(formatting.original), name, @offset, is_sealed_in: true)
  }
}

spec fn Builder.has_nothing_to_end_in(self, sealed: NodeId) -> Bool {
  @waiting.queues.size == 0 and every originals in @unended { (originals.last() else 0) <= sealed }
}

// Closes the overdue formatting that has nothing left open inside it.
fn Builder.close_overdue(edit self) {
  claim @draft.open.size <= old @draft.open.size
  claim @draft.open == (old @draft.open)[..@draft.open.size]
  claim @draft.keeps_seals(old @draft.open)
  claim every other: Formatting {
    if @waiting.has(other) { (old self).waiting.has(other) }
  }

  claim if old @overdue.size == 0 { identical(self, old self) }
  claim if (old self).must_report() and @log.repairs.size == 0 { identical(self, old self) }

  while @draft.open.last() is some(innermost) and @overdue.has(innermost.node) {
    decreases @draft.open.size

    @close_early()
  }
}

// No end tag was due for an element that nobody wrote, or whose end tag is optional.
fn Builder.report_closed(edit self, closed: Open) {
  require closed.id < @schema.tags.size

  if closed.origin is :implied or @schema.tags[closed.id].is_end_optional { return }
  @report(:closed(closed.node), closed.id)
}

fn Builder.report(edit self, action: Action, id: TagId) {
  require id < @schema.tags.size
  proved require action is not (:implied(_) | :reopened(_))
  claim @log.repairs.size > 0

  @log.add(action, @schema.tags[id].name, @offset)
}
