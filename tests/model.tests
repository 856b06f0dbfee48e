// Compares the parser with a slow, plain reading of README.md and NOTES.md, down to each repair
// and its place. It shares no code with the parser, and has no indexes, so every question is a
// search.
import tagmend { Action, NodeId, Origin, Schema, Tag }
import ./helpers { can_hold_text, can_nest, first_parents, outline }
import ./samples { Piece, Post, Start, check_posts }
import ./tables {
  formatting_with_parent_tags, help_page_tags, implied_font_tags, implied_link_tags, link_tags,
  sealed_tags, tbody_tags,
}

type Newcomer = text(Text) | element(Tag)

// The original is the element's own node, unless it was reopened.
data Entry { tag: Tag, origin: Origin, node: NodeId, original: NodeId, attributes: Text }

// Why formatting was abandoned, if it wasn't for a limit.
data Cause { is_sealed_in: Bool = false, is_superseded: Bool = false }

type Model {
  tags: List<Tag>,
  max_reopened: Size,
  allowance_left: Int,
  start_tag_sizes: Map<NodeId, Size> = Map(),
  ancestors: Map<NodeId, List<NodeId>> = Map(),
  offset: Size = 0,
  node_count: Size = 0,
  open: List<Entry> = [],
  waiting: List<Entry> = [],
  unended: List<Entry> = [],
  overdue: List<Entry> = [],
  outline: Text = "",
  repairs: List<(Action, Text, Size, Cause)> = [],
}

fn holds(parent: Tag?, newcomer: Newcomer) -> Bool {
  match newcomer {
    :text(text) => can_hold_text(parent, text)
    :element(tag) => can_nest(parent, tag)
  }
}

// A reopened copy that holds anything acts as if it held inline content, unless it's asked for.
fn Model.accepts(self, newcomer: Newcomer) -> Bool {
  entry = @open.last() else return holds(none, newcomer)
  is_asked_for = newcomer is :element(tag) and tag.parents.has(entry.tag.name)
  if entry.origin is :reopened(_) and entry.tag.holds == :anything and not is_asked_for {
    return holds(Tag { ..entry.tag, holds: :inline }, newcomer)
  }

  holds(entry.tag, newcomer)
}

fn Model.named(self, name: Str) -> Tag {
  @tags.first_where(tag => tag.name == name) else panic("the table has every name that it uses")
}

fn Entry.is_sealed(self) -> Bool { @tag.is_sealed and @origin == :written }

fn Model.can_reach(self, index: Size) -> Bool {
  @open[index].tag.is_sealed or not @open[index + 1..].any(entry => entry.is_sealed())
}

fn Model.depth_of(self, names: [Text]) -> Size {
  for index, entry in reverse @open {
    if names.has(entry.tag.name) and @can_reach(index) { return index + 1 }
  }

  0
}

fn Model.report(edit self, action: Action, tag: Tag, cause: Cause = Cause {}) {
  @repairs.push((action, tag.name, @offset, cause))
}

fn Model.enter(edit self, tag: Tag, origin: Origin, attributes: Str) -> Entry {
  node = @node_count
  original = if origin is :reopened(first) { first } else { node }
  entry = Entry { tag, origin, node, original, attributes }
  @node_count += 1
  @ancestors[node] = @open.map(outer => outer.node)
  @open.push(entry)
  mark = match origin {
    :written => ""
    :implied => "+"
    :reopened(_) => "~"
  }

  @outline.add("<{mark}{tag.name}{attributes} ")
  if origin is :implied { @report(:implied(node), tag) }
  if origin is :reopened(_) { @report(:reopened(node), tag) }
  entry
}

fn Model.started_in_seal(self, formatting: Entry, outer: Entry) -> Bool {
  ancestors = @ancestors.get(formatting.original) else panic("every element was entered")
  outer.is_sealed() and ancestors.has(outer.node)
}

fn Model.leave(edit self, is_input_over: Bool = false) -> Entry {
  @outline.add(">")
  entry = @open.pop() else panic("an element is open")
  if is_input_over { return entry }

  for inner in @waiting.filter(other => @started_in_seal(other, entry)) {
    @report(:abandoned(inner.original), inner.tag, Cause { is_sealed_in: true })
  }

  @waiting = @waiting.filter(other => not @started_in_seal(other, entry))
  @unended = @unended.filter(other => not @started_in_seal(other, entry))
  entry
}

// `ending` is all that the current tag ends.
fn Model.close_without_end_tag(edit self, ending: [Entry] = [], is_input_over: Bool = false) {
  entry = @leave(is_input_over)
  if entry.origin is :implied { return }
  if entry.tag.kind != :formatting or is_input_over {
    if not entry.tag.is_end_optional { @report(:closed(entry.node), entry.tag) }
    return
  }

  if @overdue.has(entry) or ending.any(outer => @started_in_seal(entry, outer)) {
    return @report(:closed(entry.node), entry.tag)
  }

  @report(:cut_short(entry.node), entry.tag)
  @waiting.push(entry)
  @waiting.sort_by(other => other.original)
  alike = @waiting.filter(other => other.tag == entry.tag)
  if alike.size > @max_reopened {
    @waiting.retain(other => other != alike[0])
    @report(:abandoned(alike[0].original), entry.tag)
  }
}

fn Model.close_overdue(edit self) {
  while @open.last() is some(entry) and @overdue.has(entry) { @close_without_end_tag() }
}

// Returns the first child, its first child and so on, as far as one that may hold the newcomer.
fn Model.wrappers(self, holder: Tag, newcomer: Newcomer) -> List<Tag>? {
  :only(names) = holder.holds else return none
  wrapper = @named(try names.first())
  if holds(wrapper, newcomer) { [wrapper] } else { [wrapper] + try @wrappers(wrapper, newcomer) }
}

// Returns false if it went back to a parent that then had to be closed.
fn Model.try_to_make_room(edit self, newcomer: Newcomer) -> Bool {
  if @accepts(newcomer) { return true }
  if newcomer is :element(tag) and not tag.parents.is_empty() {
    depth = @depth_of(tag.parents)
    if depth == 0 or @depth_of(first_parents(tag, @tags)[1..]) > depth {
      parent = @named(tag.parents[0])
      if not @try_to_make_room(:element(parent)) { return false }
      _ = @enter(parent, :implied, "")
      return true
    }

    ending = copy @open[depth..]
    while @open.size > depth { @close_without_end_tag(ending) }
    @close_overdue()
    return @open.size == depth
  }

  innermost = @open[@open.size - 1]
  if innermost.origin is not :implied and @wrappers(innermost.tag, newcomer) is some(wrappers) {
    for wrapper in wrappers { _ = @enter(wrapper, :implied, "") }
    return true
  }

  @close_without_end_tag()
  @close_overdue()
  @try_to_make_room(newcomer)
}

fn Model.make_room(edit self, newcomer: Newcomer) {
  if not @try_to_make_room(newcomer) { @make_room(newcomer) }
}

fn Model.reopen(edit self, newcomer: Newcomer) {
  fitting = @waiting.filter(entry => @accepts(:element(entry.tag)) and holds(entry.tag, newcomer))
  first = fitting.first() else return
  @waiting.retain(entry => entry != first)
  cost = @start_tag_sizes.get(first.original) else panic("only written formatting waits")
  if cost > @allowance_left {
    @report(:abandoned(first.original), first.tag)
  } else {
    @allowance_left -= cost
    _ = @enter(first.tag, :reopened(first.original), first.attributes)
  }

  @reopen(newcomer)
}

// Ends what an end tag here would belong to.
fn Model.end_earlier_link(edit self, tag: Tag) {
  var index = @open.find_last_where(entry => entry.tag == tag and not @overdue.has(entry))
  if @unended.last_where(entry => entry.tag == tag)?.original is some(original) {
    @unended.retain(entry => entry.original != original)
    if @waiting.any(entry => entry.original == original) {
      @waiting.retain(entry => entry.original != original)
      return @report(:abandoned(original), tag, Cause { is_superseded: true })
    }

    index = @open.find_where(entry => entry.original == original)
  }

  outside = index else return
  link = @open[outside]
  if not @can_reach(outside) {
    if tag.kind == :formatting and link.origin != :implied { @overdue.push(link) }
    return
  }

  while @open.size > outside + 1 { @close_without_end_tag() }
  _ = @leave()
  if link.origin != :implied { @report(:closed(link.node), tag) }
  @close_overdue()
}

fn Model.start(edit self, start: Start, size: Size) {
  tag = @tags[start.id]
  if tag.is_exclusive { @end_earlier_link(tag) }
  @make_room(:element(tag))
  if tag.kind != :block { @reopen(:element(tag)) }
  entry = @enter(tag, :written, start.attributes)
  @start_tag_sizes[entry.node] = size
  if start.is_self_closing or tag.holds == :nothing {
    _ = @leave()
  } else if tag.kind == :formatting {
    @unended.push(entry)
  }
}

fn Model.end(edit self, tag: Tag) {
  var index = @open.find_last_where(entry => entry.tag == tag and not @overdue.has(entry))
  if @unended.find_last_where(entry => entry.tag == tag) is some(latest) {
    original = @unended.remove(latest).original
    if @waiting.any(entry => entry.original == original) {
      return @waiting.retain(entry => entry.original != original)
    }

    index = @open.find_where(entry => entry.original == original)
  }

  outside = index else return @report(:dropped_end_tag, tag)
  if not @can_reach(outside) {
    entry = @open[outside]
    if tag.kind == :formatting and entry.origin != :implied { @overdue.push(entry) }
    return @report(:dropped_end_tag, tag)
  }

  ending = copy @open[outside..]
  holders = first_parents(tag, @tags)
  if tag.is_sealed and ending.any(entry => entry.is_sealed() and holders.has(entry.tag.name)) {
    return @report(:dropped_end_tag, tag)
  }

  while @open.size > outside + 1 { @close_without_end_tag(ending) }
  _ = @leave()
  @close_overdue()
}

fn Model.add(edit self, piece: Piece) {
  @offset = piece.offset
  match piece.role {
    :start(start) => @start(start, piece.text.size)
    :end(id) => @end(@tags[id])
    :text | :comment => {
      if piece.role == :text {
        @make_room(:text(piece.text))
        @reopen(:text(piece.text))
      }

      @node_count += 1
      @outline.add(piece.text)
    }
  }
}

fn check_against_model(post: Post, schema: Schema) {
  allowance_left = post.allowance else (65_536 + 8 * post.source.size)
  var model = Model { tags: schema.tags, max_reopened: post.max_reopened, allowance_left }
  for piece in post.pieces { model.add(piece) }
  model.offset = post.source.size
  while not model.open.is_empty() { model.close_without_end_tag(is_input_over: true) }

  parsed = tagmend.parse(post.source, schema, post.syntax, post.max_reopened, post.allowance)
  expect outline(parsed) == model.outline
  repairs = parsed.repairs.map(repair => {
    cause = Cause { is_sealed_in: repair.is_sealed_in, is_superseded: repair.is_superseded }
    (repair.action, "{repair.tag}", repair.at.offset, cause)
  })

  expect repairs == model.repairs
}

test "the parser agrees with the model on any table" (seed: u32) {
  check_posts(seed, :any_table, check_against_model)
}

test "the parser agrees with the model on tables with long chains of parents" (seed: u32) {
  tags = each(help_page_tags(), formatting_with_parent_tags() + tbody_tags())
  check_posts(seed, :just(tags), check_against_model, count: 5)
}

test "the parser agrees with the model on sealed quotes and tables" (seed: u32) {
  check_posts(seed, :just(each(sealed_tags(), implied_font_tags())), check_against_model)
}

test "the parser agrees with the model on any table with sealed tags" (seed: u32) {
  check_posts(seed, :any_with_seals, check_against_model)
}

test "the parser agrees with the model on exclusive links" (seed: u32) {
  check_posts(seed, :just(each(link_tags(), implied_link_tags())), check_against_model)
}

test "the parser agrees with the model on any table with exclusive tags" (seed: u32) {
  check_posts(seed, :any_with_links, check_against_model)
}
