// The caller's table of tags, checked so that every tag can be given a place in a tree.
import ./promises { are_first_parents, permits_tag, permits_text }
import ./syntax { name_enders }
import ./tags { Tag }

// A tag's position in its table.
pub type TagId = Size

pub type Schema {
  pub readonly tags: List<Tag>,
  links: List<Links>,     // There's one for each tag.
  chains: List<Chains>,   // There's one for each tag.
  ids: Map<Text, TagId>,  // The keys are in lower case.
}
  claim @links.size == @tags.size and @chains.size == @tags.size
  claim every key, id in @ids { id < @tags.size and key == @tags[id].name.lower_ascii() }
  claim every id, links in @links { are_sound(links, @tags[id], @tags) }
  claim every id, chains in @chains {
    if @tags[id].is_sealed { can_seal(@tags[id], chains.inward, @tags) }
  }
  claim every j in 0..@tags.size {
    every i in 0..j { @tags[i].name != @tags[j].name }
  }
  claim every tag in @tags { not (tag.is_exclusive and tag.kind == :block) }
  claim every id, chains in @chains {
    leads_out(chains.outward, id, @tags) and leads_in(chains.inward, id, @tags)
  }
  claim every chains in @chains { are_first_parents(chains.outward, @tags) }

// The tags that one tag names as its parents and as its only children.
type Links { parents: List<TagId>, children: List<TagId> }

// What may be implied around a tag and inside it. Both start with the tag itself.
type Chains {
  outward: List<TagId>,  // Then come its first parent, that one's first parent, and so on.
  inward: List<TagId>,   // Then come its first child, that one's first child, and so on.
}

// The chain starts at this tag, each may be inside the next, and the last needs no parent.
internal spec fn leads_out(chain: [TagId], id: Int, tags: [Tag]) -> Bool {
  chain.first() == id
    and (every i in 1..chain.size { permits(tags, chain[i], :element(chain[i - 1])) })
    and permits(tags, none, :element(chain[chain.size - 1]))
}

// The chain starts at this tag, and each may hold the next.
internal spec fn leads_in(chain: [TagId], id: Int, tags: [Tag]) -> Bool {
  chain.first() == id
    and every i in 1..chain.size { permits(tags, chain[i - 1], :element(chain[i])) }
}

spec fn are_sound(links: Links, tag: Tag, tags: [Tag]) -> Bool {
  links.parents.size == tag.parents.size
    and (every parent in links.parents { parent < tags.size and permits_tag(tags[parent], tag) })
    and (every index, parent in links.parents { tags[parent].name == tag.parents[index] })
    and (links.children.size == 0 or tag.holds is :only(_))
    and (every child in links.children { child < tags.size and permits_tag(tag, tags[child]) })
}

spec fn can_seal(tag: Tag, inward: [TagId], tags: [Tag]) -> Bool {
  tag.kind == :block
    and tag.holds is :anything | :only(_)
    and any id in inward { id < tags.size and tags[id].holds is :anything }
}

// Something that needs a place in a tree.
internal type Child = text | blank_text | element(TagId)

pub type SchemaError =
  | bad_name(Text)
  | duplicate(Text)
  | unknown(Text)
  | contradiction(Nesting)
  | circular(Text)
  | sealed_non_block(Text)
  | sealed_without_room(Text)
  | sealed_in_unsealed(Text)
  | sealed_without_end(Text)
  | exclusive_block(Text)

pub data Nesting { parent: Text, child: Text }

SchemaError is Shown {
  fn text(self) -> Text {
    match self {
      :bad_name(name) => "\"{name}\" can't be written as a tag's name"
      :duplicate(name) => "the table describes {name} twice"
      :unknown(name) => "the table mentions {name}, but has no tag that's spelled that way"
      :contradiction(pair) => "the table both puts {pair.child} in {pair.parent} and forbids it"
      :circular(name) => "the elements that are implied for {name} would never end"
      :sealed_non_block(name) => "{name} is sealed, but isn't a block"
      :sealed_without_room(name) => "{name} is sealed, so it or a first child must hold :anything"
      :sealed_in_unsealed(name) => "{name} is sealed, but names a parent that isn't"
      :sealed_without_end(name) => "{name} is sealed, so it must have a parent or need its end tag"
      :exclusive_block(name) => "{name} is exclusive, but is a block"
    }
  }
}

pub fn Schema.new(take tags: List<Tag>) -> Schema fails SchemaError {
  claim if succeeds { result.tags == old tags }

  var ids = Map<Text, TagId>()
  for id, tag in tags {
    invariant every earlier in 0..id { ids.get(tags[earlier].name.lower_ascii()) == earlier }

    if tag.name.is_empty() or tag.name.find_in(name_enders) is not none { fail :bad_name(tag.name) }
    if ids.put(tag.name.lower_ascii(), id) is not none { fail :duplicate(tag.name) }
  }

  var links = List<Links>()
  for tag in tags { links.push(links_of(tag, tags, ids)) }

  first_parents = links.map(row => row.parents.first())
  first_children = links.map(row => row.children.first())
  var chains = List<Chains>()
  for id, tag in tags {
    outward = chain_from(id, first_parents) else fail :circular(tag.name)
    inward = chain_from(id, first_children) else fail :circular(tag.name)
    if tag.is_sealed { check_seal(tag, links[id].parents, inward, tags) }
    if tag.is_exclusive and tag.kind == :block { fail :exclusive_block(tag.name) }
    chains.push(Chains { outward, inward })
  }

  Schema { tags, links, chains, ids }
}

// Finds a tag by its name, ignoring the case of ASCII letters.
internal fn Schema.find(self, name: Str) -> TagId? {
  claim if result is some(id) {
    id < @tags.size and @tags[id].name.bytes.lower_ascii() == name.bytes.lower_ascii()
  }

  @ids.get(name) else @ids.get(name.lower_ascii())
}

// A parent of none is the top level, which holds whatever doesn't need a particular parent.
internal fn Schema.allows(self, parent: TagId?, child: Child) -> Bool {
  require parent is not some(id) or id < @tags.size
  require child is not :element(id) or id < @tags.size
  claim result == permits(@tags, parent, child)

  holder = parent else return child is not :element(id) or @tags[id].parents.is_empty()
  match child {
    :text => @tags[holder].may_contain_text(is_blank: false)
    :blank_text => @tags[holder].may_contain_text(is_blank: true)
    :element(id) => @tags[holder].may_contain(@tags[id])
  }
}

// This is the table's rule, for tags that are given by their ids.
internal spec fn permits(tags: [Tag], parent: TagId?, child: Child) -> Bool {
  holder =
    parent else return child is not :element(id) or (id < tags.size and tags[id].parents.size == 0)

  holder < tags.size and match child {
    :element(id) => id < tags.size and permits_tag(tags[holder], tags[id])
    else => permits_text(tags[holder], child is :blank_text)
  }
}

internal fn Schema.parents_of(self, id: TagId) -> [TagId] {
  require id < @tags.size
  claim every parent in result {
    permits(@tags, parent, :element(id)) and @tags[id].parents.has(@tags[parent].name)
  }

  @links[id].parents
}

// Returns the tag's first parent, that one's first parent, and so on. For a cell, those are a row
// and a table.
internal fn Schema.first_parents(self, id: TagId) -> [TagId] {
  require id < @tags.size
  claim every parent in result { parent < @tags.size }

  @chains[id].outward[1..]  // The chain starts with the tag itself.
}

// Returns the tag itself, and then its first parents.
internal fn Schema.with_first_parents(self, id: TagId) -> [TagId] {
  require id < @tags.size
  claim leads_out(result, id, @tags)
  claim are_first_parents(result, @tags)

  @chains[id].outward
}

// Returns the holder, its first child, that one's first child, and so on, as far as the first that
// allows this child. Only a holder that's limited to certain children has a first one.
internal fn Schema.with_wrappers_for(self, holder: TagId, child: Child) -> [TagId]? {
  require holder < @tags.size
  require child is not :element(id) or id < @tags.size
  claim if result is some(chain) {
    leads_in(chain, holder, @tags) and permits(@tags, chain[chain.size - 1], child)
  }

  claim if @tags[holder].is_sealed and permits(@tags, none, child) { result is not none }

  chain = @chains[holder].inward[..]
  chain[..1 + try chain.find_where(id => @allows(id, child))]
}

fn links_of(tag: Tag, tags: [Tag], ids: Map<Text, TagId>) -> Links fails SchemaError {
  proved require every _, id in ids { id < tags.size }
  claim if succeeds { are_sound(result, tag, tags) }

  var links = Links { parents: [], children: [] }
  for name in tag.parents {
    parent = resolve(name, tags, ids)
    check_nesting(tags[parent], tag)
    links.parents.push(parent)
  }

  if tag.holds is :only(names) {
    for name in names {
      child = resolve(name, tags, ids)
      check_nesting(tag, tags[child])
      links.children.push(child)
    }
  }

  links
}

fn resolve(name: Str, tags: [Tag], ids: Map<Text, TagId>) -> TagId fails SchemaError {
  proved require every _, id in ids { id < tags.size }

  id = ids.get(name.lower_ascii()) else fail :unknown(name)
  if tags[id].name != name { fail :unknown(name) }
  id
}

fn check_nesting(parent: Tag, child: Tag) fails SchemaError {
  if not parent.may_contain(child) {
    fail :contradiction(Nesting { parent: parent.name, child: child.name })
  }
}

// A sealed element is never closed just to make room, so it has to have a place for any newcomer.
fn check_seal(tag: Tag, parents: [TagId], inward: [TagId], tags: [Tag]) fails SchemaError {
  proved require every id in parents { id < tags.size }
  proved require every id in inward { id < tags.size }

  if tag.kind != :block { fail :sealed_non_block(tag.name) }
  if not inward.any(id => tags[id].holds is :anything) { fail :sealed_without_room(tag.name) }
  if not parents.all(id => tags[id].is_sealed) { fail :sealed_in_unsealed(tag.name) }
  if tag.is_end_optional and parents.is_empty() { fail :sealed_without_end(tag.name) }
}

// Returns none for a chain that's longer than the table, since that has met some tag twice.
fn chain_from(start: TagId, next: [TagId?]) -> List<TagId>? {
  require start < next.size
  proved require every link in next { link is not some(id) or id < next.size }
  claim if result is some(chain) {
    chain.first() == start
      and (every i in 1..chain.size { next.get(chain[i - 1]) == some(some(chain[i])) })
      and next.get(chain[chain.size - 1]) == some(none)
  }

  var chain: List<TagId> = [start]
  while next[chain[chain.size - 1]] is some(id) {
    if chain.size >= next.size { return none }
    chain.push(id)
  }

  chain
}
