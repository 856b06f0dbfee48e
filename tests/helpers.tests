// Ways to write out what the parser returned, and a plain reading of what a table allows.
import tagmend { Element, Parsed, Schema, Syntax, Tag }
import ./tables { help_page_tags }

// The top level is a parent of none, and holds anything.
pub fn can_nest(parent: Tag?, child: Tag) -> Bool {
  holder = parent else return child.parents.is_empty()
  is_held = holder.holds == :anything
    or (holder.holds == :inline and child.kind is :inline | :formatting)
    or (holder.holds is :only(names) and names.has(child.name))
  is_held and (child.parents.is_empty() or child.parents.has(holder.name))
}

// Returns the first parent's name, that of its first parent, and so on.
pub fn first_parents(tag: Tag, tags: [Tag]) -> List<Text> {
  parent = tags.first_where(other => tag.parents.first() == other.name) else return []
  [parent.name] + first_parents(parent, tags)
}

pub fn can_hold_text(parent: Tag?, text: Str) -> Bool {
  holder = parent else return true
  holder.holds != :nothing and (holder.holds is not :only(_) or text.is_blank())
}

fn label(element: Element) -> Text {
  element.tag.name + element.attributes().map(found => "({found.name}={found.value})").join("")
}

// Writes an element as <name(attribute=value) contents>, with + before an implied one and ~ before
// a reopened one.
pub fn outline(parsed: Parsed) -> Text {
  steps = parsed.tree.walk().map(step => match step {
    :text(text) | :comment(text) => "{text}"
    :leave(_) => ">"
    :enter(element) => match element.origin {
      :written => "<{label(element)} "
      :implied => "<+{label(element)} "
      :reopened(_) => "<~{label(element)} "
    }
  })

  steps.join("")
}

pub fn mended(source: Str, take tags: List<Tag> = help_page_tags()) -> Text {
  schema = Schema.new(tags)
  outline(tagmend.parse(source, schema, :angle))
}

pub fn repairs(source: Str, take tags: List<Tag> = help_page_tags()) -> List<Text> {
  schema = Schema.new(tags)
  tagmend.parse(source, schema, :angle).repairs.map(repair => "{repair}")
}

// Writes each repair with its tag and its offset.
pub fn repair_places(parsed: Parsed) -> List<Text> {
  parsed.repairs.map(repair => {
    action = match repair.action {
      :implied(_) => "implied"
      :closed(_) => "closed"
      :cut_short(_) => "cut short"
      :reopened(_) => "reopened"
      :abandoned(_) => "abandoned"
      :dropped_end_tag => "dropped"
    }

    "{repair.tag} {action} at {repair.at.offset}"
  })
}

// Returns the outline, and then each repair. The post's first bracket gives its syntax.
pub fn outcome(source: Str, take tags: List<Tag>, max_reopened: Size = 3) -> List<Text> {
  first_bracket = source.bytes.first_where(byte => byte is '<' | '[')
  syntax: Syntax = if first_bracket == '<' { :angle } else { :square }
  schema = Schema.new(tags)
  parsed = tagmend.parse(source, schema, syntax, max_reopened)
  [outline(parsed)] + repair_places(parsed)
}
