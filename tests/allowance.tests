import tagmend { Schema }
import ./helpers { forum_tags }

test "a long start tag is only repeated until the usual allowance runs out" {
  color = "[color={"a ".repeat(50_000)}]"
  source = color + "[*]a".repeat(25_000)
  expect source.size == 200_008

  schema = Schema.new(forum_tags())
  parsed = tagmend.parse(source, schema, :square)
  texts = parsed.tree.nodes.filter(node => node.item is :text(_)).map(node => node.span.start)
  reopened = parsed.repairs.filter(repair => repair.action is :reopened(_))
  abandoned = parsed.repairs.filter(repair => repair.action is :abandoned(_))
  expect reopened.size == 16
  expect reopened.map(repair => repair.at.offset) == texts[..16]
  expect abandoned.map(repair => repair.at.offset) == [texts[16]]
  expect texts.size == 25_000 and parsed.tree.plain_text() == "a".repeat(25_000)
}
