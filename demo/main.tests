test "a report shows the marked tree, and then the repairs" {
  expect report("[b]a[color=red]b[/b]c[/color]\n[*]d", Schema.new(forum_tags())) == [
    "b",
    `  "a"`,
    "  color=red",
    `    "b"`,
    "color=red (reopened)",
    `  "c"`,
    `"\n"`,
    "list (implied)",
    "  *",
    `    "d"`,
    "1:17: cut color short",
    "1:21: reopened color",
    "2:1: inserted a missing list",
  ]
}
