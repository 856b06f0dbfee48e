#!/bin/sh
# Adds the package to a new program, which then has to prove that parsing a post never panics.
# stet add leaves out proofs/found/, so this fails if a proof here needs more than a plain search.
set -eu

package=$PWD
scratch=$(mktemp -d)
trap 'rm -rf "$scratch"' EXIT

stet new "$scratch/caller" tool empty > /dev/null
cd "$scratch/caller"
stet add "$package" forum/tagmend > /dev/null

cat > src/main.stet <<'END'
import forum/tagmend { Schema, Tag }

fn count_repairs(post: Str, schema: Schema) -> Size {
  claim never panics

  tagmend.parse(post, schema, :square).repairs.size
}

fn main() {
  schema = Schema.new([Tag { name: "b", kind: :formatting }])
  Console.print("{count_repairs("[b]a", schema)}")
}
END

stet prove --fresh --time-limit none

# Each program gets a search of its own, so this one has to pass too. It takes any arguments, and
# reads the result.
rm -rf proofs
cat > src/main.stet <<'END'
import forum/tagmend { Schema, Syntax, Tag }

fn count_nodes(post: Str, schema: Schema, syntax: Syntax, limit: Size, allowance: Size?) -> Size {
  claim never panics
  claim terminates

  tagmend.parse(post, schema, syntax, limit, allowance).tree.top_level().size
}

fn has_link(page: Str) -> Bool {
  claim never panics

  schema = Schema.new([Tag { name: "a", kind: :inline }]) catch _ { return false }
  tagmend.parse(page, schema, :angle).tree.nodes
    .any(node => node.item is :element(element) and element.attribute("href") is not none)
}

fn main() {
  schema = Schema.new([Tag { name: "b", kind: :formatting }])
  Console.print("{count_nodes("[b]a", schema, :square, 3, none)} {has_link("<a href=x>")}")
}
END

stet prove --fresh --time-limit none
