// Parses sloppy angle- or square-bracket tags into a tree that obeys the caller's table of tags.

pub module

import ./src/attributes
import ./src/repairs
import ./src/schema
import ./src/syntax
import ./src/tags
import ./src/tokens
import ./src/tree

pub type Tag = tags.Tag
pub type Kind = tags.Kind
pub type Content = tags.Content
pub type Schema = schema.Schema
pub type SchemaError = schema.SchemaError
pub type Nesting = schema.Nesting
pub type Syntax = syntax.Syntax
pub type Span = tokens.Span
pub type Attribute = attributes.Attribute
pub type Attributes = attributes.Attributes
pub type NodeId = tree.NodeId
pub type Node = tree.Node
pub type Item = tree.Item
pub type Element = tree.Element
pub type Origin = tree.Origin
pub type Tree = tree.Tree
pub type Step = tree.Step
pub type Walk = tree.Walk
pub type Repair = repairs.Repair
pub type Action = repairs.Action
pub type Position = repairs.Position
