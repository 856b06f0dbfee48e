// Parses sloppy angle- or square-bracket tags into a tree that obeys the caller's table of tags.

pub module

import ./src/attributes
import ./src/schema
import ./src/syntax
import ./src/tags
import ./src/tokens

pub type Tag = tags.Tag
pub type Kind = tags.Kind
pub type Content = tags.Content
pub type Schema = schema.Schema
pub type SchemaError = schema.SchemaError
pub type Nesting = schema.Nesting
pub type Syntax = syntax.Syntax
pub type Span = tokens.Span
pub type Attribute = attributes.Attribute
pub type Attributes = attributes.Attributes
