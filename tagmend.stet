// Parses sloppy angle- or square-bracket tags into a tree that obeys the caller's table of tags.

pub module

import ./src/schema
import ./src/tags

pub type Tag = tags.Tag
pub type Kind = tags.Kind
pub type Content = tags.Content
pub type Schema = schema.Schema
pub type SchemaError = schema.SchemaError
pub type Nesting = schema.Nesting
