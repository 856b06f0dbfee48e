// Splits the input into tags and text. Whatever isn't a whole tag from the table is text.
import ./schema { Schema, TagId, name_enders }
import ./syntax { Syntax, spaces }

// A range of bytes in the input.
pub data Span { start: Size, end: Size }

internal data Token { kind: TokenKind, span: Span }
internal type TokenKind = text | start_tag(StartTag) | end_tag(TagId)
internal data StartTag { id: TagId, is_self_closing: Bool }

type Lexer { source: Str, schema: read Schema, syntax: Syntax }

internal fn tokenize(source: Str, schema: Schema, syntax: Syntax) -> List<Token> {
  lexer = Lexer { source, schema, syntax }
  var tokens = List<Token>(), text_start = 0, at = 0
  while at < source.size {
    at = lexer.next_opener(at)
    if at == source.size { break }
    token = lexer.tag_at(at) else {
      at += 1
      continue
    }

    add_text(edit tokens, text_start, at)
    tokens.push(token)
    text_start = token.span.end
    at = lexer.skip_raw_text(token)
  }

  add_text(edit tokens, text_start, source.size)
  tokens
}

fn add_text(edit tokens: List<Token>, start: Size, end: Size) {
  if start < end {
    tokens.push(Token { kind: :text, span: Span { start, end } })
  }
}

// Returns the end of the input if there's no opening bracket left.
fn Lexer.next_opener(self, from: Size) -> Size {
  from + @source.bytes[from..].find_or_end(@syntax.opener)
}

fn Lexer.tag_at(self, start: Size) -> Token? {
  if @source.get(start + 1) == '/' { @end_tag_at(start) } else { @start_tag_at(start) }
}

fn Lexer.start_tag_at(self, start: Size) -> Token? {
  (id, name_end) = try @name_at(start + 1)
  rest = @source.bytes.skip(name_end, spaces)
  is_self_closing = @source.get(rest) == '/'
  end = try @after_closer(rest + Int(is_self_closing))
  Token { kind: :start_tag(StartTag { id, is_self_closing }), span: Span { start, end } }
}

fn Lexer.end_tag_at(self, start: Size) -> Token? {
  (id, name_end) = try @name_at(start + 2)
  end = try @after_closer(@source.bytes.skip(name_end, spaces))
  Token { kind: :end_tag(id), span: Span { start, end } }
}

// Returns the tag that's named here, and where its name ends.
fn Lexer.name_at(self, start: Size) -> (TagId, Size)? {
  end = start + @source.bytes[start..].find_in_or_end(name_enders)
  (try @schema.find(@source[start..end]), end)
}

fn Lexer.after_closer(self, at: Size) -> Size? {
  if @source.get(at) == @syntax.closer { at + 1 } else { none }
}

// Returns the first place after this token where a tag counts.
fn Lexer.skip_raw_text(self, token: Token) -> Size {
  :start_tag(tag) = token.kind else return token.span.end
  if tag.is_self_closing or @schema.tags[tag.id].holds is not :raw_text { return token.span.end }

  var at = @next_opener(token.span.end)
  while at < @source.size {
    if @source.get(at + 1) == '/' and @end_tag_at(at)?.kind == :end_tag(tag.id) { break }
    at = @next_opener(at + 1)
  }

  at
}
