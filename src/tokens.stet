// Splits the input into tags, comments and text. Whatever isn't a whole comment, or a whole tag
// from the table, is text.
import ./promises { covers, has_name_at, is_comment, is_text_or_markup }
import ./schema { Schema, TagId }
import ./syntax { Syntax, name_enders, spaces }
import ./tag_text { TagText }

// A range of bytes in the input.
pub data Span { start: Size, end: Size }

pub data Token { kind: TokenKind, span: Span }
pub type TokenKind = text | comment | start_tag(StartTag) | end_tag(TagId)
pub data StartTag { id: TagId, is_self_closing: Bool }

// What an opening bracket turned out to begin.
type Reading = token(Token) | text_until(Size)

type Lexer {
  source: Str,
  schema: read Schema,
  syntax: Syntax,

  // No comment ends after this, which saves each unfinished one from searching the whole input.
  comments_end: Size,
} where comments_end <= source.size

const angle_brackets = ascii_set("<>")

pub fn tokenize(source: Str, schema: Schema, syntax: Syntax) -> List<Token> {
  claim never panics
  claim terminates
  claim covers(result, source.size)
  claim every token in result {
    source.is_boundary(token.span.start) and source.is_boundary(token.span.end)
  }

  claim every token in result { is_text_or_markup(token, source.bytes, syntax, schema.tags) }

  comments_end = source.bytes.find_last_bytes("-->").map(last => last + "-->".size) else 0
  lexer = Lexer { source, schema, syntax, comments_end }
  var tokens = List<Token>(), text_start = 0, at = 0
  while at < source.size {
    invariant text_start <= at <= source.size and covers(tokens, text_start)

    at = lexer.next_opener(at)
    if at == source.size { break }
    match lexer.read_bracket(at) {
      :text_until(end) => at = end
      :token(token) => {
        add_text(edit tokens, text_start, at)
        tokens.push(token)
        text_start = token.span.end
        at = lexer.skip_raw_text(token)
      }
    }
  }

  add_text(edit tokens, text_start, source.size)
  tokens
}

fn add_text(edit tokens: List<Token>, start: Size, end: Size) {
  if start < end {
    tokens.push(Token { kind: :text, span: Span { start, end } })
  }
}

// Returns the end of the input if there's no opening bracket left.
fn Lexer.next_opener(self, from: Size) -> Size {
  require from <= @source.size

  from + @source.bytes[from..].find_or_end(@syntax.opener)
}

fn Lexer.read_bracket(self, start: Size) -> Reading {
  proved require @source.get(start) == @syntax.opener
  claim match result {
    :text_until(end) => start < end <= @source.size
    :token(token) => token.kind is not :text
      and token.span.start == start
      and is_text_or_markup(token, @source.bytes, @syntax, @schema.tags)
  }

  if @comment_end(start) is some(end) {
    return :token(Token { kind: :comment, span: Span { start, end } })
  }

  if @source.get(start + 1) != '/' { return @read_start_tag(start) }
  :token(@end_tag_at(start) else return :text_until(start + 1))
}

// A doctype counts as a comment. Both begin with <, so square brackets have neither.
fn Lexer.comment_end(self, start: Size) -> Size? {
  require start < @source.size
  claim if result is some(end) {
    is_comment(@source.bytes, start, end) and @source[start] == '<' and @source[end - 1] == '>'
  }

  rest = @source.bytes[start..]
  if rest.starts_with("<!--") and start + 2 <= @comments_end {
    // As in HTML, the two ends can share their dashes, so <!--> is a whole comment.
    return start + 2 + (try @source.bytes[start + 2..@comments_end].find_bytes("-->")) + 3
  }

  if not rest.starts_with_no_case_ascii("<!doctype") { return none }
  last = 1 + try rest[1..].find_in(angle_brackets)
  if rest[last] == '>' { start + last + 1 } else { none }
}

fn Lexer.read_start_tag(self, start: Size) -> Reading {
  require @source.get(start) == @syntax.opener

  (id, name_end) = @name_at(start + 1) else return :text_until(start + 1)
  (size, is_self_closing) = match TagText.new(@source[name_end..], @schema, @syntax).ending() {
    :open(size) => (size, false)
    :self_closing(size) => (size, true)
    // Looking for tags in its quoted values would read the same input again and again.
    :malformed(size) => return :text_until(name_end + size)
  }

  span = Span { start, end: name_end + size }
  :token(Token { kind: :start_tag(StartTag { id, is_self_closing }), span })
}

fn Lexer.end_tag_at(self, start: Size) -> Token? {
  require @source.get(start + 1) == '/'

  (id, name_end) = try @name_at(start + 2)
  last = @source.bytes.skip(name_end, spaces)
  if @source.get(last) != @syntax.closer { return none }
  Token { kind: :end_tag(id), span: Span { start, end: last + 1 } }
}

// Returns the tag that's named here, and where its name ends.
fn Lexer.name_at(self, start: Size) -> (TagId, Size)? {
  require @source.is_boundary(start)
  claim if result is some((id, end)) {
    id < @schema.tags.size
      and has_name_at(@source.bytes, start, @schema.tags[id].name)
      and end == start + @schema.tags[id].name.size
      and every at in start..end { @source[at] != @syntax.closer }
  }

  end = start + @source.bytes[start..].find_in_or_end(name_enders)
  (try @schema.find(@source[start..end]), end)
}

// Returns the first place after this token where a tag counts.
fn Lexer.skip_raw_text(self, token: Token) -> Size {
  require token.span.end <= @source.size
  require token.kind is not :start_tag(start) or start.id < @schema.tags.size
  claim token.span.end <= result <= @source.size

  :start_tag(tag) = token.kind else return token.span.end
  if tag.is_self_closing or @schema.tags[tag.id].holds is not :raw_text { return token.span.end }

  var at = @next_opener(token.span.end)
  while at < @source.size {
    if @source.get(at + 1) == '/' and @end_tag_at(at)?.kind == :end_tag(tag.id) { break }
    at = @next_opener(at + 1)
  }

  at
}
