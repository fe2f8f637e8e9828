// Reads an XML document in UTF-8, and refuses one whose structure is broken. A DOCTYPE is refused
// too, since it could change what the rest means.
import scan { Scanner }

pub type Element {
  pub namespace: Text,
  pub name: Text,                   // without its prefix
  pub attributes: Map<Text, Text>,  // by their names as written
  pub text: Text = "",              // all that's directly inside it
  pub children: List<Element> = [],
}

pub data Malformed { reason: Text }

const spaces = ascii_set(" \t\n")
const name_ends = ascii_set(" \t\n<>/=&\"'!?")

// An element that has yet to be closed, with its name as written.
type Opened { tag: Text, element: Element }

type Parser {
  input: Scanner,
  opened: List<Opened> = [],
  namespaces: Map<Text, List<Text>> = Map(),  // by the attribute that declares them, innermost last
}

// Elements below `depth` are checked and then dropped, so no document makes a deep tree.
pub fn parse(source: [u8], depth: Size) -> Element {
  utf8 = source.utf8() else fail Malformed { reason: "it isn't UTF-8" }
  document = utf8.trim_prefix("\u{feff}").replace("\r\n", "\n").replace("\r", "\n")

  // A crash can leave zeros in place of whole entries.
  if document.bytes.any(byte => byte < ' ' and not spaces.has(byte)) {
    fail Malformed { reason: "it has a control character" }
  }

  var parser = Parser { input: scan.new(document) }
  parser.skip_outside()
  parser.skip("<")
  var is_complete = parser.open()
  loop {
    if is_complete {
      element = parser.close()
      level = parser.opened.size
      if level == 0 {
        parser.skip_outside()
        if not parser.input.is_at_end() { fail parser.error("more after its end") }
        return element
      }

      if level < depth { parser.opened[level - 1].element.children.push(element) }
    }

    is_complete = parser.read_part()
  }
}

// Reads the next part of the innermost open element, and returns whether it completes an element.
fn Parser.read_part(edit self) -> Bool {
  last = @opened.size - 1
  text = @decode(@input.eat_until('<'))
  @opened[last].element.text.add(text)
  if @skip_comment() { return false }
  if @input.eat("<![CDATA[") {
    @opened[last].element.text.add(@input.eat_until_text("]]>"))
    @skip("]]>")
    return false
  }

  @skip("<")
  if not @input.eat("/") { return @open() }
  if @read_name() != @opened[last].tag { fail @error("an end tag that doesn't match") }
  @skip(">")
  true
}

// Reads a start tag from after its <, and returns whether that's the whole element.
fn Parser.open(edit self) -> Bool {
  tag = @read_name()
  var attributes = Map<Text, Text>()
  while @input.peek_byte() is not some('>' | '/') {
    attribute = @read_name()
    if attributes.has(attribute) { fail @error("a repeated attribute") }
    value = @read_value()
    if attribute.starts_with("xmlns") { @namespaces.get_or_insert(attribute, []).push(value) }
    attributes[attribute] = value
  }

  is_empty = @input.eat("/")
  @skip(">")
  (prefix, local) = tag.cut(':')
  declared = @namespaces.get(if local is none { "xmlns" } else { "xmlns:{prefix}" })?.last()
  if declared is none and local is not none { fail @error("an undeclared prefix") }
  element = Element { namespace: declared else "", name: local else prefix, attributes }
  @opened.push(Opened { tag, element })
  is_empty
}

fn Parser.close(edit self) -> Element {
  closed = @opened.pop() else panic("only an open element is closed")
  for attribute, _ in closed.element.attributes {
    if edit @namespaces.get(attribute) is some(declared) { _ = declared.pop() }
  }

  closed.element
}

fn Parser.read_name(edit self) -> Text {
  name: Text = @input.eat_until_one_of(name_ends)
  if name.is_empty() { fail @error("a broken tag") }
  @input.skip_while(spaces)
  name
}

fn Parser.read_value(edit self) -> Text {
  @skip("=")
  @input.skip_while(spaces)
  quote: Str = if @input.peek_byte() == '\'' { "'" } else { "\"" }
  @skip(quote)
  value = @decode(@input.eat_until_text(quote))
  @skip(quote)
  @input.skip_while(spaces)
  value
}

fn Parser.decode(self, written: Str) -> Text {
  if written.has('<') { fail @error("a broken tag") }
  var text = "", rest = written
  while rest.cut('&') is (before, some(after)) {
    (name, some(more)) = after.cut(';') else fail @error("a stray &")
    text.add(before)
    text.push_char(character_named(name) else fail @error("an unknown character reference"))
    rest = more
  }

  text + rest
}

fn character_named(name: Str) -> Char? {
  match name {
    "lt" => '<'
    "gt" => '>'
    "amp" => '&'
    "quot" => '"'
    "apos" => '\''
    else => {
      digits = try name.strip_prefix("#")
      code = if digits.strip_prefix("x") is some(hex) {
        hex.parse_digits(16)
      } else {
        digits.parse_digits(10)
      }

      Char.of(try u32.of(try code))
    }
  }
}

// Skips what may come before or after the root element.
fn Parser.skip_outside(edit self) {
  @input.skip_while(spaces)
  while @skip_comment() { @input.skip_while(spaces) }
}

// Skips a comment or a processing instruction, and returns whether there was one.
fn Parser.skip_comment(edit self) -> Bool {
  end: Str = if @input.eat("<!--") { "-->" } else if @input.eat("<?") { "?>" } else { return false }
  _ = @input.eat_until_text(end)
  @skip(end)
  true
}

fn Parser.skip(edit self, expected: Str) {
  if not @input.eat(expected) { fail @error("a missing {expected}") }
}

fn Parser.error(self, fault: Str) -> Malformed {
  if @input.is_at_end() { return Malformed { reason: "it's cut short" } }
  Malformed { reason: "its XML has {fault}, on line {@input.error("").line}" }
}
