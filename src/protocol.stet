// Parses a supervisor's line into a request.
import ./names { Name, parse_tag, parse_tags, Tag }
import ./rejection { Rejection }

pub type Request = command(Command) | query(Query)
pub type Command = add(kind: Name, tags: List<Tag>)
pub type Query = item(Tag)

pub fn parse(line: [u8]) -> Request fails Rejection {
  words = (line.utf8() else fail :unknown_command).words().list()
  verb = words.first() else fail :unknown_command
  arguments = words[1..]
  request = match verb.upper_ascii() {
    "ADD" => parse_add(arguments)
    "ITEM" => only_tag(arguments).map(tag => Request.query(:item(tag)))
    else => fail :unknown_command
  }

  request else fail :bad_arguments
}

fn parse_add(arguments: [Str]) -> Request? {
  [kind, _, ..] = arguments else return none
  :command(:add(try Name.of(kind), try parse_tags(arguments[1..])))
}

fn only_tag(arguments: [Str]) -> Tag? {
  [tag] = arguments else return none
  parse_tag(tag)
}

expect parse("add sheet a001 A002") == :command(:add("sheet", ["A001", "A002"]))
expect parse("ADD sheet") fails :bad_arguments
expect parse("ITEM A001 A002") fails :bad_arguments
expect parse("") fails :unknown_command
