// Parses a supervisor's line into a request.
import ./names { Name, parse_tag, parse_tags, Tag }
import ./places { Closet, Floor, Place }
import ./rejection { Rejection }
import ./state { Par }

pub type Request = command(Command) | query(Query)

pub type Command =
  | add(kind: Name, tags: List<Tag>)
  | write_off(tags: List<Tag>)
  | retag(tag: Tag, new_tag: Tag)
  | install(reader: Name, place: Place)
  | retire(reader: Name)
  | set_par(floor: Floor, kind: Name, par: Par?)

pub type Query =
  | item(Tag)
  | history(Tag, after: Size)
  | readers
  | stock
  | count
  | overdue(after: Tag?)
  | losses
  | pars
  | restock(only: Name?)

pub fn parse(line: [u8]) -> Request fails Rejection {
  words = (line.utf8() else fail :unknown_command).words().list()
  verb = words.first() else fail :unknown_command
  arguments = words[1..]
  request = match verb.upper_ascii() {
    "ADD" => parse_add(arguments)
    "WRITEOFF" => parse_write_off(arguments)
    "RETAG" => parse_retag(arguments)
    "READER" => parse_reader(arguments)
    "RETIRE" => only_name(arguments).map(name => Request.command(:retire(name)))
    "PAR" => parse_par(arguments)
    "PARS" => bare_query(arguments, :pars)
    "RESTOCK" => parse_restock(arguments)
    "READERS" => bare_query(arguments, :readers)
    "STOCK" => bare_query(arguments, :stock)
    "COUNT" => bare_query(arguments, :count)
    "OVERDUE" => parse_overdue(arguments)
    "LOSSES" => bare_query(arguments, :losses)
    "ITEM" => only_tag(arguments).map(tag => Request.query(:item(tag)))
    "HISTORY" => parse_history(arguments)
    else => fail :unknown_command
  }

  request else fail :bad_arguments
}

fn parse_add(arguments: [Str]) -> Request? {
  [kind, _, ..] = arguments else return none
  :command(:add(try Name.of(kind), try parse_tags(arguments[1..])))
}

fn parse_write_off(arguments: [Str]) -> Request? {
  if arguments.is_empty() { return none }
  :command(:write_off(try parse_tags(arguments)))
}

fn parse_retag(arguments: [Str]) -> Request? {
  [tag, new_tag] = arguments else return none
  :command(:retag(try parse_tag(tag), try parse_tag(new_tag)))
}

fn parse_reader(arguments: [Str]) -> Request? {
  name = try Name.of(try arguments.first())
  place: Place = match arguments[1..] {
    ["closet", floor] => :closet(Closet { floor: try parse_floor(floor), name })
    ["chute", floor] => :chute(try parse_floor(floor))
    ["dock-out"] => :dock_out
    ["dock-in"] => :dock_in
    else => return none
  }

  :command(:install(name, place))
}

fn parse_par(arguments: [Str]) -> Request? {
  [floor, kind, number] = arguments else return none
  par: Par? = if number == "none" { none } else { try Par.of(try number.to_int()) }
  :command(:set_par(try parse_floor(floor), try Name.of(kind), par))
}

fn parse_history(arguments: [Str]) -> Request? {
  match arguments {
    [tag] => :query(:history(try parse_tag(tag), 0))
    [tag, after] => :query(:history(try parse_tag(tag), try Size.of(try after.to_int())))
    else => none
  }
}

fn parse_overdue(arguments: [Str]) -> Request? {
  if arguments.is_empty() { return :query(:overdue(none)) }
  :query(:overdue(try only_tag(arguments)))
}

fn parse_restock(arguments: [Str]) -> Request? {
  if arguments.is_empty() { return :query(:restock(none)) }
  :query(:restock(try only_name(arguments)))
}

fn parse_floor(word: Str) -> Floor? { Floor.of(try word.to_int()) }

fn bare_query(arguments: [Str], query: Query) -> Request? {
  if arguments.is_empty() { :query(query) } else { none }
}

fn only_name(arguments: [Str]) -> Name? {
  [name] = arguments else return none
  Name.of(name)
}

fn only_tag(arguments: [Str]) -> Tag? {
  [tag] = arguments else return none
  parse_tag(tag)
}

expect parse("add sheet a001 A002") == :command(:add("sheet", ["A001", "A002"]))
expect parse("ADD sheet") fails :bad_arguments
expect parse("ITEM A001 A002") fails :bad_arguments
expect parse("READER c chute -1") == :command(:install("c", :chute(-1)))
expect parse("READER c chute 1000") fails :bad_arguments
expect parse("") fails :unknown_command
