// What the supervisor reads. Each report is a list of lines.
import time
import ./items { Item }
import ./losses { Deadlines, Loss }
import ./names { Name, Tag }
import ./protocol { Query }
import ./readers { Reader }
import ./restock { Advice }
import ./state { State }
import ./stock { Census }

const page_size = 1_000

// How long an item may go unheard before the reports stop counting on it.
pub data Patience { stale_stock: Duration, deadlines: Deadlines }

pub fn run(state: State, query: Query, now: Moment, patience: Patience) -> List<Text> {
  match query {
    :item(tag) => {
      first_tag = state.first_tag(tag)
      [describe_item(first_tag, state.item(first_tag))]
    }
    :history(tag, after) => history(state, tag, after)
    :stock => list_stock(state, now, patience)
    :count => list_census(stock.census(state))
    :overdue(after) => losses.overdue(state, now, patience.deadlines, after, page_size)
      .map(((tag, item)) => describe_item(tag, item))
    :losses => losses.by_stage(state, now, patience.deadlines).map(describe_loss)
    :readers => state.readers.by_name.all().map(row => describe_reader(row.key(), row.value()))
    :pars => state.pars.all().map(row => "{row.key().0} {row.key().1} par={row.value().par}")
    :restock(only) => restock.advise(state, only, now, patience.stale_stock, patience.deadlines)
      .flat_map(list_advice)
  }
}

fn list_stock(state: State, now: Moment, patience: Patience) -> List<Text> {
  rows = stock.by_floor(state, now, patience.stale_stock)
  rows.keys().sorted().map(((floor, kind)) => {
    row = rows[(floor, kind)]
    "{floor} {kind} clean={row.clean} unconfirmed={row.unconfirmed} in-use={row.in_use}"
  })
}

fn list_advice(advice: Advice) -> List<Text> {
  Advice { kind, plan, blind, due } = advice
  var lines =
    plan.moves.map(move => "{kind} move {move.count} from={move.from.label()} to={move.to}")
  for level in plan.levels {
    if level.short() > 0 {
      lines.push("{kind} short {level.short()} floor={level.floor}")
    }
  }

  for floor in blind { lines.push("{kind} check floor={floor}") }
  short = plan.levels.sum(level => level.short())
  lines.push("{kind} total short={short} dock-left={plan.dock} due={due}")
  lines
}

fn list_census(census: Census) -> List<Text> {
  [
    "received {census.received}",
    "stocked {census.stocked}",
    "in-use {census.in_use}",
    "soiled {census.soiled}",
    "at-laundry {census.at_laundry}",
    "written-off {census.written_off}",
  ]
}

fn describe_item(tag: Tag, item: Item) -> Text {
  trail = item.last_places().map(seen => "{seen.place.label()}@{to_second(seen.at)}").join(",")
  status = "{item.state_label()} washes={item.washes} confirmed={to_second(item.confirmed_at)}"
  line = "{tag} {item.kind} {status} seen={if trail.is_empty() { "never" } else { trail }}"
  if item.new_tag is some(new_tag) { "{line} new-tag={new_tag}" } else { line }
}

fn describe_loss(loss: Loss) -> Text {
  "{loss.stage} {loss.kind} overdue={loss.overdue} written-off={loss.written_off}"
}

fn history(state: State, tag: Tag, after: Size) -> List<Text> {
  state.events(state.first_tag(tag), after, page_size).map(((number, event)) => {
    "{number} {to_second(event.at)} {event.kind.name.replace("_", "-")} {event.stage.label()}"
  })
}

fn describe_reader(name: Name, reader: Reader) -> Text {
  "{name} {reader.place.label()} heard={reader.last_heard.map(at => to_second(at)) else "never"}"
}

fn to_second(at: Moment) -> Text { time.format(Moment.from_seconds(at.seconds())) }
