// What the supervisor reads. Each report is a list of lines.
import time
import ./items { Item }
import ./names { Name, Tag }
import ./protocol { Query }
import ./readers { Reader }
import ./state { State }

const page_size = 1_000

pub fn run(state: State, query: Query) -> List<Text> {
  match query {
    :item(tag) => [describe_item(tag, state.item(tag))]
    :history(tag, after) => history(state, tag, after)
    :readers => state.readers.by_name.all().map(row => describe_reader(row.key(), row.value()))
  }
}

fn describe_item(tag: Tag, item: Item) -> Text {
  "{tag} {item.kind} {item.state_label()} washes={item.washes}"
}

fn history(state: State, tag: Tag, after: Size) -> List<Text> {
  _ = state.item(tag)
  state.events(tag, after, page_size).map(((number, event)) => {
    "{number} {to_second(event.at)} {event.kind.name.replace("_", "-")} {event.stage.label()}"
  })
}

fn describe_reader(name: Name, reader: Reader) -> Text {
  "{name} {reader.place.label()} heard={reader.last_heard.map(at => to_second(at)) else "never"}"
}

fn to_second(at: Moment) -> Text { time.format(Moment.from_seconds(at.seconds())) }
