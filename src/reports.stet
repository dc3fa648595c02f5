// What the supervisor reads. Each report is a list of lines.
import time
import ./items { Item }
import ./names { Name, Tag }
import ./protocol { Query }
import ./readers { Reader }
import ./state { State }

pub fn run(state: State, query: Query) -> List<Text> {
  match query {
    :item(tag) => [describe_item(tag, state.item(tag))]
    :readers => state.readers.by_name.all().map(row => describe_reader(row.key(), row.value()))
  }
}

fn describe_item(tag: Tag, item: Item) -> Text {
  "{tag} {item.kind} {item.stage.label()} washes={item.washes}"
}

fn describe_reader(name: Name, reader: Reader) -> Text {
  "{name} {reader.place.label()} heard={reader.last_heard.map(at => to_second(at)) else "never"}"
}

fn to_second(at: Moment) -> Text { time.format(Moment.from_seconds(at.seconds())) }
