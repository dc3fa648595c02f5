// What the supervisor reads. Each report is a list of lines.
import ./items { Item }
import ./names { Tag }
import ./protocol { Query }
import ./state { State }

pub fn run(state: State, query: Query) -> List<Text> {
  match query {
    :item(tag) => [describe_item(tag, state.item(tag))]
  }
}

fn describe_item(tag: Tag, item: Item) -> Text {
  "{tag} {item.kind} {item.stage.label()} washes={item.washes}"
}
