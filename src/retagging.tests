// Compares a hotel that retags its sheets with a twin that never does.
import ./helpers { Hotel, tag, tags }
import ./items { Item }
import ./names { Name }

const sheet_count = 4
const readers: List<Name> = ["closet-2", "closet-3", "chute-3", "out", "in"]

// The first four are the sheets' own.
type TagNumber = Int where 0 <= it < 10
type ReaderNumber = Int where 0 <= it < 5

type Step =
  | retag(known: TagNumber, new: TagNumber)
  | read(ReaderNumber, List<TagNumber>)
  | write_off(TagNumber)
  | wait_for_wash

// `sewn_in` has each sheet's tags, oldest first.
data Twins { retagged: Hotel, plain: Hotel, sewn_in: List<List<Int>> }

fn Twins.sheet_with(self, number: Int) -> Int? { @sewn_in.find_where(own => own.has(number)) }

fn Twins.retag(edit self, known: Int, new: Int) {
  (sheet, other) = (@sheet_with(known), @sheet_with(new))
  edit hotel = @retagged
  if sheet is none {
    expect hotel.state.retag(tag(known), tag(new), hotel.now) fails :unknown_tag
  } else if other is not none and other != sheet {
    expect hotel.state.retag(tag(known), tag(new), hotel.now) fails :tag_in_use
  } else {
    hotel.state.retag(tag(known), tag(new), hotel.now)
  }

  if sheet is some(number) and other is none { @sewn_in[number].push(new) }
}

fn Twins.take_step(edit self, step: Step) {
  match step {
    :retag(known, new) => @retag(known, new)
    :read(reader, heard) => {
      @retagged.pass(readers[reader], heard.map(number => tag(number)))
      @plain.pass(readers[reader], heard.filter_map(number => @sheet_with(number)).map(tag))
    }
    :write_off(number) => if @sheet_with(number) is some(sheet) {
      count = @retagged.state.write_off([tag(number)], @retagged.now)
      expect count == @plain.state.write_off([tag(sheet)], @plain.now)
    }
    :wait_for_wash => {
      @retagged.now += 2h
      @plain.now += 2h
    }
  }
}

fn Twins.expect_alike(self) {
  expect @retagged.state.items.size() == sheet_count
  for sheet, own in @sewn_in {
    for number in own { expect @retagged.state.first_tag(tag(number)) == tag(sheet) }

    item = @retagged.state.item(tag(sheet))
    expect item.new_tag == own[1..].last().map(tag)
    expect with_same_tag(item) == with_same_tag(@plain.state.item(tag(sheet)))

    history = @retagged.history_of(sheet)
    expect history.filter(line => not line.starts_with("retagged")) == @plain.history_of(sheet)
    expect history.count(line => line.starts_with("retagged")) == own.size - 1
  }
}

fn with_same_tag(take item: Item) -> Item {
  _ = item.retag("FFFF", Moment.epoch())
  item
}

test "whichever of its tags are used, a sheet fares as if it had only one" (steps: List<Step>) {
  hotel = Hotel(sheets: sheet_count)
  var twins = Twins { retagged: copy hotel, plain: hotel, sewn_in: [[0], [1], [2], [3]] }
  for (known, new) in [(0, 4), (4, 5), (1, 6)] { twins.retag(known, new) }
  for step in steps {
    twins.take_step(step)
    twins.expect_alike()
  }
}
