// Only for records from before there was a backlog. A movement that they left open has its tags,
// but no id and no reads in line. older_records/collector.stet says when it's given them.
part of readers

fn OpenMovement.is_from_older_records(self) -> Bool { @id == 0 }

// The readers that have such a movement, in the order of their last bursts.
pub fn Readers.with_older_movements(self) -> List<Name> {
  var found = List<(Moment, Name)>()
  for row in @by_name.all() {
    open = row.value().open else continue
    if open.is_from_older_records() { found.push((open.latest, row.key())) }
  }

  found.sorted().map(((_, name)) => name)
}

// Those records don't say when each item was heard, so the reads go in line as of the last burst.
// Returns the items and when their movement began, or none if the reader has no such movement.
pub fn Readers.queue_older_reads(edit self, name: Name) -> (List<Tag>, Moment)? {
  claim every burst: Burst {
    if (old self).knows(burst) { @knows(burst) }
  }

  reader = try @by_name.get(name)
  open = try reader.open
  if not open.is_from_older_records() { return none }
  id = @backlog.begin_burst()
  @by_name.put(name, Reader { ..reader, open: OpenMovement { ..open, id, last_burst: id } })
  tags = @open_tags.all().under(name).keys().map(key => key.1)
  for tag in tags {
    @backlog.add(tag, Read { movement: id, at: open.latest, is_repeat: false })
  }

  (tags, open.began)
}
