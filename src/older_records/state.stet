// Only for records from before there was a backlog, when a write-off didn't mark waiting reads.
part of state

// Makes the reader's older movement an ordinary open one. It's safe to repeat.
pub fn State.upgrade_movement(edit self, reader: Name) {
  claim identical(@pars, old @pars) and identical(@new_tags, old @new_tags)

  (tags, began) = @readers.queue_older_reads(reader) else return

  // Nothing shows that these reads came after a write-off that was made during their movement.
  for tag in tags {
    if @written_off_at(tag) is some(at) and at >= began { @readers.backlog.note_write_off(tag) }
  }
}

fn State.written_off_at(self, first_tag: Tag) -> Moment? {
  if not (try @items.get(first_tag)).is_written_off { return none }
  for row in @history.all().under(first_tag).reversed() {
    if row.value().event.kind is :written_off { return row.value().event.at }
  }

  none
}
