// A line is one provider's unfinished jobs for one serial, in the order that they were accepted.
// Only the job at its front may start. Each provider has its own line for a serial, so that none
// can hold up another by naming its serials.
import server/store

pub type Lines {
  // The jobs' ids, by provider, serial and position. Cancelling a job leaves a gap in the
  // positions.
  pub readonly ids: store.Table<(Text, Text, Int), Text> = store.Table(),
}

pub Lines is store.Tables {
  may edit
  ids as "lines"
}

pub fn Lines.new() -> Lines {
  claim every place: (Text, Text, Int) { result.ids.row(place) is none }

  Lines {}
}

// Returns how many jobs the provider has in all of its lines.
pub fn Lines.count_for(self, provider: Str) -> Int { @ids.count_under(provider) }

pub data Joined { position: Int, is_at_front: Bool }

// Puts a job at the back of its line.
pub fn Lines.join(edit self, provider: Str, serial: Str, id: Str) -> Joined {
  back = @back_of(provider, serial)
  position = if back is some(last) { last + 1 } else { 0 }
  @ids.insert((provider, serial, position), id)
  Joined { position, is_at_front: back is none }
}

// Takes a job out of its line. If that brings another to the front, returns that one's id.
pub fn Lines.leave(edit self, provider: Str, serial: Str, position: Int) -> Text? {
  @ids.remove((provider, serial, position))
  (front, id) = try @front_of(provider, serial)
  if front > position { id } else { none }
}

// Returns the position and the id of a line's first job.
pub fn Lines.front_of(self, provider: Str, serial: Str) -> (Int, Text)? {
  claim if result is some((position, id)) { @ids.row((provider, serial, position)) == some(id) }
  claim every other: Int {
    if @ids.row((provider, serial, other)) is not none {
      result is some((position, _)) and position <= other
    }
  }

  ((_, _, position), id) = try @ids.all().under((provider, serial)).limit(1).to_list().pop()
  (position, id)
}

// Returns the position of a line's last job.
fn Lines.back_of(self, provider: Str, serial: Str) -> Int? {
  claim if result is some(position) { @ids.row((provider, serial, position)) is not none }
  claim every other: Int {
    if @ids.row((provider, serial, other)) is not none {
      result is some(position) and other <= position
    }
  }

  @ids.all().under((provider, serial)).reversed().limit(1).keys().pop()?.2
}
