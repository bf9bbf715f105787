// The option that a settled agent holds, and how it has been going there.

pub type Seat { pub readonly option: Size, pub readonly collisions_in_a_row: Size = 0 }

pub fn Seat.new(option: Size) -> Seat { Seat { option } }

pub fn Seat.note_collision(edit self) { @collisions_in_a_row += 1 }

pub fn Seat.note_reward(edit self) { @collisions_in_a_row = 0 }
