// What the center is made of.
import json { Json }
import time

pub type RoomId = distinct Int
pub type AdultId = distinct Int
pub type ShiftId = distinct Int

// A form shows the message that follows each `where`.
pub type Name = Text
  where not it.is_blank() and it.char_count() <= 60, "Enter a name of up to 60 characters."

pub const max_head_count = 200

pub type Capacity = Int where 1 <= it <= max_head_count, "Enter a capacity from 1 to 200."

// A room that has closed keeps its row, since earlier days refer to it.
pub data Room { name: Name, capacity: Capacity, last_day: time.Date? = none }

pub Room is Json

pub fn Room.is_open_on(self, date: time.Date) -> Bool { date <= (@last_day else date) }

// So does an adult who has left.
pub data Adult { name: Name, last_day: time.Date? = none }

pub Adult is Json

pub fn Adult.works_on(self, date: time.Date) -> Bool { date <= (@last_day else date) }
