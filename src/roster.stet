// The names of a day's adults.
import ../share/center { AdultId }

pub data Roster { names: Map<AdultId, Text> }

pub fn Roster.name_of(self, id: AdultId) -> Text {
  @names.get(id) else panic("a day's roster has each adult that it uses")
}
