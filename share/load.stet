// Who is in a room at one moment, and whether that's within the center's limits.
import ./ratios { Children, Ratios }

// `adults` leaves out those who are on a break.
pub data Load { children: Children = Children {}, adults: Size = 0 }

pub fn Load.adults_missing(self, ratios: Ratios) -> Int {
  max(0, ratios.adults_needed(@children) - @adults)
}

pub fn Load.fits(self, capacity: Int, ratios: Ratios) -> Bool {
  claim result == (@children.total() <= capacity and @adults >= ratios.adults_needed(@children))

  @children_over(capacity) == 0 and @adults_missing(ratios) == 0
}

pub fn Load.children_over(self, capacity: Int) -> Int { max(0, @children.total() - capacity) }
