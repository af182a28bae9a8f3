// How many adults some children need.
import json { Json }

// From the youngest to the oldest.
pub table AgeGroup | label: Str {
  infants          | "Infants"
  toddlers         | "Toddlers"
  twos             | "Twos"
  preschool        | "Preschool"
  school_age       | "School age"
}

pub type Ratio = Int where 1 <= it <= 50, "Enter a number from 1 to 50."

// How many children of each age one adult may watch. The youngest child sets a room's ratio, so if
// an older group's were stricter, a baby's arrival would leave that group with too few adults.
pub data Ratios {
  infants: Ratio,
  toddlers: Ratio,
  twos: Ratio,
  preschool: Ratio,
  school_age: Ratio,
}
  where infants <= toddlers <= twos <= preschool <= school_age,
    "An older group can't have fewer children for each adult than a younger one."

pub Ratios is Json

pub fn Ratios.for_group(self, group: AgeGroup) -> Ratio {
  match group {
    :infants => @infants
    :toddlers => @toddlers
    :twos => @twos
    :preschool => @preschool
    :school_age => @school_age
  }
}

pub data Children {
  infants: Size = 0,
  toddlers: Size = 0,
  twos: Size = 0,
  preschool: Size = 0,
  school_age: Size = 0,
}

pub fn Children.in_group(self, group: AgeGroup) -> Size {
  match group {
    :infants => @infants
    :toddlers => @toddlers
    :twos => @twos
    :preschool => @preschool
    :school_age => @school_age
  }
}

pub fn Children.total(self) -> Int {
  claim result == AgeGroup.all.sum(group => @in_group(group))

  @infants + @toddlers + @twos + @preschool + @school_age
}

// The claims below look up each age's count and ratio, so they'd share a slip in doing that.
pub proof fn each_age_has_its_own(children: Children, ratios: Ratios) {
  claim AgeGroup.all.map(group => children.in_group(group))
    == [children.infants, children.toddlers, children.twos, children.preschool, children.school_age]
  claim AgeGroup.all.map(group => ratios.for_group(group))
    == [ratios.infants, ratios.toddlers, ratios.twos, ratios.preschool, ratios.school_age]
}

pub fn Children.youngest(self) -> AgeGroup? {
  if @infants > 0 { return :infants }
  if @toddlers > 0 { return :toddlers }
  if @twos > 0 { return :twos }
  if @preschool > 0 { return :preschool }
  if @school_age > 0 { :school_age } else { none }
}

pub fn Ratios.adults_needed(self, children: Children) -> Int {
  // The youngest child sets the ratio, and the answer is the fewest adults who meet it.
  claim every group: AgeGroup {
    if is_youngest(children, group) {
      (result - 1) * @for_group(group) < children.total() <= result * @for_group(group)
    }
  }

  claim (result == 0) == (children.total() == 0)

  // No child, whatever their age, is in a room with more children per adult than their age allows.
  claim every group: AgeGroup {
    if children.in_group(group) > 0 { children.total() <= result * @for_group(group) }
  }

  youngest = children.youngest() else return 0
  children.total().ceil_div(@for_group(youngest))
}

spec fn is_youngest(children: Children, group: AgeGroup) -> Bool {
  children.in_group(group) > 0
    and every other: AgeGroup { Int(other) >= Int(group) or children.in_group(other) == 0 }
}
