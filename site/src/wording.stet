// Phrases that several screens use.
import locale
import time
import ./now
import ../../share/ratios { AgeGroup, Children }

// Gives "1 infant, 6 twos".
pub fn children_text(children: Children) -> Text {
  present = AgeGroup.all.filter(group => children.in_group(group) > 0)
  present.map(group => group_text(group, children.in_group(group))).join(", ")
}

fn group_text(group: AgeGroup, count: Int) -> Text {
  match group {
    :infants => count.with_noun("infant", "infants")
    :toddlers => count.with_noun("toddler", "toddlers")
    :twos => count.with_noun("two-year-old", "two-year-olds")
    :preschool => count.with_noun("preschooler", "preschoolers")
    :school_age => count.with_noun("school-ager", "school-agers")
  }
}

pub fn adults_text(count: Int) -> Text { count.with_noun("adult", "adults") }
pub fn more_adults_text(count: Int) -> Text { count.with_noun("more adult", "more adults") }

// Gives "Monday, Mar 1", with the year too if that isn't this one.
pub fn day_text(date: time.Date) -> Text {
  "{locale.date(date, :weekday)}, {locale.date(date, if date.year == now.today.year { :month_and_day } else { :medium })}"
}
