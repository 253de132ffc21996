// Where she potters on each day of the week.
import ./keepsakes { Pull, Sense }
import ./memories { Memory }

pub type Hour = morning | noon | afternoon | dusk

// A place suits one sense. It also has a `feature` of its own, which stirs one memory by `pull`.
pub table Place | label: Str | phrase: Str | sense: Sense | feature: Str | stirs: Memory
    | pull: Pull {
  kitchen  | "kitchen"  | "in the kitchen"  | :scent | "the stove"        | :boiler    | 10
  shed     | "shed"     | "in the shed"     | :scent | "stone dust"       | :father    | 10
  porch    | "porch"    | "in the porch"    | :touch | "the coat hooks"   | :cloakroom | 10
  window   | "window"   | "at the window"   | :sight | "passing children" | :yard      | 20
  sea_wall | "sea wall" | "on the sea wall" | :sight | "the gulls"        | :harbour   | 40
  chapel   | "chapel"   | "in the chapel"   | :sound | "the organ"        | :hall      | 20
  fireside | "fireside" | "by the fire"     | :sound | "the wireless"     | :arthur    | 10
}

// The order changes from day to day, so a story that is out of reach today may suit tomorrow.
pub table Weekday | label: Str  | places: [Place; 4] {
  monday          | "Monday"    | [:kitchen, :porch, :window, :fireside]
  tuesday         | "Tuesday"   | [:porch, :sea_wall, :kitchen, :fireside]
  wednesday       | "Wednesday" | [:kitchen, :chapel, :window, :shed]
  thursday        | "Thursday"  | [:shed, :window, :porch, :fireside]
  friday          | "Friday"    | [:kitchen, :sea_wall, :chapel, :porch]
  saturday        | "Saturday"  | [:shed, :porch, :fireside, :window]
  sunday          | "Sunday"    | [:chapel, :porch, :fireside, :kitchen]
}

// Days are counted from 0, which is a Monday.
pub fn Weekday.of_day(day: Size) -> Weekday { Weekday.all[day % 7] }

pub fn Weekday.place(self, hour: Hour) -> Place { @places[Int(hour)] }

test "the week comes round" {
  expect Weekday.of_day(0) == :monday and Weekday.of_day(13) == :sunday
  expect Weekday.of_day(1).place(:noon) == :sea_wall
}
