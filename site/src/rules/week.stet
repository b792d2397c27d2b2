// The facts that a week's pay is worked out from. The page shows every one of them.
import json { Json }
import ./money { Money }

pub table Day | short: Str | title: Str {
  monday      | "Mon"      | "Monday"
  tuesday     | "Tue"      | "Tuesday"
  wednesday   | "Wed"      | "Wednesday"
  thursday    | "Thu"      | "Thursday"
  friday      | "Fri"      | "Friday"
  saturday    | "Sat"      | "Saturday"
  sunday      | "Sun"      | "Sunday"
}

pub table TaxCode | title: Str  | tax_free: Money {
  wren            | "Wren"      | 100.00
  heron           | "Heron"     | 150.00
  albatross       | "Albatross" | 220.00
}

// The works clock only stamps quarter hours, so hours are exact in two decimal places.
pub type Minutes = Int where 0 <= it <= 24 * 60 and it % 15 == 0
pub type Hours = Decimal(2)

// The pay scale has steps of 40 cents, so even a quarter hour at time and a half is whole cents.
// It then makes no difference whether a trainee adds up by the day or by the week.
pub type Rate = Money where it > 0 and it.units % 40 == 0

pub type Percent = Int where 0 <= it <= 100

pub table Place | title: Str | is_worked: Bool {
  ground        | "Ground"   | true
  aloft         | "Aloft"    | true
  holiday       | "Holiday"  | false
  sick          | "Sick"     | false
}

// On a day away, the times are those that were rostered.
pub data Shift { day: Day, start: Minutes, end: Minutes, meal_break: Minutes, place: Place }
  where start + meal_break < end and (place.is_worked or day != :sunday)

// Older saves have their shifts in this form.
data ShiftV1 { day: Day, start: Minutes, end: Minutes, meal_break: Minutes, is_aloft: Bool }
  where start + meal_break < end

pub data Raise { from: Day, rate: Rate }

pub data Week {
  shifts: List<Shift>,
  rate: Rate,
  raise: Raise?,
  pension_percent: Percent,
  tax_code: TaxCode,
  receipts: Money,
  is_sick_since_last_week: Bool = false,
} where not is_sick_since_last_week or starts_sick(shifts)

Day is Json
TaxCode is Json
Place is Json
Raise is Json
Week is Json
pub ShiftV1 is Json

pub Shift is Json {
  version = 2
  fn upgrade(take old: ShiftV1) -> Shift {
    place: Place = if old.is_aloft { :aloft } else { :ground }
    Shift { day: old.day, start: old.start, end: old.end, meal_break: old.meal_break, place }
  }
}

pub fn Shift.paid_minutes(self) -> Int { @end - @start - @meal_break }

pub fn starts_sick(shifts: [Shift]) -> Bool { shifts.first()?.place == :sick }

pub fn Week.rate_on(self, day: Day) -> Money {
  if @raise is some(raise) and Int(day) >= Int(raise.from) { raise.rate } else { @rate }
}

pub fn to_hours(minutes: Int) -> Hours {
  claim if minutes % 15 == 0 { result.units * 60 == minutes * 100 }

  Hours.units(minutes * 100 / 60)
}

pub fn clock_time(minutes: Int) -> Text {
  "{(minutes / 60).zero_pad(2)}:{(minutes % 60).zero_pad(2)}"
}

expect to_hours(465) == 7.75
expect clock_time(465) == "07:45"
expect Day.all.all(day => day.title.lower_ascii() == day.name and day.short == day.title[..3])
