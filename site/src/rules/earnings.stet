// How the timesheet becomes the first six lines of a payslip.
//
// A `method` lists the missteps to make along the way, so the proper method is the empty list.
import ./misstep { Misstep, makes }
import ./money { Money }
import ./rulebook
import ./week { Day, Hours, Shift, Week, clock_time, to_hours }
import ./working { Multiple, Step, Sum, total_cents }

pub const standard_hours = 8
pub const aloft_allowance: Money = 14.50

const standard_minutes = standard_hours * 60

// These end a long shift's label. A deal builds thousands of labels, which is why these are
// constants and `shift_step` is inline.
const first_standard_hours = ", first {standard_hours} h"
const past_standard_hours = ", past {standard_hours} h"

// Many employers pay overtime after a 40-hour week, and so trainees expect this one to.
const customary_week_minutes = 40 * 60

pub fn basic(week: Week, method: [Misstep]) -> List<Step> {
  claim if method.is_empty() { total_cents(result) == rulebook.basic(week) }
  claim if method.is_empty() {
    every step in result {
      any shift in week.shifts { shift.place.is_worked and step.day == shift.day }
    }
  }

  shifts = week.shifts.filter(shift => earns_basic(shift, method))
  prove if method.is_empty() { shifts == week.shifts.filter(is_weekday_work) }

  if makes(method, :overtime_by_week) { return basic_by_week(week, shifts, method) }
  shifts.map(shift => standard_day(week, shift, :plain, method))
}

pub fn overtime(week: Week, method: [Misstep]) -> List<Step> {
  claim if method.is_empty() { total_cents(result) == rulebook.overtime(week) }

  if makes(method, :overtime_by_week) { return overtime_by_week(week, method) }

  long_shifts = week.shifts
    .filter(is_weekday_work)
    .filter(shift => paid_minutes(shift, method) > standard_minutes)

  // The proof needs to be told that these are the shifts that the manual pays overtime for.
  prove if method.is_empty() {
    rulebook.overtime(week)
      == long_shifts.sum(shift => rulebook.pay(week, shift.day, shift.paid_minutes() - 480, 150))
  }

  long_shifts.map(shift => {
    minutes = overtime_part(paid_minutes(shift, method))
    shift_step(week, shift, minutes, past_standard_hours, overtime_multiple(method), method)
  })
}

pub fn sunday(week: Week, method: [Misstep]) -> List<Step> {
  claim if method.is_empty() { total_cents(result) == rulebook.sunday(week) }

  sundays = week.shifts.filter(shift => shift.day == :sunday)
  sundays.map(shift => whole_day(week, shift, sunday_multiple(method), method))
}

pub fn allowance(week: Week, method: [Misstep]) -> List<Step> {
  claim if method.is_empty() { total_cents(result) == rulebook.allowance(week) }

  aloft = week.shifts.filter(shift => shift.place == :aloft)
  if makes(method, :allowance_once) and not aloft.is_empty() {
    return [Step { label: "Once for the week", sum: :plus(aloft_allowance) }]
  }

  earning = if makes(method, :allowance_every_shift) {
    week.shifts.filter(shift => shift.place.is_worked)
  } else {
    aloft
  }

  earning.map(shift => {
    place = if shift.place == :aloft { "aloft" } else { "on the ground" }
    Step { label: "{shift.day.short}, {place}", sum: :plus(aloft_allowance), day: shift.day }
  })
}

pub fn holiday(week: Week, method: [Misstep]) -> List<Step> {
  claim if method.is_empty() { total_cents(result) == rulebook.holiday(week) }

  holidays = week.shifts.filter(shift => shift.place == :holiday)
  if makes(method, :holiday_unpaid) { return holidays.map(shift => unpaid(shift, "not worked")) }
  if makes(method, :holiday_past_eight) {
    return holidays.map(shift => whole_day(week, shift, :plain, method))
  }

  holidays.map(shift => standard_day(week, shift, :plain, method))
}

pub fn sick(week: Week, method: [Misstep]) -> List<Step> {
  claim if method.is_empty() { total_cents(result) == rulebook.sick(week) }
  claim every step in result {
    any shift in week.shifts { shift.place == :sick and step.day == shift.day }
  }

  multiple: Multiple = if makes(method, :sick_at_full_rate) { :plain } else { :half }
  var steps = List<Step>()
  for at, shift in week.shifts {
    if shift.place != :sick { continue }
    steps.push(
      if begins_spell(week, at, method) and not makes(method, :waiting_day_paid) {
        unpaid(shift, "waiting day")
      } else {
        standard_day(week, shift, multiple, method)
      }
    )
  }

  steps
}

// A clerk who restarts spells thinks that a new week, or a day with no row, ends one too.
fn begins_spell(week: Week, row: Int, method: [Misstep]) -> Bool {
  restarts = makes(method, :spell_restarted)
  if row == 0 { return restarts or not week.is_sick_since_last_week }

  previous = week.shifts[row - 1]
  is_after_gap = Int(week.shifts[row].day) > Int(previous.day) + 1
  previous.place != :sick or (restarts and is_after_gap)
}

// Pays a shift's first eight hours.
fn standard_day(week: Week, shift: Shift, multiple: Multiple, method: [Misstep]) -> Step {
  minutes = paid_minutes(shift, method)
  cap = if minutes > standard_minutes { first_standard_hours } else { "" }
  shift_step(week, shift, basic_part(minutes), cap, multiple, method)
}

fn whole_day(week: Week, shift: Shift, multiple: Multiple, method: [Misstep]) -> Step {
  shift_step(week, shift, paid_minutes(shift, method), "", multiple, method)
}

// Pays some of a shift's minutes. If that isn't all of them, `which` says so after its times.
inline fn shift_step(
  week: Week,
  shift: Shift,
  minutes: Int,
  which: Str,
  multiple: Multiple,
  method: [Misstep],
) -> Step {
  Step {
    label: "{describe(shift, method)}{which}",
    sum: pay(week, shift.day, minutes, multiple, method),
    day: shift.day,
  }
}

fn unpaid(shift: Shift, reason: Str) -> Step {
  Step { label: "{shift.day.short}, {reason}", sum: :plus(0), day: shift.day }
}

fn pay(week: Week, day: Day, minutes: Int, multiple: Multiple, method: [Misstep]) -> Sum {
  claim if method.is_empty() and minutes % 15 == 0 {
    result.cents() == rulebook.pay(week, day, minutes, multiple.percent)
  }

  :time(read_hours(minutes, method), rate_on(week, day, method), multiple)
}

fn basic_part(minutes: Int) -> Int { min(minutes, standard_minutes) }

fn overtime_part(minutes: Int) -> Int { max(minutes - standard_minutes, 0) }

// To a clerk who counts overtime by the week, a long day is all basic pay until the week is full.
fn basic_by_week(week: Week, shifts: [Shift], method: [Misstep]) -> List<Step> {
  var steps = List<Step>(), room = customary_week_minutes
  for shift in shifts {
    worked = paid_minutes(shift, method)
    minutes = min(worked, room)
    room -= minutes
    cap = if minutes < worked { ", up to {customary_week_minutes / 60} h in the week" } else { "" }
    steps.push(shift_step(week, shift, minutes, cap, :plain, method))
  }

  steps
}

fn overtime_by_week(week: Week, method: [Misstep]) -> List<Step> {
  minutes = week.shifts.filter(is_weekday_work).sum(shift => paid_minutes(shift, method))
  extra = max(minutes - customary_week_minutes, 0)
  [
    Step {
      label: "Mon to Sat is {read_hours(minutes, method)} h, past {customary_week_minutes / 60} h",
      sum: pay(week, :saturday, extra, overtime_multiple(method), method),
    },
  ]
}

fn is_weekday_work(shift: Shift) -> Bool { shift.place.is_worked and shift.day != :sunday }

fn earns_basic(shift: Shift, method: [Misstep]) -> Bool {
  if shift.place == :holiday { return makes(method, :holiday_in_basic) }
  is_weekday_work(shift) and not method.has(Misstep(:shift_left_out, :day(shift.day)))
}

fn paid_minutes(shift: Shift, method: [Misstep]) -> Int {
  if makes(method, :breaks_paid) { shift.end - shift.start } else { shift.paid_minutes() }
}

fn read_hours(minutes: Int, method: [Misstep]) -> Hours {
  if makes(method, :minutes_as_decimals) { return Hours.units(minutes / 60 * 100 + minutes % 60) }
  to_hours(minutes)
}

fn rate_on(week: Week, day: Day, method: [Misstep]) -> Money {
  raise = week.raise else return week.rate
  if makes(method, :raise_all_week) { return raise.rate }
  if makes(method, :raise_ignored) { return week.rate }
  if makes(method, :raise_a_day_late) and day == raise.from { return week.rate }
  week.rate_on(day)
}

fn overtime_multiple(method: [Misstep]) -> Multiple {
  if makes(method, :overtime_at_plain_rate) { return :plain }
  if makes(method, :overtime_doubled) { return :double }
  :time_and_a_half
}

fn sunday_multiple(method: [Misstep]) -> Multiple {
  if makes(method, :sunday_as_weekday) { return :plain }
  if makes(method, :sunday_as_overtime) { return :time_and_a_half }
  :double
}

fn describe(shift: Shift, method: [Misstep]) -> Text {
  times = "{shift.day.short} {clock_time(shift.start)}–{clock_time(shift.end)}"
  if shift.meal_break == 0 or makes(method, :breaks_paid) { return times }
  "{times} less {shift.meal_break} min"
}

// On a correct payslip, a day is paid as work, as a holiday or as a sick day, and never as two.
pub proof fn no_day_is_paid_twice(week: Week, row: Shift) {
  require rulebook.is_in_day_order(week.shifts) and week.shifts.has(row)

  claim if row.place is :holiday | :sick {
    leaves_out(basic(week, []), row.day)
      and leaves_out(overtime(week, []), row.day)
      and leaves_out(sunday(week, []), row.day)
      and leaves_out(allowance(week, []), row.day)
  }

  claim row.place == :holiday or leaves_out(holiday(week, []), row.day)
  claim row.place == :sick or leaves_out(sick(week, []), row.day)

  prove every shift in week.shifts { shift.day != row.day or shift.place == row.place }
}

// Each step is for some other day.
spec fn leaves_out(steps: [Step], day: Day) -> Bool {
  every step in steps { step.day is some(paid) and paid != day }
}
