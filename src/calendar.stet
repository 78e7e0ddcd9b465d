// Whole days, which are the unit of a schedule.
import time { Date }
import zone { Zone }

// A date in a quilt's time zone, counted from 1970-01-01.
pub type Day = Int

pub fn date_of(day: Day) -> Date { Date.from_day_number(day) }

pub fn day_at(local: Zone, moment: Moment) -> Day { local.to_local(moment).date.day_number() }

// The midnight at which the next day begins.
pub fn end_of(local: Zone, day: Day) -> Moment { local.start_of_day(date_of(day + 1)) }

// A run of days that includes both of its ends.
pub data Days { first: Day, last: Day }

pub fn Days.count(self) -> Int { @last - @first + 1 }

pub fn Days.has(self, day: Day) -> Bool { @first <= day <= @last }

pub fn Days.overlaps(self, other: Days) -> Bool { @first <= other.last and other.first <= @last }

// Whether these would overlap if each went on for `extra` more days. Stored boards are tested with
// this as they're loaded, so it mustn't overflow.
pub fn Days.overlaps_if_extended(self, other: Days, extra: Int) -> Bool {
  @first <= i128(other.last) + extra and other.first <= i128(@last) + extra
}

// Whether the `length` days from the first of these on are all free.
pub spec fn Days.begins_with_run_of(self, free_days: [Day], length: Int) -> Bool {
  every day in @first..@first + length { free_days.has(day) }
}

// Whether these are exactly `length` days, and all of them free.
pub spec fn Days.is_run_of(self, free_days: [Day], length: Int) -> Bool {
  @last - @first + 1 == length and @begins_with_run_of(free_days, length)
}

// Every run of `length` consecutive days among `free_days`, earliest first.
pub fn runs(free_days: [Day], length: Int) -> List<Days> {
  require length >= 1
  claim every run in result { run.is_run_of(free_days, length) }

  var days = free_days.sorted(), found = List<Days>()
  days.dedup()
  for end in length - 1..days.size {
    run = Days { first: days[end - (length - 1)], last: days[end] }
    if run.last - run.first == length - 1 {
      proof has_no_gap(days, end - (length - 1), end)
      found.push(run)
    }
  }

  found
}

// Days that only go up are at least as far apart as their places, and more if one is skipped.
proof fn has_no_gap(days: [Day], start: Int, end: Int) {
  require 0 <= start <= end < days.size, every at in 1..days.size { days[at - 1] < days[at] }
  claim days[end] - days[start] >= end - start
  claim if days[end] - days[start] == end - start {
    every day in days[start]..=days[end] { days.has(day) }
  }

  if start < end { has_no_gap(days, start, end - 1) }
}

expect runs([], 1) == []
expect runs([1, 3, 3], 3) == []
expect runs([7, 2, 1, 3, 2], 2) == [Days { first: 1, last: 2 }, Days { first: 2, last: 3 }]
