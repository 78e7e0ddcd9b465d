// Whole days, which are the unit of a schedule.

// A date in a quilt's time zone, counted from 1970-01-01.
pub type Day = Int

// A run of days that includes both of its ends.
pub data Days { first: Day, last: Day }

pub fn Days.has(self, day: Day) -> Bool { @first <= day <= @last }

pub fn Days.overlaps(self, other: Days) -> Bool { @first <= other.last and other.first <= @last }
