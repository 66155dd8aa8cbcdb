import locale

// A deadline is given exactly, since a relative time rounds down, and calls 47 hours "1 day".
pub fn deadline(at: Moment) -> Text {
  "{locale.moment_date(at, :month_and_day)}, {locale.moment_time(at)}"
}
