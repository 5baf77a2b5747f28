// When the farm starts, and when the shots are due. Like a listing's times, these have no zone.
import json { Json }
import time
import zone
import ./amounts { duration_text }

pub data Night { start: Moment? = none, deliver_by: Moment? = none }
pub Night is Json

// The seconds from the start to delivery, if there's a delivery time that can be used.
pub fn Night.length(self) -> Size? {
  claim match (@start, @deliver_by) {
    (some(start), some(end)) if start < end => result == (end.ms() - start.ms()) / 1000
    else => result is none
  }

  (start, end) = (try @start, try @deliver_by)
  if start < end { (end.ms() - start.ms()) / 1000 } else { none }
}

// Why the delivery time isn't used, if there's one that isn't.
pub fn Night.problem(self) -> Text? {
  if @deliver_by is none or @length() is not none { return none }
  fault = if @start is none { "needs a Start" } else { "has to be later than Start" }
  "Deliver by {fault}, so this is planned with no delivery time."
}

// How many minutes into its day the start is, or 0 if there's none.
pub fn Night.start_minute(self) -> Int {
  start = @start else return 0
  (start.ms() / 60_000).floor_mod(1440)
}

// Writes "23:46" or "10 Jan 00:32", or else "1h 32m" if there's no start.
pub fn Night.time_text(self, minutes: Int) -> Text {
  clock = @clock_text(minutes) else return duration_text(minutes * 60)
  if @date_text(minutes) is some(date) { "{date} {clock}" } else { clock }
}

pub fn Night.clock_text(self, minutes: Int) -> Text? {
  zone.format("%H:%M", (try @start) + 1m * minutes)
}

// This is none on the day of the start.
pub fn Night.date_text(self, minutes: Int) -> Text? {
  start = try @start
  moment = start + 1m * minutes
  if time.date(moment) == time.date(start) { none } else { zone.format("%-d %b", moment) }
}
