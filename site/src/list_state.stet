// What's open in the list, and what's pointed at. A row is always known by its position, which
// counts from 0, and is one less than the number that's shown.
import ./notes { Note }

// A line of small bends is at the top of the list, or under a row.
pub type Line = top | under(position: Int)

pub type Entry = row(position: Int) | small_bend(Note)

pub var open_lines = Set<Line>()

// What the pointer or the focus is on.
pub var pointed: Entry? = none

pub fn point_at(entry: Entry?) { @pointed = entry }

pub fn open_or_close(line: Line) {
  if @open_lines.swap_remove(line) { stop_pointing_at_small_bend() } else { @open_lines.add(line) }
}

pub fn close_lines() {
  @open_lines.clear()
  stop_pointing_at_small_bend()
}

// A bend that's taken off the page doesn't hear the pointer or the focus leave it.
fn stop_pointing_at_small_bend() {
  if @pointed is some(:small_bend(_)) { @pointed = none }
}
