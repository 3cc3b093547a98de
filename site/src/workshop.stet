// The drawing, its settings, and the coaster that follows from them. They're kept in the page's
// address too, so that they outlast a reload and can be sent to a friend.
import browser
import router
import extra/undo
import widgets/toasts
import ./coaster { Coaster }
import ./link { Design, Limit }
import ./listing { Listing }
import ./notes { Note, notes_for }
import ./outline { Outline }
import ./ride
import ./samples { Sample }
import ./sketch { Sketch }

// What an address with no link in it shows.
fn first_design() -> Design {
  Design { drawing: Sample.loops.drawing(), limit: 10, has_close_calls: true }
}

pub var drawing = first_design().drawing
pub var limit: Limit = first_design().limit
pub var has_close_calls = first_design().has_close_calls

var history = undo.History<Sketch>.new()
pub live can_undo = @history.can_undo()
pub live can_redo = @history.can_redo()

live shape = Outline(@drawing)
pub live built = Coaster(@shape, @limit * 1000, has_close_calls: @has_close_calls)
pub live notes = notes_for(@built)
pub live listed = Listing(@notes)

// The notes that have a row and a marker. Both are numbered by the position here.
pub live numbered = @listed.rows.map(row => row.note)

// The open lines of small bends, each by the number of the row above it, which is 0 for the top.
pub var open_lines = Set<Int>()

pub type Entry = row(position: Int) | small_bend(Note)

// What the pointer or the focus is on in the list.
pub var pointed: Entry? = none

pub live pointed_note: Note? = match @pointed {
  some(:row(position)) => @numbered.get(position)
  some(:small_bend(note)) => note
  none => none
}

live code =
  link.encode(Design { drawing: @drawing, limit: @limit, has_close_calls: @has_close_calls })

pub fn point_at(entry: Entry?) { @pointed = entry }

pub fn open_or_close(line: Int) {
  if @open_lines.swap_remove(line) { stop_pointing_at_small_bend() } else { @open_lines.add(line) }
}

fn close_lines() {
  @open_lines.clear()
  stop_pointing_at_small_bend()
}

// A bend that's taken off the page doesn't hear the pointer or the focus leave it.
fn stop_pointing_at_small_bend() {
  if @pointed is some(:small_bend(_)) { @pointed = none }
}

pub fn build(take chosen: Sketch) {
  if chosen != @drawing { @history.record(@drawing) }
  @drawing = chosen
  present()
}

pub fn undo_drawing() {
  if @history.undo(edit @drawing) { present() }
}

pub fn redo_drawing() {
  if @history.redo(edit @drawing) { present() }
}

pub fn set_limit(meters: Limit) {
  @limit = meters
  close_lines()
  keep_in_address()
  ride.restart()
}

pub fn set_close_calls(has_close_calls: Bool) {
  @has_close_calls = has_close_calls
  close_lines()
  keep_in_address()
  ride.restart()
}

fn present() {
  @pointed = none
  close_lines()
  keep_in_address()
  ride.unveil()
}

// The address is the only copy that outlasts the page, so this mustn't be put off. The router
// keeps within the browser's limit on changes of address.
fn keep_in_address() { router.replace("#{@code}") }

task follow_address {
  restart on router.url

  found = if router.fragment().is_empty() {
    some(first_design())
  } else {
    link.decode(router.fragment())
  }

  if found is some(design) {
    if link.encode(design) == @code { return }
    @limit = design.limit
    @has_close_calls = design.has_close_calls
    build(design.drawing)
  } else {
    toasts.show("That link has no coaster in it. Part of it may be missing.", kind: :warning)
    keep_in_address()
  }
}

pub action copy_link() {
  skip if running

  (page, _) = router.url.cut('#')
  if await Clipboard.write("{window.origin}{page}#{@code}") {
    toasts.show("Link copied. Send it to a friend!", kind: :success)
  } else {
    toasts.show("This browser wouldn't copy it. Copy the page's address instead.", kind: :warning)
  }
}
