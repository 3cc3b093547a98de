// The drawing, its settings, and the coaster that follows from them. They're kept in the page's
// address too, so that they outlast a reload and can be sent to a friend.
import browser
import router
import extra/undo
import widgets/toasts
import ./coaster { Coaster }
import ./link { Design, Limit }
import ./list_state
import ./listing { Listing }
import ./notes { notes_for }
import ./outline { Outline }
import ./ride
import ./samples { Sample }
import ./sketch { Sketch }

// What an address with no link in it shows.
fn first_design() -> Design {
  Design { drawing: Sample.loops.drawing(), limit: 10, has_close_calls: true }
}

pub var drawing = first_design().drawing
pub var limit: Limit = first_design().limit
pub var has_close_calls = first_design().has_close_calls

var history = undo.History<Sketch>.new()
pub live can_undo = @history.can_undo()
pub live can_redo = @history.can_redo()

live shape = Outline(@drawing)
pub live built = Coaster(@shape, @limit * 1000, has_close_calls: @has_close_calls)
pub live notes = notes_for(@built)
pub live listed = Listing(@notes)

// The notes that have a row and a marker. Both are numbered by the position here.
pub live numbered = @listed.rows.map(row => row.note)

live code =
  link.encode(Design { drawing: @drawing, limit: @limit, has_close_calls: @has_close_calls })

pub fn build(take chosen: Sketch) {
  if chosen != @drawing { @history.record(@drawing) }
  @drawing = chosen
  present()
}

pub fn undo_drawing() {
  if @history.undo(edit @drawing) { present() }
}

pub fn redo_drawing() {
  if @history.redo(edit @drawing) { present() }
}

pub fn set_limit(meters: Limit) {
  @limit = meters
  start_over()
}

pub fn set_close_calls(has_close_calls: Bool) {
  @has_close_calls = has_close_calls
  start_over()
}

// Only a new drawing is unveiled, and not a change of its settings.
fn present() {
  list_state.point_at(none)
  start_over()
  ride.unveil()
}

// This follows every change to the drawing or its settings.
fn start_over() {
  list_state.close_lines()
  keep_in_address()
  ride.restart()
}

// The address is the only copy that outlasts the page, so this mustn't be put off. The router
// keeps within the browser's limit on changes of address.
fn keep_in_address() { router.replace("#{@code}") }

task follow_address {
  restart on router.url

  found = if router.fragment().is_empty() {
    some(first_design())
  } else {
    link.decode(router.fragment())
  }

  if found is some(design) {
    if link.encode(design) == @code { return }
    @limit = design.limit
    @has_close_calls = design.has_close_calls
    build(design.drawing)
  } else {
    toasts.show("That link has no coaster in it. Part of it may be missing.", kind: :warning)
    keep_in_address()
  }
}

pub action copy_link() {
  skip if running

  (page, _) = router.url.cut('#')
  if await Clipboard.write("{window.origin}{page}#{@code}") {
    toasts.show("Link copied. Send it to a friend!", kind: :success)
  } else {
    toasts.show("This browser wouldn't copy it. Copy the page's address instead.", kind: :warning)
  }
}
