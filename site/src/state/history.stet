// The sketchbooks that Undo and Redo can bring back.
import extra/undo { History }
import ../rules/sketchbook { Sketchbook }

const undo_steps = 100

var steps = History<Sketchbook>.new(max_steps: undo_steps)

pub live can_undo = @steps.can_undo()
pub live can_redo = @steps.can_redo()

internal fn record(before: Sketchbook) { @steps.record(before) }
internal fn clear() { @steps.clear() }

// Each takes a step from the open sketchbook, and gives the one to put in its place, if any.
internal fn back_from(take book: Sketchbook) -> Sketchbook? {
  if @steps.undo(edit book) { book } else { none }
}

internal fn forward_from(take book: Sketchbook) -> Sketchbook? {
  if @steps.redo(edit book) { book } else { none }
}
