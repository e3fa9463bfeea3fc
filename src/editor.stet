// The dance that's being composed, with its cursor and its history. This module knows nothing about
// warnings, so no warning can stand in the way of an edit.
must only panic explicitly

import ./dance { Dance, DanceId, Title, first_id }
import ./figures { Figure, Kind }
import ./revisions { Revision }

// `cursor` counts the figures above the place where a new one goes. The last of those is the
// selected figure, so none is selected at 0.
pub data Draft { id: DanceId, dance: Dance, cursor: Size } where cursor <= dance.figures.size

pub type Edit =
  | insert(Kind)
  | remove
  | revise(Revision)
  | move_up
  | move_down
  | retitle(Title)
  | change_line_up
  | begin_another

pub fn Draft.selected(self) -> Figure? { @dance.figures.get(@cursor - 1) }

// Returns the draft after the edit, or none if there's nothing for the edit to change.
pub fn Draft.edited(self, change: Edit, unused_id: DanceId) -> Draft? {
  // Another dance gets an id of its own, and any other edit leaves it the same dance.
  claim if result is some(draft) {
    draft.id == (if change is :begin_another { unused_id } else { @id })
  }

  // Any figure can go anywhere, and the figures around it are kept.
  claim if change is :insert(kind) {
    result is some(draft)
      and draft.dance.figures
        == @dance.figures[..@cursor] + [kind.figure_after(@selected())] + @dance.figures[@cursor..]
  }

  // Any figure can be removed, and no other goes with it.
  claim if change is :remove and @cursor > 0 {
    result is some(draft)
      and draft.dance.figures == @dance.figures[..@cursor - 1] + @dance.figures[@cursor..]
  }

  // Any figure can trade places with the one above or below it, and stays selected.
  claim if change is :move_up and @cursor > 1 {
    result is some(draft)
      and draft.cursor == @cursor - 1
      and is_swapped(@dance, draft.dance, @cursor - 2)
  }

  claim if change is :move_down and 0 < @cursor < @dance.figures.size {
    result is some(draft)
      and draft.cursor == @cursor + 1
      and is_swapped(@dance, draft.dance, @cursor - 1)
  }

  // Whether a figure can be adjusted depends on that figure alone, and no other changes with it.
  claim if change is :revise(revision)
      and @selected() is some(figure)
      and revisions.revised(figure, revision) is some(revised) {
    result is some(draft)
      and draft.dance.figures
        == @dance.figures[..@cursor - 1] + [revised] + @dance.figures[@cursor..]
  }

  claim if change is :retitle(title) {
    result is some(draft) and draft.dance == Dance { ..@dance, title }
  }

  claim if change is :change_line_up {
    result is some(draft) and draft.dance == Dance { ..@dance, line_up: @dance.line_up.next() }
  }

  claim if change is not :change_line_up | :begin_another and result is some(draft) {
    draft.dance.line_up == @dance.line_up
  }

  claim if change is :begin_another { result is some(draft) and draft.dance == Dance {} }
  claim if change is not :retitle(_) | :begin_another and result is some(draft) {
    draft.dance.title == @dance.title
  }

  // Only beginning another dance touches the notes.
  claim if change is not :begin_another and result is some(draft) {
    draft.dance.notes == @dance.notes
  }

  var id = @id, dance = @dance, cursor = @cursor
  match change {
    :insert(kind) => {
      dance.figures.insert(cursor, kind.figure_after(@selected()))
      cursor += 1
    }
    :remove => {
      if cursor == 0 { return none }
      cursor -= 1
      dance.figures.remove(cursor)
    }
    :revise(revision) => {
      revised = try revisions.revised(try @selected(), revision)
      dance.figures[cursor - 1] = revised
    }
    :move_up => {
      if cursor < 2 { return none }
      cursor -= 1
      dance.figures.swap(cursor - 1, cursor)
    }
    :move_down => {
      if cursor == 0 or cursor == dance.figures.size { return none }
      dance.figures.swap(cursor - 1, cursor)
      cursor += 1
    }
    :retitle(title) => dance.title = title
    :change_line_up => dance.line_up = dance.line_up.next()
    :begin_another => (id, dance, cursor) = (unused_id, Dance {}, 0)
  }

  Draft { id, dance, cursor }
}

// Whether the figure at `upper` and the one below it have traded places, and no others have moved.
spec fn is_swapped(before: Dance, after: Dance, upper: Int) -> Bool {
  after.figures.size == before.figures.size and every i in 0..before.figures.size {
    after.figures.get(i)
      == before.figures.get(if i == upper { i + 1 } else if i == upper + 1 { upper } else { i })
  }
}

pub type Editor {
  pub readonly draft: Draft,
  undone: List<Frozen<Draft>> = [],
  earlier: List<Frozen<Draft>> = [],
  // Undo doesn't take this back, since a dance that redo can no longer reach may still have a card.
  pub readonly unused_id: DanceId = first_id + 1,
}
  // No dance has ever had that id.
  claim @draft.id < @unused_id
  claim every draft in @earlier { draft.id < @unused_id }
  claim every draft in @undone { draft.id < @unused_id }
  claim every method { @unused_id >= old @unused_id }

pub fn Editor.new(take dance: Dance) -> Editor {
  Editor { draft: Draft { id: first_id, dance, cursor: 0 } }
}

// The drafts that undo and redo would bring back.
pub spec fn Editor.previous(self) -> Draft? { (try @earlier.last()).value }
pub spec fn Editor.next(self) -> Draft? { (try @undone.last()).value }

// Returns false if there's nothing for the edit to change.
pub fn Editor.apply(edit self, change: Edit) -> Bool {
  claim result == (old @draft.edited(change, @unused_id) is not none)
  claim @draft == (old @draft.edited(change, @unused_id) else old @draft)
  claim if result { @previous() == old @draft and @next() is none }

  edited = @draft.edited(change, @unused_id) else return false
  if edited.id == @unused_id { @unused_id += 1 }
  @earlier.push(Frozen.of(replace(edit @draft, edited)))
  @undone.clear()
  true
}

// Moves the cursor, if that's a place in the dance.
pub fn Editor.select(edit self, cursor: Int) {
  if 0 <= cursor <= @draft.dance.figures.size { @draft.cursor = cursor }
}

pub fn Editor.undo(edit self) -> Bool {
  claim @draft == (old @previous() else old @draft)
  claim if result { @next() == old @draft }

  restored = @earlier.pop() else return false
  @undone.push(Frozen.of(replace(edit @draft, restored.value)))
  true
}

pub fn Editor.redo(edit self) -> Bool {
  claim @draft == (old @next() else old @draft)
  claim if result { @previous() == old @draft }

  restored = @undone.pop() else return false
  @earlier.push(Frozen.of(replace(edit @draft, restored.value)))
  true
}
