// The dance that's being composed, with its cursor and its history. This module knows nothing about
// warnings, so no warning can stand in the way of an edit.
must only panic explicitly

import ./dance { Dance, Title }
import ./figures { Figure, Kind }
import ./revisions { Revision }

// `cursor` counts the figures above the place where a new one goes. The last of those is the
// selected figure, so none is selected at 0.
pub data Draft { dance: Dance, cursor: Size } where cursor <= dance.figures.size

pub type Edit =
  | insert(Kind)
  | remove
  | revise(Revision)
  | move_up
  | move_down
  | retitle(Title)
  | clear

pub fn Draft.selected(self) -> Figure? { @dance.figures.get(@cursor - 1) }

// Returns the draft after the edit, or none if there's nothing for the edit to change.
fn Draft.edited(self, change: Edit) -> Draft? {
  // Any figure can go anywhere, and the figures around it are kept.
  claim if change is :insert(kind) {
    result is some(draft)
      and draft.dance.figures
        == @dance.figures[..@cursor] + [kind.figure_after(@selected())] + @dance.figures[@cursor..]
  }

  // Any figure can be removed, and no other goes with it.
  claim if change is :remove and @cursor > 0 {
    result is some(draft)
      and draft.dance.figures == @dance.figures[..@cursor - 1] + @dance.figures[@cursor..]
  }

  var dance = @dance, cursor = @cursor
  match change {
    :insert(kind) => {
      dance.figures.insert(cursor, kind.figure_after(@selected()))
      cursor += 1
    }
    :remove => {
      if cursor == 0 { return none }
      cursor -= 1
      dance.figures.remove(cursor)
    }
    :revise(revision) => {
      revised = try revisions.revised(try @selected(), revision)
      dance.figures[cursor - 1] = revised
    }
    :move_up => {
      if cursor < 2 { return none }
      cursor -= 1
      dance.figures.swap(cursor - 1, cursor)
    }
    :move_down => {
      if cursor == 0 or cursor == dance.figures.size { return none }
      dance.figures.swap(cursor - 1, cursor)
      cursor += 1
    }
    :retitle(title) => dance.title = title
    :clear => (dance, cursor) = (Dance {}, 0)
  }

  Draft { dance, cursor }
}

pub type Editor {
  pub readonly draft: Draft,
  undone: List<Frozen<Draft>> = [],
  earlier: List<Frozen<Draft>> = [],
}

pub fn Editor.new(take dance: Dance) -> Editor { Editor { draft: Draft { dance, cursor: 0 } } }

// Returns false if there's nothing for the edit to change.
pub fn Editor.apply(edit self, change: Edit) -> Bool {
  claim result == (old @draft.edited(change) is not none)
  claim @draft == (old @draft.edited(change) else old @draft)

  edited = @draft.edited(change) else return false
  @earlier.push(Frozen.of(replace(edit @draft, edited)))
  @undone.clear()
  true
}

// Moves the cursor, if that's a place in the dance.
pub fn Editor.select(edit self, cursor: Int) {
  if 0 <= cursor <= @draft.dance.figures.size { @draft.cursor = cursor }
}

pub fn Editor.undo(edit self) -> Bool {
  restored = @earlier.pop() else return false
  @undone.push(Frozen.of(replace(edit @draft, restored.value)))
  true
}

pub fn Editor.redo(edit self) -> Bool {
  restored = @undone.pop() else return false
  @earlier.push(Frozen.of(replace(edit @draft, restored.value)))
  true
}
