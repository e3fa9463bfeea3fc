// The dance that's being composed, and what the caller can do to it. This module knows nothing
// about the screen.
import ./figures { Figure, Kind }

// `cursor` counts the figures above the place where a new one goes. The last of those is the
// selected figure, so none is selected at 0.
pub type App { pub readonly figures: List<Figure> = [], pub readonly cursor: Size = 0 }
  claim @cursor <= @figures.size

pub fn App.new() -> App { App {} }

pub fn App.selected(self) -> Figure? { @figures.get(@cursor - 1) }

pub fn App.insert(edit self, kind: Kind) {
  @figures.insert(@cursor, kind.figure_after(@selected()))
  @cursor += 1
}
