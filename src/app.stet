// The state of the interface, and what the caller can do to it. This module knows nothing about the
// screen.
//
// The cursor and the playhead move together. Selecting a figure shows the floor at its end, and
// playing selects the figure that's being danced.
import io
import ./card_file { CardFile, Conflict, NoName, Target }
import ./dance { Dance, DanceId }
import ./editor { Edit, Editor }
import ./hall { Couples }
import ./legs { Dancer }
import ./playhead { Playhead, ticks_per_beat }
import ./scene
import ./walkthrough { Walkthrough }
import ./warnings { Warning }

// A preview plays until the selected figure ends.
pub type Transport = stopped | previewing | playing

pub type Screen = composing | help | card | retitling(Text) | quitting | replacing(Conflict)

pub data App {
  editor: Editor,
  file: CardFile,
  screen: Screen = :composing,
  now: Playhead = Playhead {},
  transport: Transport = :stopped,
  couples: Couples = 4,
  followed: Dancer = Dancer { couple: 1, role: :lark },
  // Which warning Tab last went to, until the selection changes.
  chosen_warning: Size? = none,
  // A message that's shown until the next key.
  notice: Text = "",
  has_pressed_ctrl_c: Bool = false,
}

pub fn App.new(take file: CardFile) -> App {
  claim result.dance() == file.saved and result.file.path == file.path
  claim result.dance_id() == dance.first_id

  App { editor: Editor.new(file.saved), file }
}

pub fn App.dance(self) -> read Dance { @editor.draft.dance }
fn App.dance_id(self) -> DanceId { @editor.draft.id }
pub fn App.cursor(self) -> Size { @editor.draft.cursor }

pub fn App.walked(self) -> Walkthrough {
  claim result.line_up == @dance().line_up

  walkthrough.walk(@dance().figures, @dance().line_up)
}

// This goes by what was last seen of the file, which will do for the screen, but not for leaving.
pub fn App.has_unsaved_changes(self) -> Bool {
  claim result or (@dance() == @file.saved and @file.holds(@dance()))

  not @file.holds(@dance())
}

// Whether leaving now would lose the dance. This reads the card again, since it may have gone.
pub fn App.would_lose_dance(edit self) -> Bool {
  claim result == @has_unsaved_changes() and @file.was_looked_at()
  claim identical(self, App { ..old self, file: @file })

  @file.look_again()
  @has_unsaved_changes()
}

// Returns whether the dance was saved. If it wasn't, the notice says why, or the caller is asked
// whether to replace what the file holds.
pub fn App.save(edit self, target: Target, given_up: Conflict? = none) -> Bool {
  claim CardFile.save called
  claim before CardFile.save(file, saving_to, current, id, _) {
    file.path == old @file.path
      and saving_to == target
      and current == old @dance()
      and id == old @dance_id()
  }

  claim @editor == old @editor

  // The caller is told that it was saved only if it was, and in the file that's now open.
  claim result == (CardFile.save returned _)
  claim if result {
    @notice == "Saved the calling card in {@file.path.display()}." and not @has_unsaved_changes()
  } else {
    @file.path == old @file.path and (@notice == old @notice or @notice.starts_with("Not saved"))
  }

  @file.save(target, @editor.draft.dance, @dance_id(), given_up) catch e {
    match e {
      NoName(_) => @notice = "Not saved: the title needs a letter or a digit."
      io.Error(error) if target is :open_card => @notice = "Not saved: {error}"
      io.Error(error) if error.reason is :invalid =>
        @notice = "Not saved: {error.reason}. The title may be too long for a file's name."
      // The reason comes first, since a long title's path would push it off the screen.
      io.Error(error) => @notice = "Not saved: {error.reason}: {error.path}"
      Conflict(conflict) => @screen = :replacing(conflict)
    }

    return false
  }

  @notice = "Saved the calling card in {@file.path.display()}."
  true
}

// Tries the save again, and this time it may replace what the caller was asked about.
pub fn App.replace_file(edit self) {
  :replacing(conflict) = replace(edit @screen, :composing) else panic("the caller was asked")
  _ = @save(conflict.cause.target, conflict)
}

// Returns the ticks at which the selected figure starts and ends.
fn App.selected_ticks(self) -> (Size, Size) {
  walked = @walked()
  step = walked.steps.get(@cursor() - 1) else return (0, 0)
  (step.start * ticks_per_beat, step.end() * ticks_per_beat)
}

// Goes back to the first round, since that's the one whose dancers the warnings name.
fn App.show_selected(edit self) {
  @now = Playhead { tick: @selected_ticks().1 }
  @chosen_warning = none
  @transport = :stopped
}

pub fn App.select(edit self, cursor: Int) {
  claim @dance() == old @dance()
  claim if 0 <= cursor <= @dance().figures.size { @cursor() == cursor }

  @editor.select(cursor)
  @show_selected()
}

pub fn App.apply(edit self, change: Edit) {
  // The edit is made just as the editor would make it, whatever else is true of the dance.
  claim @editor.draft
    == (old @editor.draft.edited(change, @editor.unused_id) else old @editor.draft)
  claim if @editor.draft != old @editor.draft { @editor.previous() == old @editor.draft }

  if not @editor.apply(change) {
    @notice = if @editor.draft.selected() is some(figure) {
      "{figure.call()} can't change that way."
    } else {
      "No figure is selected."
    }

    return
  }

  @show_selected()
  if change is :insert(_) | :revise(_) { @preview() }
}

// A blank title leaves the old one.
pub fn App.finish_retitling(edit self) {
  claim if old @screen is :retitling(typed) and dance.title_from(typed) is some(title) {
    @dance() == Dance { ..old @dance(), title }
  }

  if @screen is :retitling(typed) and dance.title_from(typed) is some(title) {
    @apply(:retitle(title))
  }

  @screen = :composing
}

pub fn App.undo(edit self) {
  claim @editor.draft == (old @editor.previous() else old @editor.draft)

  if @editor.undo() { @show_selected() } else { @notice = "There's nothing to undo." }
}

pub fn App.redo(edit self) {
  claim @editor.draft == (old @editor.next() else old @editor.draft)

  if @editor.redo() { @show_selected() } else { @notice = "There's nothing to redo." }
}

// There may be no room for all the warnings, so the list starts at the selected figure's.
pub fn App.first_warning(self, found: [Warning]) -> Size {
  @chosen_warning else found.find_where(warning => warning.figure == @cursor() - 1) else 0
}

pub fn App.next_warning(edit self) {
  found = warnings.find(@walked())
  if found.is_empty() { return }
  index = match @chosen_warning {
    some(chosen) => (chosen + 1) % found.size
    none =>
      found.find_where(warning => warning.figure is some(figure) and figure + 1 >= @cursor()) else 0
  }

  @select(if found[index].figure is some(figure) { figure + 1 } else { @dance().figures.size })
  @chosen_warning = index
}

fn App.go_to(edit self, moment: Playhead) {
  @now = moment
  @chosen_warning = none
  @editor.select(if moment.step_index(@walked()) is some(index) { index + 1 } else { 0 })
}

pub fn App.preview(edit self) {
  if @cursor() == 0 { return }
  @now.tick = @selected_ticks().0 + 1
  @transport = :previewing
}

// From the end of a round, where composing leaves the playhead, this starts again at the top of
// that round. Once the last round is over, it starts from the first.
pub fn App.play_or_stop(edit self) {
  if @transport is :playing {
    @transport = :stopped
    return
  }

  if @cursor() == @dance().figures.size
      and (@transport is :previewing or @now.tick == @selected_ticks().1) {
    is_over = @now.next_tick(@walked(), @couples) is none
    @go_to(Playhead { round: if is_over { 0 } else { @now.round } })
  }

  @transport = :playing
}

pub fn App.tick(edit self) {
  claim @dance() == old @dance()

  if @transport is :previewing and @now.tick == @selected_ticks().1 {
    @transport = :stopped
  } else {
    @advance_to(@now.next_tick(@walked(), @couples))
  }
}

// Goes to a later moment, or stops and says why there's none.
fn App.advance_to(edit self, later: Playhead?) {
  if later is some(moment) { return @go_to(moment) }
  @transport = :stopped
  @notice = if @walked().end.has_progressed() {
    "That's the last round, which brings everyone home."
  } else {
    "There's no second round until the dance progresses."
  }
}

pub fn App.step_forward(edit self) {
  @transport = :stopped
  @advance_to(@now.next_beat(@walked(), @couples))
}

pub fn App.step_back(edit self) {
  @transport = :stopped
  if @now.previous_beat(@walked()) is some(earlier) { @go_to(earlier) }
}

pub fn App.next_round(edit self) { @advance_to(@now.next_round(@walked(), @couples)) }

pub fn App.previous_round(edit self) {
  if @now.round > 0 { @now.round -= 1 }
}

pub fn App.follow_next(edit self) {
  dancers = scene.dancers(@couples)
  index = dancers.find(@followed) else panic("the followed dancer is in the hall")
  @followed = dancers[(index + 1) % dancers.size]
}

// Adds a couple to the hall, or goes back to the smallest. The rounds start over.
pub fn App.resize_hall(edit self) {
  @couples = Couples.of(@couples + 1) else 4
  if @followed.couple > @couples { @followed.couple = 1 }
  @now.round = 0
}
