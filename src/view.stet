// What the screen shows.
import extra/term_ui as ui
import extra/tui { Style }
import ./app { App, Screen }
import ./card
import ./card_file { CardFile, Conflict }
import ./checks_view
import ./floor_view
import ./help_view
import ./keys
import ./playhead
import ./sequence_view
import ./warnings

// A brisk contra tune has 120 beats a minute.
const tick_time = 500ms / playhead.ticks_per_beat

// Any more columns than this go to the floor.
const max_sequence_columns = 66

// A panel's heading has a corner and a space at each end.
const heading_margin = 4

// This runs again after every key or timer, so change the state only inside a handler.
pub fn show(edit app: App) {
  // It never quits with unsaved work, unless it has asked and been told to discard it.
  claim before ui.quit() {
    (last App.has_unsaved_changes(judged) returned false and judged.file.was_looked_at())
      or last App.save returned true
      or (old app.screen is :quitting and ui.is_pressed(key: :char('n')) returned true)
  }

  // Nor does it save over another dance or someone else's change, unless it's been told to.
  claim before CardFile.save(_, _, _, _, given_up) {
    given_up is none
      or (old app.screen is :replacing(_) and ui.is_pressed(key: :char('R')) returned true)
  }

  // The open card stays the one that the caller was last told of.
  claim app.file.path == old app.file.path or CardFile.save(target: :by_title) returned _

  // Ctrl-C still closes the screen. It's noted because a closed terminal ends it in the same way.
  ui.intercept_keys(event => {
    if event is :key(:char('c'), :ctrl) { app.has_pressed_ctrl_c = true }
    false
  })

  match app.screen {
    :composing => {
      main_screen(app)
      keys.handle(edit app)
      if app.transport is not :stopped and ui.every("tick", tick_time) { app.tick() }
    }
    :help => page(edit app.screen, "Help", help_view.page)
    :card =>
      page(edit app.screen, "Calling card", () => ui.text(card.write(app.editor.draft.dance)))
    :retitling(_) => {
      main_screen(app)
      title_dialog(edit app)
    }
    :quitting => {
      main_screen(app)
      quit_dialog(edit app)
    }
    :replacing(conflict) => {
      main_screen(app)
      (heading, message) = question(conflict)
      replace_dialog(edit app, heading, message)
    }
  }
}

fn main_screen(app: App) {
  walked = app.walked()
  found = warnings.find(walked)
  ui.with_size((columns, rows) => ui.row(() => {
    width = min(columns * 5 / 8, max_sequence_columns)
    ui.column(width: :fixed(width), () => {
      sequence_view.show(app, walked, found, width - heading_margin)
      checks_view.show(app, walked, found, width, rows)
    })

    floor_view.show(app, walked, columns - width - heading_margin)
  }))

  help_view.footer(app)
}

// A page that takes the place of the main screen, until it's closed.
fn page(edit screen: Screen, title: Str, content: fn()) {
  ui.panel(
    "{title} · ↑↓ scroll · Esc closes",
    height: :fill,
    padding: (1, 0),
    () => ui.scroll(title, content),
  )
  if ui.is_pressed(:escape) or ui.is_pressed(:char('q')) or ui.is_pressed(:enter) {
    screen = :composing
  }
}

fn title_dialog(edit app: App) {
  ui.dialog("title", "Title", () => {
    if edit app.screen is :retitling(typed)
        and ui.text_input("title", edit typed, placeholder: app.editor.draft.dance.title) {
      app.finish_retitling()
    }

    ui.label("Enter accepts it, and Esc cancels.", style: Style { dim: true })
    if ui.is_pressed(:escape) { app.screen = :composing }
  })
}

fn quit_dialog(edit app: App) {
  ui.dialog("quit", "Save the dance before you go?", () => {
    ui.text("Saving writes it to {app.file.path.display()}.")
    if ui.is_pressed(:char('y'), help: "save and quit") {
      app.screen = :composing
      if app.save(:open_card) { ui.quit() }
    }

    if ui.is_pressed(:char('n'), help: "discard") { ui.quit() }
    if ui.is_pressed(:escape, help: "stay") { app.screen = :composing }
    ui.key_help()
  })
}

// No key of the main screen answers this, since it can come up in the middle of typing.
fn replace_dialog(edit app: App, heading: Str, message: Str) {
  ui.dialog("replace", heading, () => {
    ui.text(message)
    if ui.is_pressed(:char('R'), help: "replace it") { app.replace_file() }
    if ui.is_pressed(:escape, help: "don't save") { app.screen = :composing }
    ui.key_help()
  })
}

// Returns the heading and the message that ask whether to replace a file.
fn question(conflict: Conflict) -> (Text, Text) {
  name = conflict.path.display()
  match conflict.cause {
    :changed_elsewhere => (
      "The file has changed",
      "Something else has written to {name}. Saving would replace that, so copy the file first if "
        + "you want both.",
    )
    :another_dance => (
      "That card holds another dance",
      "Saving would replace the dance in {name}. If you want both, give this one a title of its "
        + "own and save it with A.",
    )
    :name_taken => (
      "Not saved: that name is taken",
      "Something else is already in {name}. Saving would replace that, so give this dance another "
        + "title if you want both.",
    )
  }
}
