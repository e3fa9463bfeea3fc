// The overhead view of the two lines, with the band at the top.
import math { tau }
import extra/term_ui as ui
import extra/tui { Frame, Style }
import ./app { App }
import ./dots { Dots, whole }
import ./legs { Dancer }
import ./playhead { Playhead, ticks_per_beat }
import ./point { Point }
import ./scene { Sighting }
import ./timing
import ./walkthrough { Walkthrough }

const couple_colors: [tui.Color; 6] = [:cyan, :yellow, :green, :magenta, :blue, :white]
const arrows = ["→", "↘", "↓", "↙", "←", "↖", "↑", "↗"]

// The middle of a cell is on the edge between two dots, where rounding would make lines wobble.
const within_cell = 0.55

// Turns a place in the hall into a position in the frame.
data Camera { top_middle: Point, scale: Point }

// The dancers stray a little beyond the first and last rows and the two lines, so that's allowed
// for.
fn Camera.new(frame: Frame, couples: Int) -> Camera {
  length = F64(2 * (couples - 1))

  // Rows of the hall are a whole number of lines apart, so that they look evenly spaced.
  down = (((F64(frame.rows) - 1.0) / (length + 1.0) * 2.0).floor() / 2.0).clamp(0.5, 4.0)
  across = ((F64(frame.columns) - 4.0) / 4.0).clamp(1.0, 3.0 * max(down, 2.0))
  margin = ((F64(frame.rows) - length * down) / 2.0).floor()
  Camera {
    top_middle: Point { x: F64(frame.columns / 2) + within_cell, y: margin + within_cell },
    scale: Point { x: across.floor(), y: down },
  }
}

fn Camera.position(self, at: Point) -> Point {
  @top_middle.plus(Point { x: at.x * @scale.x, y: at.y * @scale.y })
}

pub fn show(app: App, walked: Walkthrough, heading_columns: Int) {
  ui.panel(title(app, walked, heading_columns), width: :fill, height: :fill, () => {
    ui.canvas((edit frame) => draw_floor(edit frame, app, walked))
    ui.label(following(app, walked), style: Style { color: color_of(app.followed) }, align: :center)
  })
}

// The beat's place in the tune is left out if there's no room for it.
fn title(app: App, walked: Walkthrough, columns: Int) -> Text {
  round = "Round {app.now.round + 1}/{playhead.rounds(walked, app.couples)}"
  if app.now.tick == 0 { return "{round}, lined up" }
  brief = "{round}, beat {app.now.beat()}"
  full = "{brief}, {timing.place_in_tune(app.now.beat() - 1)}"
  if full.size <= columns { full } else { brief }
}

fn following(app: App, walked: Walkthrough) -> Text {
  post = scene.find(app.followed, walked, app.couples, app.now).post
  name = app.followed.name()
  if post.is_out(app.couples) {
    return "{name} waits at the {if post.is_one { "bottom" } else { "top" }}"
  }

  "{name} is a {if post.is_one { "one, going down" } else { "two, going up" }}"
}

fn color_of(dancer: Dancer) -> tui.Color { couple_colors[dancer.couple - 1] }

fn draw_floor(edit frame: Frame, app: App, walked: Walkthrough) {
  camera = Camera(frame, app.couples)
  frame.put(frame.columns / 2 - 4, 0, "♪ band ♪", Style { dim: true })
  trail(app, walked, camera).draw(edit frame, Style { color: color_of(app.followed), dim: true })

  // The followed dancer is drawn last, so as never to be hidden.
  dancers = scene.dancers(app.couples).sorted_by(dancer => dancer == app.followed)
  sightings = dancers.map(dancer => scene.find(dancer, walked, app.couples, app.now))
  var arms = Dots.new()
  for seen in sightings {
    if seen.pose.hand is some(hand) {
      arms.add_line(camera.position(seen.pose.at), camera.position(hand))
    }
  }

  arms.draw(edit frame, Style {})
  for index, dancer in dancers {
    draw_dancer(edit frame, camera, app, dancer, sightings[index])
  }
}

// The way that the followed dancer has come since the figure began.
fn trail(app: App, walked: Walkthrough, camera: Camera) -> Dots {
  var path = Dots.new()
  index = app.now.step_index(walked) else return path
  var previous: Point? = none
  for tick in walked.steps[index].start * ticks_per_beat..=app.now.tick {
    seen = scene.find(app.followed, walked, app.couples, Playhead { ..app.now, tick })
    at = camera.position(seen.pose.at)
    path.add_line(previous else at, at)
    previous = at
  }

  path
}

fn draw_dancer(edit frame: Frame, camera: Camera, app: App, dancer: Dancer, seen: Sighting) {
  at = camera.position(seen.pose.at)
  (column, row) = (whole(at.x) - 1, whole(at.y))
  eighths = whole(seen.pose.facing.y.atan2(seen.pose.facing.x) / tau * 8.0 + 0.5)
  label =
    "{if dancer.role is :lark { "L" } else { "R" }}{dancer.couple}{arrows[eighths.floor_mod(8)]}"
  is_out = seen.post.is_out(app.couples)
  style = Style { color: color_of(dancer), bold: not is_out, reverse: dancer == app.followed }
  frame.put(column, row, label, style)
  if is_out and dancer.role is :lark {
    frame.put(
      0,
      whole(camera.position(Point { x: 0.0, y: F64(2 * seen.post.row) }).y),
      "out",
      Style { dim: true },
    )
  }
}
