import ./figures { Figure }
import ./repertoire { figure }
import ./walkthrough

test "a figure that crosses a phrase is continued, and the rest of the tune is unfilled" {
  expect rows(walkthrough.walk([figure(12, :pause), figure(24, :pause)])) == [
    Row { entry: :begins(0), start: 0, beats: 12 },
    Row { entry: :begins(1), start: 12, beats: 4 },
    Row { entry: :continues(1), start: 16, beats: 16 },
    Row { entry: :continues(1), start: 32, beats: 4 },
    Row { entry: :unfilled, start: 36, beats: 12 },
    Row { entry: :unfilled, start: 48, beats: 16 },
  ]
}

test "the rows cover every beat once, and none crosses a phrase" (dance: List<Figure>) {
  var beat = 0
  for row in rows(walkthrough.walk(dance)) {
    expect row.start == beat and row.beats > 0 and beat % 16 + row.beats <= 16
    beat += row.beats
  }

  expect beat == max(64, dance.sum(each_figure => each_figure.beats))
}
