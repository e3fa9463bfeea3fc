// How figures lie against the tune: four phrases of sixteen beats.
import ./figures { Beats, Figure, Move, phrase_beats, tune_beats }

// Names the phrase that holds the beat after `elapsed` beats, or none once the tune is over.
pub fn phrase_at(elapsed: Size) -> Str? {
  match elapsed / phrase_beats {
    0 => "A1"
    1 => "A2"
    2 => "B1"
    3 => "B2"
    else => none
  }
}

// Gives that beat's place as in "A2:5", which is the fifth beat of A2.
pub fn place_in_tune(elapsed: Size) -> Text {
  phrase = phrase_at(elapsed) else return "past the tune"
  "{phrase}:{elapsed % phrase_beats + 1}"
}

pub fn beat_name(elapsed: Size) -> Text { "Beat {elapsed + 1} ({place_in_tune(elapsed)})" }

// The lengths at which a move is comfortable to dance.
pub data Comfort { fewest: Beats, most: Beats }

pub fn comfort(move: Move) -> Comfort {
  // Any figure can be given a length that's neither rushed nor drags, within one phrase.
  claim never panics
  claim terminates
  claim result.fewest <= min(result.most, 16)

  (fewest, most) = match move {
    :swing(_) => (8, 16)
    :balance(_) | :balance_ring | :petronella => (4, 4)
    :allemande(_, _, halves) => (halves * 2, min(halves * 4, halves * 2 + 4))
    :do_si_do(_, halves) => ([2, 6, 8, 12][halves - 1], halves * 4)
    :circle(_, quarters) | :star(_, quarters) => (quarters * 2, quarters * 2 + 2)
    :chain(_) | :right_and_left | :hey(_, :half) => (6, 8)
    :hey(_, :full) => (14, 16)
    :long_lines => (8, 8)
    :pass_through(_) | :twirl | :slide(_) => (2, 4)
    :pause => (1, tune_beats)
  }

  Comfort { fewest, most }
}

pub fn Comfort.text(self) -> Text {
  if @fewest == @most { "{@most} beats" } else { "{@fewest} to {@most} beats" }
}

pub type Awkwardness = rushed | drags | crosses_phrase | off_the_beat

// Returns what's awkward about dancing this figure after `start` beats.
pub fn awkwardness(figure: Figure, start: Size) -> List<Awkwardness> {
  claim result.has(:rushed) == (figure.beats < comfort(figure.move).fewest)
  claim result.has(:drags) == (figure.beats > comfort(figure.move).most)

  // Its first and last beats are in different phrases.
  claim result.has(:crosses_phrase) == (start / 16 != (start + figure.beats - 1) / 16)
  claim result.has(:off_the_beat) == (figure.move is :balance(_) | :balance_ring and start % 4 != 0)

  var found = List<Awkwardness>()
  usual = comfort(figure.move)
  if figure.beats < usual.fewest { found.push(:rushed) }
  if figure.beats > usual.most { found.push(:drags) }
  if figure.beats > beats_left_in_phrase(start) { found.push(:crosses_phrase) }
  if figure.move is :balance(_) | :balance_ring and start % 4 != 0 { found.push(:off_the_beat) }
  found
}

pub fn beats_left_in_phrase(elapsed: Size) -> Beats { phrase_beats - elapsed % phrase_beats }
