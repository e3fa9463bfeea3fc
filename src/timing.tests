import ./figures { Kind }
import ./formation { Formation, Part }
import ./motion
import ./repertoire { figure }
import ./revisions

test beat_name {
  0  => "Beat 1 (A1:1)"
  15 => "Beat 16 (A1:16)"
  16 => "Beat 17 (A2:1)"
  63 => "Beat 64 (B2:16)"
  64 => "Beat 65 (past the tune)"
}

test awkwardness {
  figure(8, :swing(:neighbors)), 8  => []
  figure(8, :swing(:neighbors)), 9  => [:crosses_phrase]
  figure(4, :circle(:left, 3)), 0   => [:rushed]
  figure(17, :swing(:neighbors)), 0 => [:drags, :crosses_phrase]
  figure(4, :balance_ring), 6       => [:off_the_beat]
}

fn lengths(move: Move) -> (Int, Int) { (comfort(move).fewest, comfort(move).most) }

test lengths {
  :swing(:neighbors)           => (8, 16)
  :balance(:partners)          => (4, 4)
  :balance_ring                => (4, 4)
  :petronella                  => (4, 4)
  :allemande(:larks, :left, 1) => (2, 4)
  :allemande(:larks, :left, 2) => (4, 8)
  :allemande(:larks, :left, 3) => (6, 10)
  :allemande(:larks, :left, 4) => (8, 12)
  :do_si_do(:ones, 1)          => (2, 4)
  :do_si_do(:ones, 2)          => (6, 8)
  :do_si_do(:ones, 3)          => (8, 12)
  :do_si_do(:ones, 4)          => (12, 16)
  :circle(:left, 1)            => (2, 4)
  :circle(:left, 3)            => (6, 8)
  :circle(:right, 8)           => (16, 18)
  :star(:right, 4)             => (8, 10)
  :chain(:robin)               => (6, 8)
  :right_and_left              => (6, 8)
  :hey(:lark, :half)           => (6, 8)
  :hey(:robin, :full)          => (14, 16)
  :long_lines                  => (8, 8)
  :pass_through(:along)        => (2, 4)
  :twirl                       => (2, 4)
  :slide(:left)                => (2, 4)
  :pause                       => (1, 64)
}

test "who dances a figure, and which way round, makes no difference to its length" {
  revision: revisions.Revision = each(:other_dancers, :mirrored)
  for move in figures.all_moves() {
    other = revisions.revised(figure(8, move), revision) else continue
    expect comfort(other.move) == comfort(move)
  }
}

// How far the busiest dancer walks on the floor in each beat, where a place is 2 from the next.
fn pace(danced: Figure) -> F64 {
  start = [
    Formation.improper(),
    Formation.improper().after(:swing(:neighbors)),
    Formation.improper().after(:circle(:left, 1)),
  ].first_where(formation => formation.can_dance(danced.move)) else panic("it can be danced")
  step = motion.step_of(danced.move, start, danced.beats)

  var longest = 0.0
  for part in Part.all {
    places = List.filled_by(65, frame => motion.pose(step, part, F64(frame) / 64.0).at)
    var walked = 0.0
    for frame in 1..=64 { walked += places[frame - 1].to(places[frame]).length() }
    longest = max(longest, walked)
  }

  longest / F64(danced.beats)
}

test "at a comfortable length nobody runs a place in one beat, or dawdles over one for four" {
  for move in figures.all_moves() {
    if move is :slide(_) { continue }  // It's always one place, and scene.tests has its pace.
    expect pace(figure(comfort(move).fewest, move)) < 2.0
    if move is :balance(_) | :balance_ring | :long_lines | :pause { continue }
    expect pace(figure(comfort(move).most, move)) > 0.5
  }
}

test "each figure starts at a comfortable length" {
  expect awkwardness(each(Kind.all).figure_after(none), 0) == []
}
