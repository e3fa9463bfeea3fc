import ./figures { Kind }
import ./repertoire { figure }

test beat_name {
  0  => "Beat 1 (A1:1)"
  15 => "Beat 16 (A1:16)"
  16 => "Beat 17 (A2:1)"
  63 => "Beat 64 (B2:16)"
  64 => "Beat 65 (past the tune)"
}

test awkwardness {
  figure(8, :swing(:neighbors)), 8  => []
  figure(8, :swing(:neighbors)), 9  => [:crosses_phrase]
  figure(4, :circle(:left, 3)), 0   => [:rushed]
  figure(17, :swing(:neighbors)), 0 => [:drags, :crosses_phrase]
  figure(4, :balance_ring), 6       => [:off_the_beat]
}

test "each figure starts at a comfortable length" {
  expect awkwardness(each(Kind.all).figure_after(none), 0) == []
}

test "every move has a comfortable length that fits in a phrase" (move: Move) {
  expect comfort(move).fewest <= min(comfort(move).most, 16)
}
