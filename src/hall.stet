// The whole of the two lines: which couples dance together, and who waits out at the ends.
//
// Every hands four dances the same figures, so one `Formation` describes them all.
import ./figures { Role }
import ./formation { Formation, Line, LineUp, Part }
import ./progression { Standing }

// Four couples show both ends waiting at once, and five show them taking turns. Six is as many as a
// terminal has room for.
pub type Couples = Int where 4 <= it <= 6

// Where a couple lines up to meet its neighbors. Row 0 is nearest the band.
pub data Post { row: Int, is_one: Bool }

pub fn Post.is_out(self, couples: Couples) -> Bool {
  @row == if @is_one { couples - 1 } else { 0 }
}

// The upper row of this couple's hands four.
pub fn Post.upper_row(self) -> Int {
  if @is_one { @row } else { @row - 1 }
}

pub fn Post.next(self, couples: Couples) -> Post {
  require 0 <= @row < couples

  // Nobody leaves the hall.
  claim 0 <= result.row < couples

  // A couple waits just once, and comes back in from the same end, going the other way.
  claim if @is_out(couples) {
    not result.is_out(couples) and result.row == @row and result.is_one != @is_one
  }

  if @is_out(couples) { return Post { row: @row, is_one: not @is_one } }
  Post { row: if @is_one { @row + 1 } else { @row - 1 }, is_one: @is_one }
}

// Returns a couple's post after this many changes of neighbors. Couples count from 1 at the band.
pub fn post(couples: Couples, couple: Int, changes: Size) -> Post {
  require 1 <= couple <= couples
  claim never panics
  claim 0 <= result.row < couples
  claim result.on_circuit(couples) == (first_on_circuit(couples, couple) + changes) % (2 * couples)

  var current = Post { row: couple - 1, is_one: couple % 2 == 1 }
  for done in 0..changes {
    invariant current.on_circuit(couples)
      == (first_on_circuit(couples, couple) + done) % (2 * couples)

    current = current.next(couples)
  }

  current
}

// Every couple goes round one circuit, down the hall and back up it, a place at each change.
pub spec fn Post.on_circuit(self, couples: Couples) -> Int {
  if @is_one { @row } else { 2 * couples - 1 - @row }
}

pub spec fn first_on_circuit(couples: Couples, couple: Int) -> Int {
  if couple % 2 == 1 { couple - 1 } else { 2 * couples - couple }
}

// However long the dance goes on, the couples keep to separate rows, and the ones and twos
// alternate.
pub proof fn couples_keep_apart(couples: Couples, a: Int, b: Int, changes: Size) {
  require 1 <= a <= couples and 1 <= b <= couples

  spec first = post(couples, a, changes)
  spec second = post(couples, b, changes)
  claim (first.row == second.row) == (a == b)
  claim (first.is_one == second.is_one) == ((first.row - second.row) % 2 == 0)
}

pub proof fn posts_follow_on(couples: Couples, couple: Int, changes: Size, later: Size) {
  require 1 <= couple <= couples and later == changes + 1

  claim post(couples, couple, later) == post(couples, couple, changes).next(couples)
}

// The verdict and the warnings call each dancer of couple 1's hands four what the floor calls them.
pub proof fn names_match_the_hall(couples: Couples, couple: Int, role: Role, standing: Standing) {
  require 1 <= couple <= couples

  spec changes = if standing.has_moved_on { 1 } else { 0 }
  spec theirs = post(couples, couple, changes)
  claim if theirs.upper_row() == post(couples, 1, changes).upper_row() {
    standing.name(Part.of(role, theirs.is_one)) == role.name_in(couple)
  }

  // Whoever has just been left behind was in the same hands four before the change.
  spec earlier = post(couples, couple, 0)
  claim every left in 1..=couples {
    if standing.has_moved_on
        and theirs.upper_row() == post(couples, 1, 1).upper_row()
        and left != couple
        and post(couples, left, 0).upper_row() == earlier.upper_row() {
      progression.former_name(Part.of(role, not earlier.is_one)) == role.name_in(left)
    }
  }
}

pub data Spot { row: Int, line: Line }

// The lines bend round the ends of the set, so the spot past the end of one is the end of the
// other.
pub fn Spot.round_the_end(self, couples: Couples) -> Spot {
  require -1 <= @row <= couples

  if 0 <= @row < couples { return self }
  Spot { row: if @row < 0 { 0 } else { couples - 1 }, line: @line.other() }
}

// Where a dancer of this couple stands in the hall, when the hands fours are in this formation.
pub fn Post.spot(self, role: Role, formation: Formation) -> Spot {
  corner = formation.corner(Part.of(role, @is_one))
  Spot { row: @upper_row() + Int(corner.row), line: corner.line }
}

// Where a dancer stands at the end of a round that they began at this post, as a row of the hall.
spec fn spot_at_end(post: Post, role: Role, end: Standing, couples: Couples) -> Spot {
  (if end.has_moved_on { post.next(couples) } else { post }).spot(role, end.formation)
}

// One place along from where this dancer lines up, written out for each line-up.
spec fn spot_one_place_along(line_up: LineUp, part: Part, upper_row: Int) -> Spot {
  (rows_down, line): (Int, Line) = match (line_up, part) {
    (:improper, :lark_one) => (1, :right)
    (:improper, :robin_one) => (1, :left)
    (:improper, :lark_two) => (0, :left)
    (:improper, :robin_two) => (0, :right)
    (:becket, :lark_one) => (2, :right)
    (:becket, :robin_one) => (1, :right)
    (:becket, :lark_two) => (-1, :left)
    (:becket, :robin_two) => (0, :left)
    (:counterclockwise, :lark_one) => (1, :left)
    (:counterclockwise, :robin_one) => (2, :left)
    (:counterclockwise, :lark_two) => (0, :right)
    (:counterclockwise, :robin_two) => (-1, :right)
  }

  Spot { row: upper_row + rows_down, line }
}

// The verdict is "progresses" exactly when the four dancers of any hands four end the round on the
// very spots where the next round needs them.
pub proof fn verdict_matches_the_hall(couples: Couples, upper_row: Int, end: Standing) {
  require 0 <= upper_row < couples - 1

  spec ones = Post { row: upper_row, is_one: true }
  spec twos = Post { row: upper_row + 1, is_one: false }
  claim end.has_progressed() == every part in Part.all {
    spot_at_end(if part.is_one { ones } else { twos }, part.role, end, couples)
      == spot_one_place_along(end.line_up, part, upper_row)
  }

  claim if end.has_progressed() {
    end.with_next_neighbors() == Standing { ..Standing.start(end.line_up), has_moved_on: true }
  }

  // The two couples have parted, so any neighbors that they have next are new.
  claim ones.next(couples).upper_row() != twos.next(couples).upper_row()
}

// Taking hands four with the next neighbors moves nobody. `legs_join_up` says that only of what the
// floor shows, and this is also of the hands four that a warning names, even if nobody dances in
// it.
pub proof fn nobody_jumps(couples: Couples, post: Post, role: Role, standing: Standing) {
  require 0 <= post.row < couples and not post.is_out(couples)
  require standing.can_reach_next() and not standing.has_moved_on

  claim post.next(couples).spot(role, standing.with_next_neighbors().formation)
    == post.spot(role, standing.formation)
}
