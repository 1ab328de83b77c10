// Divides a pot in proportion to points, by the largest remainder method.

// The limit is a trillion reais, which is far more than any city's budget.
pub type Centavos = Int where 0 <= it <= 100_000_000_000_000

// This is the range of three numbers from 1 to 4, added up.
pub type Points = Int where 3 <= it <= 12

// One district's part of a pot. Its exact proportion is `rounded_down` centavos, plus `remainder`
// over the total of everyone's points.
pub data Part { points: Points, rounded_down: Size, remainder: Size, gets_leftover: Bool = false }

pub fn Part.amount(self) -> Int {
  claim result == if @gets_leftover { @rounded_down + 1 } else { @rounded_down }

  @rounded_down + Int(@gets_leftover)
}

// Returns a part for each of `points`, in the same order.
pub fn apportion(pot: Centavos, points: [Points]) -> List<Part> {
  spec whole = points.sum(it => Int(it))
  claim result.size == points.size
  claim never panics
  claim terminates

  // No centavo is lost or made up.
  claim if not points.is_empty() { result.sum(part => part.amount()) == pot }

  // Each part is its exact proportion of the pot, in whole centavos and a remainder.
  claim every i, part in result { part.points == points[i] and part.is_exact(pot, whole) }

  // Nobody is passed over for a leftover centavo in favor of someone with less right to it.
  claim is_in_turn(result)

  // A district never gets less than one that has fewer points.
  claim every a in result {
    every b in result {
      if a.points > b.points { a.amount() >= b.amount() }
    }
  }

  // Whatever the rounding, nobody ends up as much as a centavo short of their exact proportion.
  claim every i, part in result { (part.amount() + 1) * whole > pot * points[i] }

  if points.is_empty() { return [] }
  total = points.sum(it => Int(it))
  var parts = round_down(pot, points, total)
  hand_out(edit parts, pot - parts.sum(part => part.amount()))

  parts
}

fn round_down(pot: Centavos, points: [Points], total: Int) -> List<Part> {
  proved require total == points.sum(it => Int(it)), total > 0
  claim result.size == points.size

  // Rounding takes less than a centavo from each part, so one each is enough to make it up.
  claim 0 <= pot - paid(result) <= points.size
  claim every i, part in result {
    part.points == points[i] and part.is_exact(pot, total) and not part.gets_leftover
  }

  var parts = List<Part>()
  for at, own in points {
    invariant paid(parts) * total <= pot * points[..at].sum(it => Int(it))
    invariant (paid(parts) + at) * total >= pot * points[..at].sum(it => Int(it))

    parts.push(Part { points: own, rounded_down: pot * own / total, remainder: pot * own % total })
  }

  parts
}

spec fn paid(parts: [Part]) -> Int { parts.sum(part => part.amount()) }
spec fn waiting(parts: [Part]) -> Int { parts.count(part => not part.gets_leftover) }

fn hand_out(edit parts: List<Part>, leftover: Int) {
  proved require 0 <= leftover <= waiting(parts), is_in_turn(parts)
  claim is_in_turn(parts) and differ_only_in_leftovers(parts, old parts)
  claim paid(parts) == paid(old parts) + leftover

  for given in 0..leftover {
    // Each centavo goes to the first who is still waiting, so nobody is ever passed over.
    invariant is_in_turn(parts) and differ_only_in_leftovers(parts, old parts)
    invariant paid(parts) == paid(old parts) + given

    // Someone is still waiting, so the panic below is never reached.
    invariant waiting(parts) == waiting(old parts) - given

    next = next_in_turn(parts) else panic("fewer centavos are left over than there are parts")
    parts[next].gets_leftover = true
  }
}

// Finds who has most right to a leftover centavo, among those who have none yet.
fn next_in_turn(parts: [Part]) -> Size? {
  claim is_first_waiting(result, parts, parts.size)

  var best: Size? = none
  for i, part in parts {
    if part.gets_leftover { continue }
    if best is some(leader) and part.priority() <= parts[leader].priority() { continue }
    best = i
  }

  best
}

fn Part.priority(self) -> (Int, Int) { (@remainder, @points) }

// The larger remainder goes first, then the one with more points, and then the earlier in the list.
spec fn goes_before(a: Part, a_index: Int, b: Part, b_index: Int) -> Bool {
  if a.remainder != b.remainder { return a.remainder > b.remainder }
  if a.points != b.points { return a.points > b.points }
  a_index < b_index
}

spec fn is_in_turn(parts: [Part]) -> Bool {
  every i, a in parts {
    every j, b in parts {
      if a.gets_leftover and not b.gets_leftover { goes_before(a, i, b, j) }
    }
  }
}

spec fn is_first_waiting(found: Size?, parts: [Part], seen: Int) -> Bool {
  at = found else return every j in 0..seen { parts[j].gets_leftover }
  at < seen and not parts[at].gets_leftover and every j in 0..seen {
    j == at or parts[j].gets_leftover or goes_before(parts[at], at, parts[j], j)
  }
}

spec fn differ_only_in_leftovers(a: [Part], b: [Part]) -> Bool {
  a.size == b.size
    and every i, part in a { part == Part { ..b[i], gets_leftover: part.gets_leftover } }
}

spec fn Part.is_exact(self, pot: Int, whole: Int) -> Bool {
  @rounded_down * whole + @remainder == pot * @points and @remainder < whole
}
