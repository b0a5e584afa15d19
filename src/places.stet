// Shares out the listener's places, so that clients that stay signed in can't keep anyone else out.
// A telescope only ever has one connection, so it's just the operators' that are counted here.

const spare = 4  // for clients that are signing in

// The place of one of an operator's connections. A newer one has a higher number.
pub data Place { operator: Size, number: Int }

pub type Places {
  total: Int,
  telescopes: Size,
  held: List<Set<Int>>,  // the numbers of each operator's places
  last_number: Int = 0,
}
  // Whatever the operators hold, there's a place for each telescope and for each operator that has
  // none, and four to sign in with.
  claim @telescopes + @held.sum(numbers => max(numbers.size, 1)) + 4 <= @total

  claim every numbers in @held {
    every number in numbers { number <= @last_number }
  }

  claim every pub method {
    @total == old @total and @telescopes == old @telescopes and @held.size == (old @held).size
  }

pub fn needed(telescopes: Size, operators: Size) -> Int { telescopes + operators + spare }

// Returns none if `total` is too few.
pub fn share_out(total: Int, telescopes: Size, operators: Size) -> Places? {
  claim (result is not none) == (total >= telescopes + operators + 4)
  claim if result is some(places) {
    places.total == total
      and places.telescopes == telescopes
      and places.held.size == operators
      and every numbers in places.held { numbers.size == 0 }
  }

  if total < needed(telescopes, operators) { return none }
  Places { total, telescopes, held: List.filled(operators, Set<Int>()) }
}

// Gives a place to an operator's new connection.
pub fn Places.admit(edit self, operator: Size) -> Place {
  claim result.operator == operator and @holds(result)
  claim every number in (old @held)[operator] { number < result.number }

  // It costs no other operator anything.
  claim every i, numbers in @held { i == operator or numbers == (old @held)[i] }

  // It replaces one of the operator's own just when none is free, and then it's the oldest.
  claim @held[operator].size
    == (old @held)[operator].size + if (old self).has_free(operator) { 1 } else { 0 }
  claim every number in (old @held)[operator] {
    @held[operator].has(number) or every other in (old @held)[operator] { number <= other }
  }

  extras = @held.sum(numbers => max(numbers.size, 1)) - @held.size
  left_over = @total - needed(@telescopes, @held.size)
  if extras == left_over and @held[operator].keys().min() is some(oldest) {
    @held[operator].swap_remove(oldest)
  }

  @last_number += 1
  @held[operator].add(@last_number)
  Place { operator, number: @last_number }
}

// The operator's own place is free, or one of those that are left over is.
spec fn Places.has_free(self, operator: Size) -> Bool {
  @held[operator].size == 0 or @telescopes + @held.sum(numbers => max(numbers.size, 1)) + 4 < @total
}

pub fn Places.give_up(edit self, place: Place) {
  claim not @holds(place)
  claim every i, numbers in old @held {
    every number in numbers {
      @held[i].has(number) or i == place.operator and number == place.number
    }
  }

  @held[place.operator].swap_remove(place.number)
}

// Returns false once the place has been given up, or given to a newer connection.
pub fn Places.holds(self, place: Place) -> Bool { @held[place.operator].has(place.number) }
