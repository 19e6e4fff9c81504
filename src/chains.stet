// Finds the shortest chain of interpreters for one direction of a call.
import ./words { Direction, Language, Name, Offers }

pub data Interpreter { name: Name, offers: Offers }

// One link of a chain. It's empty until it's filled, and again when its interpreter leaves.
pub data Seat { direction: Direction, interpreter: Interpreter? = none }

pub fn Seat.is_empty(self) -> Bool { @interpreter is none }

pub fn Seat.holder(self) -> Name? { @interpreter?.name }

// Whether the seats lead from one language to the other, by way of at most one more.
pub spec fn leads(seats: [Seat], wanted: Direction) -> Bool {
  match seats.size {
    0 => wanted.source == wanted.target
    1 => seats[0].direction == wanted
    2 => seats[0].direction.source == wanted.source
      and seats[0].direction.target == seats[1].direction.source
      and seats[1].direction.target == wanted.target
      and seats[0].direction.target != wanted.source
      and seats[0].direction.target != wanted.target
    else => false
  }
}

// Whether one of these interpreters is in the seat, and offered its direction.
pub spec fn is_filled_from(seat: Seat, candidates: [Interpreter]) -> Bool {
  seat.interpreter is some(sitter) and candidates.has(sitter) and sitter.offers.has(seat.direction)
}

pub spec fn can_use_one(wanted: Direction, candidates: [Interpreter]) -> Bool {
  any candidate in candidates { candidate.offers.has(wanted) }
}

pub spec fn can_use_two(wanted: Direction, candidates: [Interpreter]) -> Bool {
  any first in candidates {
    any second in candidates {
      first.name != second.name and any offer in first.offers.value {
        offer.source == wanted.source
          and second.offers.has(Direction { source: offer.target, target: wanted.target })
      }
    }
  }
}

// Whether this is a pair of seats that two different people could hold, with nobody moving.
pub spec fn can_refill(seats: [Seat], candidates: [Interpreter]) -> Bool {
  opaque
  seats.size == 2 and any first: Interpreter {
    could_hold(first, seats[0], candidates) and any second: Interpreter {
      could_hold(second, seats[1], candidates) and first.name != second.name
    }
  }
}

spec fn could_hold(sitter: Interpreter, seat: Seat, candidates: [Interpreter]) -> Bool {
  if seat.is_empty() {
    candidates.has(sitter) and sitter.offers.has(seat.direction)
  } else {
    seat.interpreter == sitter
  }
}

// Among chains of the same length, this favors the candidates who come first. But before that, a
// pair has as many as it can of those who are `on_call`.
pub fn shortest(wanted: Direction, candidates: [Interpreter], on_call: [Name]) -> List<Seat>? {
  claim if result is some(seats) {
    leads(seats, wanted)
      and (every seat in seats { is_filled_from(seat, candidates) })
      and (seats.size < 2 or seats[0].holder() != seats[1].holder())
  }

  claim if wanted.source == wanted.target {
    result?.size == 0
  } else if can_use_one(wanted, candidates) {
    result?.size == 1
  } else if can_use_two(wanted, candidates) {
    result?.size == 2
  } else {
    result is none
  }

  if wanted.source == wanted.target { return List<Seat>() }
  if fill(wanted, candidates, none) is some(seat) { return [seat] }

  any_pair = try pair(wanted, candidates, candidates)
  regulars = candidates.filter(candidate => on_call.has(candidate.name))
  if regulars.is_empty() { return any_pair }
  pair(wanted, regulars, regulars)
    else pair(wanted, regulars, candidates)
    else pair(wanted, candidates, regulars)
    else any_pair
}

// Seats one of `firsts`, and after them somebody else from `seconds`.
fn pair(wanted: Direction, firsts: [Interpreter], seconds: [Interpreter]) -> List<Seat>? {
  finishers = by_language_into(wanted.target, seconds)
  for first in firsts {
    for offer in first.offers.value {
      if offer.source != wanted.source { continue }
      partners = finishers.get(offer.target) else continue
      onward = Direction { source: offer.target, target: wanted.target }
      if fill(onward, partners, first.name) is some(second) {
        return [Seat { direction: offer, interpreter: first }, second]
      }
    }
  }

  none
}

// Seats the first candidate who offers the direction. `partner` has the chain's other seat.
pub fn fill(direction: Direction, candidates: [Interpreter], partner: Name?) -> Seat? {
  claim if result is some(seat) {
    seat.direction == direction and is_filled_from(seat, candidates) and seat.holder() != partner
  } else {
    every candidate in candidates {
      candidate.name == partner or not candidate.offers.has(direction)
    }
  }

  chosen = try candidates.first_where(each => each.name != partner and each.offers.has(direction))
  Seat { direction, interpreter: chosen }
}

// For each language, the candidates who work from it into `target`. With this, finding a pair
// doesn't take trying every pair.
fn by_language_into(
  target: Language,
  candidates: [Interpreter],
) -> Map<Language, List<Interpreter>> {
  claim every _, group in result {
    every member in group { candidates.has(member) }
  }

  claim every candidate in candidates {
    every offer in candidate.offers.value {
      if offer.target == target {
        result.get(offer.source) is some(group) and group.has(candidate)
      }
    }
  }

  var groups = Map<Language, List<Interpreter>>()
  for candidate in candidates {
    for offer in candidate.offers.value {
      if offer.target == target { groups.get_or_insert(offer.source, []).push(candidate) }
    }
  }

  groups
}
