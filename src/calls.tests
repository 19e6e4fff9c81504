import random
import ./words { Language }

const languages: List<Language> = ["en", "fr", "es", "de", "ru"]

fn drawn_interpreter(edit rng: random.Rng, name: Name) -> Interpreter {
  pairs = languages.flat_map(source => languages.map(target => Direction { source, target }))
  var offers = pairs.filter(pair => pair.source != pair.target and rng.below(4) == 0)
  rng.shuffle(edit offers)
  Interpreter { name, offers: Frozen.of(offers) }
}

// Tries every pair, and returns the fewest people that one would add to the call.
fn fewest_newcomers(wanted: Direction, present: [Interpreter], on_call: [Name]) -> Int? {
  var counts = List<Int>()
  for middle in languages {
    for first in present.filter(it => it.offers.has(Direction { ..wanted, target: middle })) {
      for second in present.filter(it => it.offers.has(Direction { ..wanted, source: middle })) {
        if first.name == second.name { continue }
        counts.push([first, second].count(it => not on_call.has(it.name)))
      }
    }
  }

  counts.min()
}

test "a pair that's chosen from scratch adds as few people to the call as any would" {
  var rng = random.new(each(0..500))
  var present = List.filled_by(7, i => drawn_interpreter(edit rng, "i{i}"))
  var call =
    Call(1, "key", Caller { name: "ann", language: "en" }, Caller { name: "bo", language: "fr" })
  _ = call.answer("bo", "ann")

  loop {
    before = copy call
    var on_call = before.interpreters()
    _ = call.staff(present.filter(it => not on_call.has(it.name)))
    for side, channel in call.channels {
      if before.channels[side].seats.size == 1 and channel.seats.size == 2 {
        expect channel.interpreters().count(name => not on_call.has(name))
          == fewest_newcomers(channel.direction(), present, on_call)
      }

      on_call.append(channel.interpreters())
    }

    leaver = copy (rng.choice(call.interpreters()) else break)
    _ = call.vacate(leaver)
    present.retain(it => it.name != leaver)
  }
}
