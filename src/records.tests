fn entry(number: Int, stage: Stage, by: Name) -> Entry {
  line = LineId { call: 1, speaker: "ann", number }
  Entry { line, time: Moment.epoch(), stage, by, language: "en", text: "hello" }
}

// Returns whether the rules allow this edit to a record that has Ann's first line.
fn is_allowed(make_edit: fn(edit Records)) -> Bool {
  var before = Records()
  before.add(entry(1, :said, "ann"))
  var after = copy before
  make_edit(edit after)
  after.keeps_all_of(before) and after.ties_new_entries_to_originals(before)
}

test "an entry can't be changed or removed" {
  expect not is_allowed(records => {
    _ = records.entries.update((1, 0), it => { it.text = "no" })
  })

  expect not is_allowed(records => records.entries.remove((1, 0)))
}

test "a translation needs an original by its speaker" {
  expect is_allowed(records => records.add(entry(1, :rendered, "ivo")))
  expect is_allowed(records => records.add(entry(2, :said, "ann")))
  expect not is_allowed(records => records.add(entry(2, :rendered, "ivo")))
  expect not is_allowed(records => records.add(entry(2, :said, "ivo")))
}

test "a verbatim entry is an original, if it's by its speaker" {
  expect is_allowed(records => records.add(entry(2, :verbatim, "ann")))
  expect not is_allowed(records => records.add(entry(2, :verbatim, "ivo")))
}
