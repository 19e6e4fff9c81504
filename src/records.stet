// The record of every call, which is kept on disk. Only this module edits it, and only by adding.
import server/store
import ./words { Caller, Language, LineId, LineKind, Name }

pub const page_size = 100

// Whoever has the `key` may read the call's record.
pub data Heading { key: Text, dialer: Caller, dialed: Caller }

pub type Stage = said | rendered | asked | explained | verbatim

// The stage of a line's first entry. These cases are saved on disk and shown in ENTRY lines, so
// they can't just hold the kind.
pub fn Stage.of_original(kind: LineKind) -> Stage {
  match kind {
    :ordinary => :said
    :verbatim => :verbatim
  }
}

pub data Entry {
  line: LineId,
  time: Moment,
  stage: Stage,
  by: Name,
  language: Language,
  text: Text,
}

// A call's number, and the entry's position in that call's record.
pub type EntryKey = (Int, Int)

pub type Selection = call(Int) | line(LineId)

data HeadingIndexes { key: store.Index<Text> }

HeadingIndexes is store.Indexes<Int, Heading> {
  fn add_keys(edit self, _call: Int, heading: Heading) { @key.add_unique(heading.key) }
}

data EntryIndexes { line: store.Index<(Int, Name, Int)> }

EntryIndexes is store.Indexes<EntryKey, Entry> {
  fn add_keys(edit self, _key: EntryKey, entry: Entry) { @line.add(line_key(entry.line)) }
}

fn line_key(id: LineId) -> (Int, Name, Int) { (id.call, id.speaker, id.number) }

pub type Records {
  headings: store.Table<Int, Heading, store.OnDisk, HeadingIndexes> = store.Table(),
  entries: store.Table<EntryKey, Entry, store.OnDisk, EntryIndexes> = store.Table(),
}

pub Records is store.Tables

pub fn Records.new() -> Records { Records {} }

// Starts a call's record, and returns the call's number.
pub fn Records.open(edit self, take heading: Heading) -> Int {
  call = @headings.size() + 1
  @headings.insert(call, heading)
  call
}

pub fn Records.add(edit self, take entry: Entry) {
  claim @has_added(old self, entry.line, entry.stage, entry.by, entry.text)
  claim @language_added(old self, entry.line) == entry.language

  call = entry.line.call
  @entries.insert((call, @entries.count_under(call)), entry)
}

pub fn Records.find(self, key: Str) -> (Int, Heading)? { @headings.find(it => it.key, key) }

// Returns some of the entries that follow `last`, in the order they happened, or none at the end.
pub fn Records.page(self, selection: Selection, last: EntryKey?) -> List<(EntryKey, Entry)> {
  match selection {
    :call(call) => @entries.all().under(call).after(last).limit(page_size).to_list()
    :line(id) => {
      @entries.all_with_key(it => it.line, line_key(id)).after(last).limit(page_size).to_list()
    }
  }
}

// A line as it was first put in this language, by its speaker or an interpreter. A verbatim line
// reads the same in every language.
pub fn Records.wording(self, id: LineId, language: Language) -> Text? {
  for row in @entries.all_with_key(it => it.line, line_key(id)) {
    entry = row.value()
    if entry.stage is :verbatim { return entry.text }
    if entry.stage is :said | :rendered and entry.language == language { return entry.text }
  }

  none
}

// ## Terms for claims

// Whether the only change is one more entry, at the end of its call's record, that has these words.
pub spec fn Records.has_added(
  self,
  was: Records,
  line: LineId,
  stage: Stage,
  by: Name,
  text: Str,
) -> Bool {
  position = was.entries.count_in(:under(line.call))
  position <= Int.max_value()
    and was.entries.row((line.call, position)) is none
    and @entries.differs_only_at(was.entries, (line.call, position))
    and identical(@headings, was.headings)
    and @entries.row((line.call, position)) is some(entry)
    and (entry.line, entry.stage, entry.by) == (line, stage, by)
    and entry.text == text
}

// The language of the first entry that the record of this line's call has gained since `was`.
pub spec fn Records.language_added(self, was: Records, line: LineId) -> Language? {
  position = was.entries.count_in(:under(line.call))
  if position <= Int.max_value() { @entries.row((line.call, position))?.language } else { none }
}

pub spec fn Records.has_all_of(self, was: Records) -> Bool {
  (every call: Int {
    was.headings.row(call) is none or @headings.row(call) == was.headings.row(call)
  })
    and every key: EntryKey {
      was.entries.row(key) is none or @entries.row(key) == was.entries.row(key)
    }
}

// ## Rules for every change

pub fn Records.keeps_all_of(self, before: Records) -> Bool {
  @headings.all_old_rows(before.headings, _ => false)
    and @entries.all_old_rows(before.entries, _ => false)
}

pub fn Records.ties_new_entries_to_originals(self, before: Records) -> Bool {
  @entries.all_new_values(
    before.entries,
    entry => entry.line,
    id => {
      earliest = @entries.all_with_key(it => it.line, line_key(id)).limit(1).values()
      earliest is [original] and original.stage is :said | :verbatim and original.by == id.speaker
    },
  )
}

// ## As clients see it

pub fn Heading.callers_text(self) -> Text {
  "{@dialer.name} {@dialer.language} {@dialed.name} {@dialed.language}"
}

pub fn Entry.protocol_line(self) -> Text {
  "ENTRY {@line.text()} {@time} {@stage.name} {@by} {@language} {@text}".trim_end()
}
