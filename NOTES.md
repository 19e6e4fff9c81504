# Notes
README.md explains the words *chain*, *seat*, *pair*, *held up*, *away*, *held* and *outbox*.

## Rules that must always hold
src/relay.tests cites these by number.

1. I'm only asked to interpret in a direction that I offered.
2. I'm never asked to interpret on two calls at once.
3. Whoever takes over, the other caller's lines reach me in the order spoken, each once, with none
   skipped. That's so however often I drop, if I rejoin with the last line that I read.
4. When I replace an interpreter, I get exactly the lines that they left unfinished, and then those
   that came since. The one exception is a chain that *goes another way*, because one interpreter takes
   over from a pair or no like-for-like replacement is free. It starts from the originals of the lines
   that are neither delivered nor held, even those that the first interpreter had finished.
5. My words go through as few interpreters as can be had when the chain is chosen. A chain that works is
   then kept, even if a shorter one becomes free.
6. The record has every line at every stage that anyone was sent, tied to its original, and it never
   changes.
7. Nobody outside my call reads or changes what's said on it, unless they have its record key.
8. If my interpreter has a line to translate, isn't held up, and goes silent for five minutes, they're
   dropped, whatever else they've asked.
9. My lines never wait on a question to an empty seat while a chain that could carry them is free.
10. Nobody takes my place on a call without my pass, and only one connection speaks for me at a time.
11. What I send verbatim reaches the other caller in exactly the words that the relay accepted.
12. I'm never asked to translate a line that was sent verbatim, even as a replacement, and my five minutes
    never run for one.
13. A translation that names its language is never recorded or passed on under another.
14. Once dialed in, if I keep reading, I'm never dropped for a long request or because others left.
15. If I'm told `DELIVERED`, a listener who stays connected and keeps reading gets that line, even at a
    shutdown.
16. A verbatim line never overtakes its speaker's earlier lines, and follows them at once. It waits for
    nothing else, such as an interpreter or a seat.

## Other rules
### Calls
- Language tags match only if they're the same, so `pt` isn't `pt-br`.
- A caller who is being rung counts as busy, and the ringing lasts until one of the two hangs up.
- At a shutdown nobody is sent `UNDELIVERED`, and a list that's being sent may stop without its `END`.

### Choosing interpreters
- Interrupted calls get interpreters before calls that haven't begun, and older calls before newer.
- Among chains of the same length, the relay favors filling just the empty seats, then interpreters who
  are on the call already, then those who could take the call's other direction alone, then those whose
  last call was dialed longest ago.
- While the remaining one of a pair has unfinished lines, only the empty seat can be filled. Once they
  have none, a single interpreter or a pair by way of another language may take over.
- The exception is the second of a pair who is held up while the first seat is empty, whether they asked
  before or after it was emptied. That seat is filled if it can be, even if one interpreter who could do
  it all is free. Otherwise another chain takes over, by rule 9. Until then they may still translate.
- The one who is released may have a seat in the new chain. If they only move to the first seat, and
  somebody else takes the second, the chain hasn't gone another way. So the middle language keeps its
  lines and questions.
- Whoever is sent `ASSIGNED` counts as a replacement, even if they have the same name as the one before,
  or have only moved to another seat.

### Questions
- A question stays open until it's explained, even once its line has been translated. It's dropped only
  if it's about the middle language of a chain that now goes another way.
- A replacement who asks an inherited question takes it over. It's sent back again in their words, and
  one explanation closes it.
- An explanation that reaches an empty seat is still in the record, where the replacement can read it.

### The record
- `SHOW` has any line of the present call from when it's spoken. That includes a verbatim line that's
  still waiting, and the lines from before an interpreter joined.
- The record has no entry for a pass, a drop or a return.

### Away callers
- An away caller keeps their name and counts as busy, and the call keeps its interpreters and its place
  in line. Each drop starts a new three minutes.
- When a `REJOIN` replaces a connection that's still open, nobody gets `AWAY` or `BACK`. A list that the
  old one is being sent stops early.
- The lines of a `REJOIN` don't count toward filling an outbox. They're all sent, even if the call ends
  meanwhile.
- An explanation that was still waiting to be sent when a connection ended, or was replaced, counts as
  having come while its caller was away. So does one in a full outbox, whose owner may then get it twice.
- An interpreter who joins gets `AWAY` after the notices of their seats, and once however many they take.
- Any one word counts as a pass, so a misspelled one gets `no_pass`, as does one in upper case. An N
  above 2^56 is `malformed`, as it is in a line's id.

### Slow readers
- A translation and the verbatim lines that waited for it are delivered together. If that fills the
  listener's outbox, they're still sent all of those before `BYE too_slow`.
