# Notes

## Rules that must always hold
An interpreter's *next line* in a direction is the oldest that they haven't translated there. They are
*held up* there while a question of their own, not an inherited one, is open about that very line.

1. I'm only asked to interpret in a direction that I offered.
2. I'm never asked to interpret on two calls at once.
3. Whoever takes over, the other caller's lines reach me in the order spoken, each once, with none
   skipped. That's so however often I drop, if I rejoin with the last line that I read.
4. When I replace an interpreter, I get exactly the lines that they left unfinished, and then those
   that came since. The one exception is a chain that goes another way (see below).
5. My words go through as few interpreters as can be had when the chain is chosen.
6. The record has every line at every stage that anyone was sent, tied to its original, and it never
   changes.
7. Nobody outside my call reads or changes what's said on it, unless they have its record key.
8. If my interpreter has a line to translate, isn't held up, and goes silent for five minutes, they're
   dropped, whatever else they've asked.
9. My lines never wait on a question to an empty seat while a chain that could carry them is free.
10. Nobody takes my place on a call without my pass, and only one connection speaks for me at a time.
11. What I send verbatim reaches the other caller in exactly the words that the relay accepted.
12. I'm never asked to translate a line that was sent verbatim.
13. A translation that names its language is never recorded or passed on under another.
14. Once dialed in, if I keep reading, I'm never dropped for a long request or because others left.
15. If I'm told `DELIVERED`, a listener who stays connected and keeps reading gets that line, even at a
    shutdown.
16. A verbatim line never overtakes its speaker's earlier lines, and follows them at once.

## Other rules
- A chain that works is kept, even if a shorter one becomes free.
- A chain goes another way if one interpreter takes over from a pair, or if no like-for-like
  replacement is free. It starts from the originals of the lines that are neither delivered nor held,
  even those that the first interpreter had finished.
- An interpreter is never taken off a line that they're working on. While the remaining one of a
  pair has unfinished lines, only the empty seat can be filled. Once they have none, a single
  interpreter or a pair by way of another language may take over.
- The second of a pair who is held up while the first seat is empty isn't working on their lines,
  whether they asked before or after it was emptied. That seat is filled if it can be, even if one
  interpreter who could do it all is free. Otherwise another chain takes over as soon as one can be
  had. Until then they keep their seat and their question, and may still translate.
- The one who is released may have a seat in the new chain. If they only move to the first seat, and
  somebody else takes the second, the chain hasn't gone another way. So by rule 4 the middle language
  keeps its lines and questions.
- Having to name the language lasts through a change of partner, and ends with the seat. So it doesn't
  outlast a second move that's made while the interpreter has no lines.
- The two interpreters of a chain are different people. One person may serve both directions of a
  call.
- Interrupted calls get interpreters before calls that haven't begun, and older calls before newer.
- Among chains of the same length, the relay favors filling just the empty seats, then interpreters who
  are on the call already, then those who could take the call's other direction alone, then those whose
  last call was dialed longest ago.
- A question stays open when an interpreter is replaced, and the replacement is sent it, whether
  their seat asked it or was asked it. It's dropped only if it's about the middle language of a chain
  that now goes another way.
- A replacement's five minutes run unless they ask the inherited question themselves. They then take
  it over: it's sent back again in their words, and one explanation closes it.
- Whoever is sent `ASSIGNED` counts as a replacement, even if they have the same name as the one before,
  or have only moved to another seat.
- An explanation that reaches an empty seat is only in the record, where the replacement can read it.
- An interpreter who is dropped for silence counts as having left. Being held up stops their time for
  translating in that direction only, and they have a full five minutes after the explanation.
- The first of a pair's time runs for the second's question even while they're held up on a later line,
  and doesn't while the second seat is empty. Each person has one five minutes for all that they owe.
- A question stays open after its line has been translated, and can still be explained or inherited.
- A caller has one language. Language tags match only if they're the same, so `pt` isn't `pt-br`.
- A caller who is being rung counts as busy, and the ringing lasts until one of the two hangs up.
- An interpreter can `SHOW` any line of their present call, including those from before they joined.
- A restart ends every call, and only the records remain. Once a shutdown has begun, nobody's leaving
  causes a notice, not even `UNDELIVERED`, and a list that's being sent may stop without its `END`.
- Anyone is dropped who takes a minute to begin their first line, pauses that long in the middle of a
  line, or reads nothing for that long once their connection is full.

## Verbatim lines
- A verbatim line waits only for its own speaker's earlier lines, and never for an interpreter or a seat.
  While it waits it counts among the 50, and if the call ends it's `UNDELIVERED`.
- It's never one of an interpreter's lines, so a replacement isn't sent it, and nobody's five minutes
  run for it.
- Nobody can `ASK` about it while it waits, since nobody has got it. `SHOW` has it from the start.
- Spaces before and after its text are dropped, as for `SAY`.
- A translation and the verbatim lines that waited for it are delivered together. If that puts the
  listener 1,000 notices behind, they're still sent all of those before `BYE too_slow`.

## Coming back
- A caller with a pass is *away* once their connection ends in any way but `QUIT` or a shutdown. That
  includes being dropped by the relay, as for `too_slow`.
- They keep their name and count as busy, and the call goes on with its interpreters and its place in
  line. After three minutes away they've left, and each drop starts a new three minutes.
- A line that's ready for them is *held*. It isn't delivered, counts among the 50, and is never
  translated again. If the call ends, it's `UNDELIVERED`.
- However the call ends, both passes stop working, and an away caller's name is free.
- `REJOIN` also works while the old connection is open. That one gets `BYE replaced`, nothing that it
  sends afterward counts, and nobody gets `AWAY` or `BACK`. A list that it's being sent stops early.
- The lines that are sent on a `REJOIN` don't count among the 1,000 notices that somebody can be behind.
  They're all sent, even if the call ends meanwhile.
- An explanation that was still waiting to be sent when a connection ended, or was replaced, counts as
  having come while its caller was away. So does one among the 1,000 notices of somebody who fell that
  far behind, who may then get it twice.
- An interpreter who joins gets `AWAY` after the notices of their seats, and once however many they take.
- Any one word counts as a pass, so a misspelled one gets `no_pass`, as does one in upper case. An N
  above 2^56 is `malformed`, as it is in a line's id.
- The record has no entry for a pass, a drop or a return.
