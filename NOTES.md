# Notes

## Open questions
- **Should `DELIVERED` mean that the line arrived?** It only means that the line was queued for the
  listener. If their connection is then lost, its speaker gets no `UNDELIVERED`, and the record doesn't
  show the loss. The alternative is for listeners to confirm each line, which changes the protocol.
- **Who may dial in?** SPEC.md has no sign-in, so there is none. Anyone who can reach the port can
  take a free name, or offer to interpret and so read a call. Until the owner decides, run the relay
  on a private network or behind a tunnel. They can also hold up every call, since each interpreter
  who dials in starts a search for each waiting call. With 200 calls waiting and 350 interpreters
  free, 240 more at once took 3 s with ordinary offers, and 45 s with offers chosen to be slow.
- **How long are records kept?** For ever, since SPEC.md doesn't say. With no sign-in there's no
  quota either, so one client can fill the disk, and lines are then refused.
- **What is resent if a chain goes another way?** It does if one interpreter can take over from a
  pair, or if no like-for-like replacement is free, since waiting could stall a call for good. The new
  chain can't use the old middle language, so it gets the originals of the undelivered lines, even
  those that the first interpreter had finished.
- **Does a replacement wait on their predecessor's question?** Not unless they ask it too. Otherwise
  one who has lost their network would never be dropped, and the call would stall.

## Rules that must always hold
An interpreter's *next line* in a direction is the oldest that they haven't translated there. They are
*held up* there while a question of their own, not an inherited one, is open about that very line.

1. I'm only asked to interpret in a direction that I offered.
2. I'm never asked to interpret on two calls at once.
3. Whoever takes over, the other caller's lines reach me in the order spoken, each once, with none
   skipped.
4. When I replace an interpreter, I get exactly the lines that they left unfinished, and then those
   that came since. The one exception is a chain that goes another way (see above).
5. My words go through as few interpreters as can be had when the chain is chosen.
6. The record has every line at every stage that anyone was sent, tied to its original, and it never
   changes.
7. Nobody outside my call reads or changes what's said on it, unless they have its record key.
8. If my interpreter has a line to translate, isn't held up, and goes silent for five minutes, they're
   dropped, whatever else they've asked.
9. My lines never wait on a question to an empty seat while a chain that could carry them is free.

## Other rules
- A chain that works is kept, even if a shorter one becomes free.
- An interpreter is never taken off a line that they're working on. While the remaining one of a
  pair has unfinished lines, only the empty seat can be filled. Once they have none, a single
  interpreter or a pair by way of another language may take over.
- The second of a pair who is held up while the first seat is empty isn't working on their lines,
  whether they asked before or after it was emptied. That seat is filled if it can be, even if one
  interpreter who could do it all is free. Otherwise another chain takes over as soon as one can be
  had. Until then they keep their seat and their question, and may still translate.
- The one who is released may have a seat in the new chain. If they only move to the first seat, and
  somebody else takes the second, the chain hasn't gone another way. So by rule 4 the middle language
  keeps its lines and questions.
- The two interpreters of a chain are different people. One person may serve both directions of a
  call.
- Interrupted calls get interpreters before calls that haven't begun, and older calls before newer.
- Among chains of the same length, the relay favors filling just the empty seats, then interpreters who
  are on the call already, then those who could take the call's other direction alone, then those whose
  last call was dialed longest ago.
- A question stays open when an interpreter is replaced, and the replacement is sent it, whether
  their seat asked it or was asked it. It's dropped only if it's about the middle language of a chain
  that now goes another way.
- A replacement who asks about the same line as their predecessor takes that question over. It's
  sent back again in their words, and one explanation closes it.
- Whoever is sent `ASSIGNED` counts as a replacement, even if they have the same name as the one before,
  or have only moved to another seat.
- An explanation that reaches an empty seat is only in the record, where the replacement can read it.
- An interpreter who is dropped for silence counts as having left. Being held up stops their time for
  that direction only, and they have a full five minutes after the explanation.
- A question stays open after its line has been translated, and can still be explained or inherited.
- A caller has one language. Language tags match only if they're the same, so `pt` isn't `pt-br`.
- A caller who is being rung counts as busy, and the ringing lasts until one of the two hangs up.
- An interpreter can `SHOW` any line of their present call, including those from before they joined.
- A restart ends every call, and only the records remain. Nobody is sent `UNDELIVERED` then.
- Anyone is dropped who takes a minute to begin their first line, pauses that long in the middle of a
  line, or reads nothing for that long once their connection is full.
