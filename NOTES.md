# Notes

## Open questions
- **Who may dial in?** SPEC.md has no sign-in, so there is none. Anyone who can reach the port can
  take a free name, or offer to interpret and so read a call. Until the owner decides, run the relay
  on a private network or behind a tunnel.

## Rules that must always hold
1. I'm only asked to interpret in a direction that I offered.
2. I'm never asked to interpret on two calls at once.
3. The other caller's lines reach me in the order spoken, each once, with none skipped.
4. When I replace an interpreter, I get exactly the lines that they left unfinished, and then those
   that came since.
5. My words go through as few interpreters as can be had when the chain is chosen.
6. The record has every line at every stage that anyone was sent, tied to its original, and it never
   changes.
7. Nobody outside my call reads or changes what's said on it, unless they have its record key.

## Other rules
- A chain that works is kept, even if a shorter one becomes free.
- An interpreter is never taken off a line that they're working on. While the remaining one of a
  pair has unfinished lines, only the empty seat can be filled. Once they have none, a single
  interpreter or a pair by way of another language may take over.
- A chain that goes another way gets the unfinished lines as they were spoken, since it can't use
  the old middle language.
- The two interpreters of a chain are different people. One person may serve both directions of a
  call.
- Interrupted calls get interpreters before calls that haven't begun, and older calls before newer.
- Among chains of the same length, the relay favors interpreters who are on the call already, then
  those who also offer the opposite direction, then those whose last call was longest ago.
- A question stays open when an interpreter is replaced, and the replacement is sent it. It's dropped
  only if it's about the middle language of a chain that now goes another way.
- An explanation that reaches an empty seat is only in the record, where the replacement can read it.
- An interpreter who has a line to translate and sends nothing for five minutes counts as having
  left. That time doesn't run while they wait for an explanation in that direction.
