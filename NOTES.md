# Notes

## Open questions
- **Who may dial in?** SPEC.md has no sign-in, so there is none. Anyone who can reach the port can
  take a free name, or offer to interpret and so read a call. Until the owner decides, run the relay
  on a private network or behind a tunnel.

## Rules that must always hold
1. I'm only asked to interpret in a direction that I offered.
2. I'm never asked to interpret on two calls at once.
3. The other caller's lines reach me in the order spoken, each once, with none skipped.
4. When I replace an interpreter, I get exactly the lines that they left unfinished, and then those
   that came since.
5. My words go through as few interpreters as can be had when the chain is chosen, and I never wait
   while a chain is free.
6. The record has every line at every stage that anyone was sent, tied to its original, and it never
   changes.
7. Nobody outside my call reads or changes what's said on it, unless they have its record key.
