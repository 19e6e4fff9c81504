# Interpreters in the Middle

This relay lets two people who share no language hold a typed conversation through live interpreters.
It's made for election observers who need to speak with local officials, and who need a record of what
each side said and how it was translated.

Two kinds of people connect to it over TCP. *Callers* each give their one language, and ring each other.
*Interpreters* list the directions in which they work, such as `en>fr` for English into French, and wait
to be given a call. The relay passes each line to its interpreter, sends questions back toward the
speaker, replaces an interpreter who leaves, and keeps every stage of every line on disk.

Each direction of a call has a *chain*, which is the route that one speaker's lines take to the listener.
A chain is made of *seats*, and a seat is the place for one interpreter to translate from one language
into another. The relay uses one seat if it can, and otherwise a *pair* of different people, as in
`en>es` and then `es>fr`. One person may have a seat in both of a call's chains. A seat is *empty* until
somebody fills it, and again when they leave, and lines wait there meanwhile.

An interpreter translates each speaker's lines oldest first. They're *held up* if they've asked a question
about the very line that they have to translate next, and it hasn't been answered.

## Running a call
Build the relay and start it. It has no sign-in and no encryption, so keep it on a private network.

    stet build
    tmp/main --listen 127.0.0.1:7000 --data data

In this call Ann, an observer, speaks to Bo, an official, through Ivo. Give each of them a terminal that
runs `nc 127.0.0.1 7000`, and type their first line within a minute. Below, `>` marks what that person
types, and `<` marks what they get.

    ivo > INTERPRETER ivo en>fr fr>en
    ivo < OK ivo
    ann > CALLER ann en
    ann < OK ann
    bo  > CALLER bo fr
    bo  < OK bo
    ann > CALL bo
    ann < OK 1
    bo  < RING ann en
    bo  > ANSWER ann
    bo  < OK
    bo  < CONNECTED 1 ann en KEY
    bo  < CHAIN ann en>fr:ivo
    bo  < CHAIN bo fr>en:ivo
    ann < CONNECTED 1 bo fr KEY
    ann < CHAIN ann en>fr:ivo
    ann < CHAIN bo fr>en:ivo
    ivo < ASSIGNED 1 ann en>fr
    ivo < ASSIGNED 1 bo fr>en
    ann > SAY May I see the returns?
    ann < OK 1/ann/1
    ivo < TRANSLATE 1/ann/1 en>fr May I see the returns?
    ivo > ASK 1/ann/1 Which returns?
    ivo < OK
    ann < QUESTION 1/ann/1 Which returns?
    ann > EXPLAIN 1/ann/1 The tally sheets.
    ann < OK
    ivo < EXPLANATION 1/ann/1 The tally sheets.
    ivo > RENDER 1/ann/1 Puis-je voir les procès-verbaux ?
    ivo < OK
    bo  < LINE 1/ann/1 Puis-je voir les procès-verbaux ?
    ann < DELIVERED 1/ann/1
    ann > RECORD KEY
    ann < OK 1 ann en bo fr
    ann < ENTRY 1/ann/1 TIME said ann en May I see the returns?
    ann < ENTRY 1/ann/1 TIME asked ivo en Which returns?
    ann < ENTRY 1/ann/1 TIME explained ann en The tally sheets.
    ann < ENTRY 1/ann/1 TIME rendered ivo fr Puis-je voir les procès-verbaux ?
    ann < END

`KEY` stands for 32 random hex digits, which Ann copies from her `CONNECTED` line, and `TIME` stands for
a time in UTC. The id `1/ann/1` means call 1, speaker Ann, line 1, and the line keeps it at every stage.

## The protocol
Lines are UTF-8. Each request gets `OK …` or `ERR reason hint`, and notices can arrive between
replies. A refused request changes nothing, except that after `ERR unsure` it may have been saved.

| Request | From | What it does |
|-|-|-|
| `CALLER name language` | anyone | Dials in as a caller. The first line has to be this or one of the next two |
| `INTERPRETER name en>fr …` | anyone | Dials in and offers those directions |
| `REJOIN pass N` | anyone with the pass | Takes that caller's place again (see Coming back) |
| `CALL name` | a caller | Rings another caller |
| `ANSWER name` | a caller | Answers. The call holds no interpreter until both directions can have a chain |
| `HANGUP` | a caller | Ends, cancels or declines the call at once |
| `SAY text` | a caller | Speaks a line, which waits if the chain has an empty seat |
| `VERBATIM text` | a caller | Speaks a line that no interpreter is sent (see Figures and names) |
| `RENDER id[:language] text` | an interpreter | Translates their oldest unfinished line from that speaker (see Naming the language) |
| `ASK id [note]` | whoever got the line | Asks the person one step back to clarify it, in the language that it came in. An interpreter who is asked can `ASK` further back |
| `EXPLAIN id text` | whoever was asked | Answers the person one step forward, in the language that they read |
| `PASS` | a caller on an answered call | Gets their pass, which is 32 random hex digits and the same until the call ends |
| `SHOW id` | anyone on the call | Lists that line's entries, and then `END`. If they're off the call before the list ends, `ERR` takes its place |
| `RECORD key` | anyone with the key | Lists the call's entries in order of time, and then `END`, even after a restart |
| `PING` | anyone | Shows that they're there (see The five minutes) |
| `QUIT` | anyone | Leaves. So does closing the connection, except for a caller with a pass |

| Notice | To | What it means |
|-|-|-|
| `RING name language` | a caller | Somebody is calling |
| `CONNECTED call name language key` | both callers | The call was answered, and this key opens its record |
| `CHAIN speaker en>es:ivo es>fr:?` | both callers, and one of a pair who stays as the other seat is emptied or filled | Who interprets that speaker. `?` is an empty seat. Callers with the same language need no chain |
| `ASSIGNED call speaker en>es` | an interpreter | They have a seat. Its unfinished lines and open questions follow |
| `RELEASED call speaker` | an interpreter | That seat is no longer needed, and any lines that they had there are no longer theirs |
| `TRANSLATE id en>es text` | an interpreter | A line to translate |
| `LINE id text` | the listener | A line, in their language unless it was sent verbatim |
| `DELIVERED id` | the speaker | The relay has queued the line for the listener's connection, which may yet be lost |
| `QUESTION id [note]`, `EXPLANATION id text` | one step back, or forward | A request for clarification, and its answer |
| `ASKED id [note]` | an interpreter | Whoever had their seat before asked this, and its explanation will come to them. To wait for it, they `ASK` too |
| `AWAY call name`, `BACK call name` | everyone else on the call | That caller's connection has ended, or they've come back. An interpreter who joins meanwhile gets `AWAY` too |
| `UNDELIVERED id` | both callers | The call is ending without that line |
| `ENDED call name` | everyone on the call | That caller hung up, left, or was away for three minutes |
| `BYE reason` | anyone | The connection ends: `quit`, `replaced`, `shutdown`, `full`, `silent`, `too_long` or `too_slow` |

## The five minutes
An interpreter who is silent for five minutes while their call is waiting for them gets `BYE silent`, and
is replaced as if they had left. Callers have no such limit, and nor does an interpreter with nothing to do.

A call waits for an interpreter in two cases:
- **They have a line to translate, and aren't held up.** A question about any other line doesn't stop
  their time, and nor does being held up in the call's other direction. A question that they inherited
  with the seat only stops it once they've sent their own `ASK` about that line.
- **They're the first of a pair, and the second is held up,** so they owe an explanation. This doesn't
  count while their own question to the speaker about that same line is open, or while the second seat
  is empty.

Each person has one five minutes for all that they owe. It starts when the call begins to wait for them,
so somebody who was held up has all of it after the explanation. It can start without a notice, as when
the second of a pair finishes a line and has already asked about the next. Any line that they send starts
it again, so an interpreter who needs longer sends `PING`.

## Figures and names
A count, a station's code or a name needs no translating, so `VERBATIM` sends it just as it was typed.

    ann > VERBATIM PS-0417/B
    ann < OK 1/ann/2
    bo  < LINE 1/ann/2 PS-0417/B
    ann < DELIVERED 1/ann/2

It's accepted or refused as `SAY` is, and needs no interpreter in any seat. But it never overtakes:
if an earlier line of that speaker is still to be translated, it waits, and follows that one at once.
Its entry in the record has the stage `verbatim` in place of `said`. Otherwise it's a line like any
other, and can be asked about along the chain once it has stopped waiting.

## Naming the language
Any `RENDER` may name the language that it's written in. Somebody who has unfinished lines, and is moved
to a seat of that chain that writes another language, must name it until one of their `RENDER`s has been
accepted there. Here Mia was putting a line into French when she was moved.

    mia < RELEASED 1 ann
    mia < ASSIGNED 1 ann en>de
    mia < TRANSLATE 1/ann/1 en>de hello
    mia > RENDER 1/ann/1 salut
    mia < ERR wrong_language …
    mia > RENDER 1/ann/1:de hallo
    mia < OK

Naming a language that the seat doesn't write also gets `ERR wrong_language`. Any other reason to refuse
the `RENDER` comes first. Having to name the language lasts through a change of partner, and ends with the
seat. So it doesn't outlast a second move that's made while the interpreter has no lines.

## Coming back
A caller who may lose their connection can ask for a *pass*. They're then *away* if it ends in any way but
`QUIT` or a shutdown, even if it's the relay that drops them. The call goes on for three minutes, and the
lines that are ready for them are *held*. This carries on the call above.

    ann > PASS
    ann < OK P
          (Ann closes her connection.)
    bo  < AWAY 1 ann
    ivo < AWAY 1 ann
    bo  > SAY Les voici.
    bo  < OK 1/bo/1
    ivo < TRANSLATE 1/bo/1 fr>en Les voici.
    ivo > RENDER 1/bo/1 Here they are.
    ivo < OK
          (Ann opens a new connection.)
    ann > REJOIN P 0
    ann < OK 1 ann 2 2
    ann < CONNECTED 1 bo fr KEY
    ann < CHAIN ann en>fr:ivo
    ann < CHAIN bo fr>en:ivo
    ann < LINE 1/bo/1 Here they are.
    ivo < BACK 1 ann
    bo  < BACK 1 ann
    bo  < DELIVERED 1/bo/1

`P` stands for the pass. After it comes N, the number of the last of the other caller's lines that
they read, or 0. The reply is `OK call name said delivered`: how many of their own lines the relay has
accepted, and how many of those it has delivered. Then come `CONNECTED`, the chains, `AWAY` if the
other caller is, every line after N, the explanations that came while they were away, and the open
questions that are theirs to explain.

If their old connection is still open, it gets `BYE replaced`. A pass that doesn't work gets
`ERR no_pass`, and an N above the number of lines delivered gets `ERR ahead`. Both close the new
connection.

## Shutting down
At SIGTERM the relay stops carrying out requests. Everyone is sent the notices that were waiting for them
and then `BYE shutdown`, which may be all that a late request gets. Nobody is told that anyone has left.
The relay waits for as long as a client keeps reading, and gives up on one that has taken nothing for
three seconds.

## Keeping the records
The records are in the folder that `--data` names. A restart ends every call, and only they remain. They're
kept for ever, as they're evidence. There's no quota, so one client can fill the disk, and lines are then
refused.

**The relay doesn't back them up,** and warns of that as it starts. To make a backup, stop it with SIGTERM,
wait until it has exited, copy the whole folder, and start it again. A copy that's made while it runs may
not be whole.

    cp -a data data-backup

Keep the copy on another disk, and keep it private, since it has every call's words and key. To restore
it, start the relay with `--data` naming a copy of it.

**An earlier build may refuse data that a newer one has used,** as the build from before `VERBATIM` does. So
make a backup before you upgrade. Going back to that backup loses what was recorded since.

## Limits
### Sizes and times
A name or a language is 1 to 35 letters, digits and hyphens, in any case. A text has no control
characters, and up to 2,000 bytes, or 8,000 in a `RENDER`. Spaces before and after it are dropped. The
whole line may have 4,096 bytes, or 10,096 for a `RENDER`. A longer request gets one `ERR too_long` once it
has ended, and only a first line that's too long ends its connection.

The relay takes 1,000 connections, with 20 directions for each interpreter. A speaker can have 50 lines
that aren't delivered yet, counting held and verbatim ones. Each step of a chain can have 20 open questions.

Each person has an *outbox*, where their notices wait for their connection. It's *full* once it has 1,000
of the kinds `LINE`, `DELIVERED`, `EXPLANATION`, `RING`, `CONNECTED` and `BACK`. The other kinds don't
count, since other people's leaving can send any number of those at once. Somebody whose outbox is full
gets what's in it and then `BYE too_slow`. Until their connection has ended, a `SAY`, `VERBATIM` or
`RENDER` that's meant for them gets `ERR unreachable`.

Anyone is dropped who takes a minute to begin their first line, pauses that long in the middle of a line,
or reads nothing for that long once their connection is full.

### What can stall a call
- Twenty unanswered questions at one step block any more there, even a replacement's, and even if their
  lines have all been translated. Only an explanation makes room, and whoever owes it isn't told so.
- Two interrupted calls can each hold the interpreter that the other lacks. Both then work in only one
  direction, until another interpreter is free or one of the calls ends.
- An interpreter who only sends `PING` keeps their seat. The callers can't ask for another, and calling
  again may seat the same person.
- Only the first of a pair has a time limit for explaining. Somebody who gets no answer can still
  translate the line as best they can.
- The five minutes carry over to the next call. If an interpreter has been silent on a line for four
  minutes when its call ends, and is at once sent another call's line, they have one minute left.

### What can be lost or misread
- `DELIVERED` means queued for the listener, who doesn't confirm lines. If their connection is then
  lost and they don't come back, the speaker gets no `UNDELIVERED`, and the record doesn't show the
  loss.
- The relay only sees reading as the client's system reports it, in steps that can be over 100 KB. So at
  a shutdown a very slow reader can look stopped, and then gets only what their connection holds.
- An explanation that a dying connection swallows isn't sent again. `SHOW` has it.
- Characters that override the direction of writing are passed on and recorded, so a figure can display
  backward. A screen that obeys U+202E shows `315` after it as 513.
- The relay can't tell what language a text is in, so a `RENDER` that names none, and needn't, counts for
  the seat that its sender has when it arrives. One that was written for an earlier seat can still get
  through if they were released and only later seated again, were moved again while they had no lines,
  or have since had a `RENDER` accepted. A client that always names the language is safe from that.

### Who is trusted
- Anyone who can reach the port can take a free name, or offer to interpret and so read a call.
- A pass is sent in the clear, so anyone who can read the network can take that caller's place.

### A busy relay
- A `REJOIN` needs a free connection, and none is kept for an away caller, so a full relay gives it
  `BYE full`. A replaced connection that has stopped reading keeps its own for up to a minute.
- Each interpreter who dials in starts a search for each waiting call, and all calls wait for it. With
  200 calls waiting and 350 interpreters free, 240 more at once took 3 s with ordinary offers, and 45 s
  with offers chosen to be slow.
- The notices that don't fill an outbox are kept in memory until they're read. When 498 full calls ended
  together, their interpreter's took about 80 MB. A client that dialed in and quit without a pause, for the
  minute that a stalled caller had, made 1.3 million, which took 850 MB and delayed all calls for 2 s.

## How sure it is
What's *proved* has been shown by Stet's prover to hold for every input, and `stet prove --thorough` checks
it. What's *only tested* has been tried on examples and random sessions, by `stet test --thorough --scripts`.

The proofs begin once a request has been read, and end at the outbox. So here "sent" and "delivered" mean
put in somebody's outbox. Parsing, carrying out the command that was typed under its sender's name, and
getting notices from an outbox onto the socket are only tested.

Two kinds of people aren't sent everything. Somebody whose outbox is full misses any later notice, though
it's proved that no delivered line is left out. An away caller misses every notice but explanations, and
a drop or a `REJOIN` throws away the others that were waiting.

The proofs also take the store's word for its tables and indexes, and are about requests that finish. A
panic, a full disk, a limit of the store or a shutdown can still refuse one, which then changes nothing.

### The three promises
SPEC.md makes these. Each is proved for every request, including any that's added later (src/state.stet).

1. **An interpreter is used only in a direction they offered, and on one call at a time.** They're seated,
   and sent lines, only in a direction that they gave when they dialed in. Nobody is on two calls.
2. **Each speaker's lines arrive in the order spoken.** They're delivered only to the listener, each once
   and with none skipped, and the speaker gets `DELIVERED` for just those. An outbox gives out its notices
   in order, and is then empty unless it was full. For the lines of a `REJOIN`, see below.
3. **Replacing an interpreter resends exactly the lines that they had left unfinished.** A replacement is
   sent just the lines that are still to be translated at their seat, and nobody else is sent any again.
   But if the new chain goes by way of another language, or none, it starts from the originals of all the
   lines that are neither delivered nor held.

### Will my call go through?
It's proved that:
- `CALL`, `ANSWER`, `HANGUP`, `SAY`, `VERBATIM`, `RENDER` and `PASS` are accepted exactly when they're valid.
- Everyone on a call is dialed in or away. Somebody who leaves is taken off it, and their outbox is emptied.
- When a call ends, other than by a shutdown or a crash, each caller who is still connected is sent
  `UNDELIVERED` for just the lines of either speaker that weren't delivered, held ones included.

Apart from what this page calls proved, it's only tested that an accepted request takes effect. That
includes passing on a `SAY` or a `RENDER`, and ending the call on a `HANGUP`.

### Will I get an interpreter?
For one direction of a call, and given the interpreters who are available, it's proved that:
- The search finds a shortest chain whenever there is one, and a broken chain that nobody is working on
  is mended with as few interpreters as possible.
- A pair whose empty seats can be filled is mended, and keeps its middle language unless one
  interpreter takes over.
- Nobody is taken off a line, except the second of a pair who is held up by an empty seat that can't
  be filled. They're only left waiting if no chain at all can be made, and they then keep their seat and
  their question.
- Whenever the seats change, `CHAIN` is addressed to both callers and to an interpreter who has kept theirs.

It's only tested that every free interpreter is considered, that they're considered at once, which call
gets them, and which of two equally short chains is chosen. So is that `ASSIGNED`, `RELEASED` and `CHAIN`
reach the outboxes.

### Will a question be answered, and a silent interpreter replaced?
For one direction of a call, it's proved that:
- Whoever got a line can ask about it, within the limits, and whoever was asked can explain. An
  interpreter can ask about a verbatim line once it's delivered or held.
- A question goes only one step back, and an explanation only one step forward. If that step is an empty
  seat, it goes to nobody.
- A replacement is sent the open questions on both sides of their seat, and none of those holds them up.
- The call waits for an interpreter in just the two cases under The five minutes. So if no seat is empty
  and a line is still to be translated, it's waiting for an interpreter, or for the speaker to explain
  the oldest.

It's only tested that a valid `ASK` or `EXPLAIN` reaches its direction of the call, that the five minutes
are timed, and that the interpreter is then dropped.

### Will the words be right?
It's proved that:
- Nobody is asked to translate a verbatim line. It waits only while an earlier line of its speaker is
  still to be translated, and is then delivered in just the words that were accepted, or held.
- A translation is passed on as the language that its seat writes. One that names its language is
  accepted only from a seat that writes it, and is recorded under it.
- Just those who are moved in the middle of a line to a seat that writes another language have to name
  it, until they translate there or lose the seat.

It's only tested that the words of any other line are passed on as they were recorded, and that a `REJOIN`
sends the right words, even for a verbatim line.

### Can I rely on the record?
It's proved that:
- The record is only added to.
- Each `SAY`, `VERBATIM`, `RENDER`, `ASK` and `EXPLAIN` that's accepted adds one entry, with its line,
  stage, author and text.

That each entry's line has its original in the record is checked on every change, which is refused if it
would break that. It's only tested that the record outlasts a crash or a power failure, that an entry which
named no language has the right one, and that a key finds the right call and an id the right entries.

### Who can read my call?
It's proved that:
- A notice about a line goes only to somebody who is on its call.
- Somebody who isn't on a call can't `SHOW`, `RENDER`, `ASK` or `EXPLAIN` its lines, and their refusal
  depends only on whether they're on another.
- Apart from `SHOW` and the lines of a `REJOIN`, a record is read only by its key.

It's only tested that no other reply to an outsider depends on what was said.

### What if my connection drops?
It's proved that:
- A caller with a pass who drops is away until three minutes from then, and anyone else has left. A name
  is only kept for an away caller while their call lasts.
- Lines are held for just those callers who are away, and none is delivered to them. A held line is never
  sent to an interpreter again.
- A `REJOIN` takes a caller's place exactly when it has their pass, on a call that's still going, and N
  isn't ahead. No other request gives a name that's in use to another connection.
- A connection that doesn't hold a name has no command carried out under it and takes none of its
  notices, and its ending changes nothing.
- A caller who comes back is told the right counts, and is owed just the lines after N that were
  delivered or held, in order and once each.

It's only tested that:
- Those lines are all sent, before anything later.
- A pass is random, `PASS` replies with the caller's own, and a `REJOIN` finds the caller from it.
- The right endings count as a drop, and the call ends when the three minutes do.
- An away caller's explanations are kept for them. Those, `AWAY`, `BACK`, a held line's `DELIVERED` and the
  rest of what follows a `REJOIN` get to the right connections, in order.
- A replaced connection gets `BYE replaced`, and can read no more.

### What if the relay is busy, or shuts down?
It's proved that:
- Nobody's leaving, dropping or hanging up fills anyone else's outbox.
- Once the relay has closed for a shutdown, no call changes and nothing is added to any outbox.

It's only tested that:
- SIGTERM closes the relay, each reader then gets the rest of their outbox and `BYE shutdown`, and the
  relay stops.
- A long request is refused, and a client is dropped if it stops reading or stops in the middle of a line.
- The store accepts a departure from a call that holds as much as one can, a takeover of a direction that
  does, and a translation with 49 verbatim lines behind it.
