# Interpreters in the Middle

A TCP line relay that connects two callers through one or two live interpreters. It finds the
shortest free chain for each direction of a call, passes numbered lines along it, sends questions
backward, replaces an interpreter who leaves, lets a caller whose connection drops come back, and
keeps every stage of every line on disk.

    stet build
    tmp/main --listen 127.0.0.1:7000 --data data

There is no sign-in and no encryption, since the relay is for a private network (see Limits).

## A call
Each person opens a connection, as with `nc 127.0.0.1 7000`. Here `>` is what they type, and `<` is
what they get.

    ivo > INTERPRETER ivo en>fr fr>en
    ivo < OK ivo
    ann > CALLER ann en
    ann < OK ann
    bo  > CALLER bo fr
    bo  < OK bo
    ann > CALL bo
    ann < OK 1
    bo  < RING ann en
    bo  > ANSWER ann
    bo  < OK
    bo  < CONNECTED 1 ann en KEY
    bo  < CHAIN ann en>fr:ivo
    bo  < CHAIN bo fr>en:ivo
    ann < CONNECTED 1 bo fr KEY
    ann < CHAIN ann en>fr:ivo
    ann < CHAIN bo fr>en:ivo
    ivo < ASSIGNED 1 ann en>fr
    ivo < ASSIGNED 1 bo fr>en
    ann > SAY May I see the returns?
    ann < OK 1/ann/1
    ivo < TRANSLATE 1/ann/1 en>fr May I see the returns?
    ivo > ASK 1/ann/1 Which returns?
    ivo < OK
    ann < QUESTION 1/ann/1 Which returns?
    ann > EXPLAIN 1/ann/1 The tally sheets.
    ann < OK
    ivo < EXPLANATION 1/ann/1 The tally sheets.
    ivo > RENDER 1/ann/1 Puis-je voir les procès-verbaux ?
    ivo < OK
    bo  < LINE 1/ann/1 Puis-je voir les procès-verbaux ?
    ann < DELIVERED 1/ann/1
    ann > RECORD KEY
    ann < OK 1 ann en bo fr
    ann < ENTRY 1/ann/1 TIME said ann en May I see the returns?
    ann < ENTRY 1/ann/1 TIME asked ivo en Which returns?
    ann < ENTRY 1/ann/1 TIME explained ann en The tally sheets.
    ann < ENTRY 1/ann/1 TIME rendered ivo fr Puis-je voir les procès-verbaux ?
    ann < END

`KEY` stands for 32 random hex digits, and `TIME` for a time in UTC. The id `1/ann/1` means call 1,
speaker Ann, line 1, and the line keeps it at every stage.

## The protocol
Lines are UTF-8. Each request gets `OK …` or `ERR reason hint`, and notices can arrive between
replies. A refused request changes nothing, except that after `ERR unsure` it may have been saved.

| Request | From | What it does |
|-|-|-|
| `CALLER name language` | anyone | Dials in as a caller. The first line has to be this or one of the next two |
| `INTERPRETER name en>fr …` | anyone | Dials in and offers those directions |
| `REJOIN pass N` | anyone with the pass | Takes that caller's place again (see Coming back) |
| `CALL name` | a caller | Rings another caller |
| `ANSWER name` | a caller | Answers. The call holds no interpreter until both directions can have a chain |
| `HANGUP` | a caller | Ends, cancels or declines the call at once |
| `SAY text` | a caller | Speaks a line, which waits if the chain has an empty seat |
| `VERBATIM text` | a caller | Speaks a line that no interpreter is sent (see Figures and names) |
| `RENDER id[:language] text` | an interpreter | Translates their oldest unfinished line from that speaker (see Naming the language) |
| `ASK id [note]` | whoever got the line | Asks the person one step back to clarify it, in the language that it came in. An interpreter who is asked can `ASK` further back |
| `EXPLAIN id text` | whoever was asked | Answers the person one step forward, in the language that they read |
| `PASS` | a caller on an answered call | Gets their pass, which is 32 random hex digits and the same until the call ends |
| `SHOW id` | anyone on the call | Lists that line's entries, and then `END`. If they're off the call before the list ends, `ERR` takes its place |
| `RECORD key` | anyone with the key | Lists the call's entries in order of time, and then `END`, even after a restart |
| `PING` | anyone | Shows that they're there. An interpreter who sits silently on a line for five minutes is dropped, unless they're *held up*: their own question about that very line is open. The first of a pair's five minutes also run while the second is held up, unless their own question about that same line is open |
| `QUIT` | anyone | Leaves. So does closing the connection, except for a caller with a pass |

| Notice | To | What it means |
|-|-|-|
| `RING name language` | a caller | Somebody is calling |
| `CONNECTED call name language key` | both callers | The call was answered, and this key opens its record |
| `CHAIN speaker en>es:ivo es>fr:?` | both callers, and one of a pair who stays as the other seat is emptied or filled | Who interprets that speaker. `?` is an empty seat. Callers with the same language need no chain |
| `ASSIGNED call speaker en>es` | an interpreter | They have a seat. Its unfinished lines and open questions follow |
| `RELEASED call speaker` | an interpreter | That seat is no longer needed, and any lines that they had there are no longer theirs |
| `TRANSLATE id en>es text` | an interpreter | A line to translate |
| `LINE id text` | the listener | A line, in their language unless it was sent verbatim |
| `DELIVERED id` | the speaker | The relay has queued the line for the listener's connection, which may yet be lost |
| `QUESTION id [note]`, `EXPLANATION id text` | one step back, or forward | A request for clarification, and its answer |
| `ASKED id [note]` | an interpreter | Whoever had their seat before asked this, and its explanation will come to them. To wait for it, they `ASK` too |
| `AWAY call name`, `BACK call name` | everyone else on the call | That caller's connection has ended, or they've come back. An interpreter who joins meanwhile gets `AWAY` too |
| `UNDELIVERED id` | both callers | The call is ending without that line |
| `ENDED call name` | everyone on the call | That caller hung up, left, or was away for three minutes |
| `BYE reason` | anyone | The connection ends: `quit`, `replaced`, `shutdown`, `full`, `silent`, `too_long` or `too_slow` |

## Figures and names
A count, a station's code or a name needs no translating, so `VERBATIM` sends it just as it was typed.

    ann > VERBATIM PS-0417/B
    ann < OK 1/ann/2
    bo  < LINE 1/ann/2 PS-0417/B
    ann < DELIVERED 1/ann/2

It's accepted or refused as `SAY` is, and needs no interpreter in any seat. But it never overtakes:
if an earlier line of that speaker is still to be translated, it waits, and follows that one at once.
Its entry in the record has the stage `verbatim` in place of `said`. Otherwise it's a line like any
other, which is held for an away caller, and can be asked about along the chain once it's delivered.

## Naming the language
Any `RENDER` may name the language that it's written in. Somebody who has unfinished lines, and is moved
to a seat of that chain that writes another language, must name it until one of their `RENDER`s has been
accepted there.

    mia < RELEASED 1 ann
    mia < ASSIGNED 1 ann en>de
    mia < TRANSLATE 1/ann/1 en>de hello
    mia > RENDER 1/ann/1 salut
    mia < ERR wrong_language …
    mia > RENDER 1/ann/1:de hallo
    mia < OK

Naming a language that the seat doesn't write also gets `ERR wrong_language`. Any other reason to refuse
the `RENDER` comes first.

## Coming back
A caller with a pass is *away* once their connection ends in any way but `QUIT` or a shutdown. The
call goes on for three minutes, and the lines that are ready for them are *held*.

    ann > PASS
    ann < OK P
          (Ann's connection drops. She has read one of Bo's lines, and Ivo translates another.)
    bo  < AWAY 1 ann
    ann > REJOIN P 1
    ann < OK 1 ann 1 1
    ann < CONNECTED 1 bo fr KEY
    ann < CHAIN ann en>fr:ivo
    ann < CHAIN bo fr>en:ivo
    ann < LINE 1/bo/2 Here they are.
    bo  < BACK 1 ann
    bo  < DELIVERED 1/bo/2

`P` stands for the pass. After it comes N, the number of the last of the other caller's lines that
they read, or 0. The reply is `OK call name said delivered`: how many of their own lines the relay has
accepted, and how many of those it has delivered. Then come `CONNECTED`, the chains, `AWAY` if the
other caller is, every line after N, the explanations that came while they were away, and the open
questions that are theirs to explain.

If their old connection is still open, it gets `BYE replaced`. A pass that doesn't work gets
`ERR no_pass`, and an N above the number of lines delivered gets `ERR ahead`. Both close the new
connection.

## Shutting down
At SIGTERM the relay stops carrying out requests. Everyone is sent the notices that were waiting for them
and then `BYE shutdown`, which may be all that a late request gets. Nobody is told that anyone has left.
The relay waits for as long as a client keeps reading, and gives up on one that has taken nothing for
three seconds.

## Limits
A name or a language is 1 to 35 letters, digits and hyphens, in any case. A text has no control
characters, and up to 2,000 bytes, or 8,000 in a `RENDER`. The whole line may have 4,096 bytes, or
10,096 for a `RENDER`. A longer request gets one `ERR too_long` once it has ended, and only a first line
that's too long ends its connection.

The relay takes 1,000 connections, with 20 directions for each
interpreter. A speaker can be 50 lines ahead of the listener, each step of a chain can have 20 open
questions, and somebody who falls 1,000 notices behind is dropped. Until their connection has ended,
a `SAY`, `VERBATIM` or `RENDER` that's meant for them gets `ERR unreachable`.

Only `LINE`, `DELIVERED`, `EXPLANATION`, `RING`, `CONNECTED` and `BACK` count among those 1,000, since
other people's leaving can send any number of the other kinds at once. Somebody who reads nothing for a
minute once their connection is full is dropped, whatever is waiting for them.

- `DELIVERED` means queued for the listener, who doesn't confirm lines. If their connection is then
  lost and they don't come back, the speaker gets no `UNDELIVERED`, and the record doesn't show the
  loss.
- The relay only sees reading as the client's system reports it, in steps that can be over 100 KB. So at
  a shutdown a very slow reader can look stopped, and then gets only what their connection holds.
- An explanation that a dying connection swallows isn't sent again. `SHOW` has it.
- A `REJOIN` needs a free connection, and none is kept for an away caller, so a full relay gives it
  `BYE full`. A replaced connection that has stopped reading keeps its own for up to a minute.
- A pass is sent in the clear, so anyone who can read the network can take that caller's place.
- Anyone who can reach the port can take a free name, or offer to interpret and so read a call.
- Each interpreter who dials in starts a search for each waiting call, and all calls wait for it. With
  200 calls waiting and 350 interpreters free, 240 more at once took 3 s with ordinary offers, and 45 s
  with offers chosen to be slow.
- The notices that don't count are kept in memory until they're read. When 498 full calls ended together,
  their interpreter's took about 80 MB. A client that dialed in and quit without a pause, for the minute
  that a stalled caller had, made 1.3 million, which took 850 MB and held up all calls for 2 s.
- Records are kept for ever, as they're evidence. There's no quota, so one client can fill the disk,
  and lines are then refused.
- Only the first of a pair has a time limit for explaining, and only while the second is held up. No
  other question starts anybody's time, and callers are never timed. The asker can still translate the
  line as best they can.
- The relay can't tell what language a text is in, so a `RENDER` that names none, and needn't, counts for
  the seat that its sender has when it arrives. One that was written for an earlier seat can still get
  through if they were released and only later seated again, were moved again while they had no lines,
  or have since had a `RENDER` accepted. A client that always names the language is safe from that.

## How sure it is
Each person has an *outbox*, where their notices wait for their connection. Here "sent" and "delivered"
mean put in that outbox, and not that they've been read.

**Proved for every request,** including any that's added later (src/state.stet):
- Nobody is on two calls, and everyone on a call is dialed in or away. An interpreter is seated, and
  sent lines, only in a direction that they offered when they dialed in.
- Lines are delivered only to the listener, in the order spoken, each once and with none skipped. The
  speaker gets `DELIVERED` for just those. For a `REJOIN`, see below.
- Lines are held for just those callers who are away, and none is delivered to them. A held
  line is never sent to an interpreter again. A name is only kept for an away caller while their call
  lasts.
- A replacement is sent exactly the lines that are still to be translated at their seat, and nobody
  else is sent any again. If the new chain goes by way of another language, or none, it starts from the
  originals of the lines that are neither delivered nor held.
- Nobody is asked to translate a verbatim line. One waits only while an earlier line of its speaker is
  still to be translated, and is then delivered in the same words, or held. The words that a `REJOIN`
  sends are only tested.
- A notice about a line goes only to somebody who is on its call.
- When a call ends, other than by a shutdown or a crash, each caller who is still connected is sent
  `UNDELIVERED` for just the lines of either speaker that weren't delivered, held ones included.
- The record is only added to.
- An outbox gives out its notices once each, and in order.
- Once the relay has closed for a shutdown, no call changes and nothing is added to any outbox.

There are two exceptions. Somebody who is 1,000 notices behind misses any later ones, and gets
`BYE too_slow`, though it's proved that no delivered line is left out of their outbox. An away caller
misses every notice but explanations, and a drop or a `REJOIN` throws away the others that were waiting.

**Proved of today's requests** (src/relay.stet, src/reading.stet and `State.bring_back`), until a
shutdown:
- `CALL`, `ANSWER`, `HANGUP`, `SAY`, `VERBATIM`, `RENDER` and `PASS` are accepted exactly when they're
  valid. That they then take effect is only tested, except as this list says. That includes passing on
  a `SAY` or a `RENDER`, and ending the call on a `HANGUP`.
- Somebody who leaves is taken off their call, and their outbox is emptied.
- Nobody's leaving, dropping or hanging up puts anyone else 1,000 notices behind.
- A translation that names its language is accepted only from a seat that writes it, and is recorded
  under it.
- A `VERBATIM` puts just the words that were accepted in the listener's outbox, or keeps them until
  their turn, unless the line is held.
- A caller with a pass who drops is away until three minutes from then, and anyone else has left.
  Ending the call at that time is only tested.
- A `REJOIN` takes a caller's place exactly when it has their pass, on a call that's still going, and N
  isn't ahead. No other request gives a name that's held to another connection. Finding the caller from
  the pass is only tested.
- A connection that doesn't hold a name has no command carried out under it and takes none of its
  notices, and its ending changes nothing.
- A caller who comes back is told the right counts, and is owed just the lines after N that were
  delivered or held, in order and once each. That they're all sent, in the right words and before
  anything later, is only tested.
- Each `SAY`, `VERBATIM`, `RENDER`, `ASK` and `EXPLAIN` that's accepted adds one entry, with its line,
  stage, author and text.
- Somebody who isn't on a call can't `SHOW`, `RENDER`, `ASK` or `EXPLAIN` its lines, and their refusal
  depends only on whether they're on another. Apart from `SHOW` and the lines of a `REJOIN`, a record
  is read only by its key.

**Proved for one direction of a call** (src/chains.stet, src/channels.stet and src/questions.stet):
- Given the available interpreters, the search finds a shortest chain whenever there is one, and a
  broken chain that nobody is working on is mended with as few as possible.
- A pair whose empty seats can be filled is mended, and keeps its middle language unless one
  interpreter takes over.
- Nobody is taken off a line, except the second of a pair who is held up by an empty seat that can't
  be filled. They're only left waiting if the available interpreters can make no chain at all, and
  they then keep their seat and their question.
- Whenever its seats change, `CHAIN` goes to both callers and to an interpreter who has kept theirs.
- Whoever got a line can ask about it, within the limits, and whoever was asked can explain. An
  interpreter can ask about a verbatim line once it's delivered or held. A question goes only one step
  back, and an explanation only one step forward. An empty seat's goes to nobody.
- A replacement is sent the open questions on both sides of their seat, and none of those holds them up.
- A translation is passed on as the language that its seat writes. Just those who are moved in the middle
  of a line to a seat that writes another have to name it, until they translate there or lose the seat.
- The call is waiting for just those interpreters who have a line and aren't held up, and for the first
  of a pair who owes the second an explanation. So if no seat is empty and a line is unfinished, it's
  waiting for an interpreter, or for the speaker to explain the oldest. Timing their five minutes, and
  dropping them, is only tested.

The proofs take the store's word for its tables and indexes. They're about requests that finish. A
panic, a full disk or a limit of the store can still refuse one, which then changes nothing.

**Checked on every change,** which is refused if it would break it: each entry's line has its original
in the record.

**Only tested:**
- Parsing, carrying out the command that was typed under its sender's name, and getting notices from
  an outbox onto the socket. That includes refusing a long request, and dropping a client that has
  stopped reading.
- That SIGTERM closes the relay, that each reader then gets the rest of their outbox and `BYE shutdown`,
  and that the relay stops.
- That the words which are passed on, other than a verbatim line's, are the ones that were recorded,
  the language of each entry that didn't name one, and that the record outlasts a crash or a power
  failure.
- That the record's indexes find the right call for a key and the right entries for a line, and that
  no other reply to an outsider depends on what was said.
- That every free interpreter is considered, which call gets them, and that it happens at once. Which
  of two equally short chains is chosen, that `ASSIGNED` and `RELEASED` are sent, and that `CHAIN`
  gets from its direction of the call to the outboxes.
- That an away caller's explanations are kept for them, and that those, `AWAY`, `BACK`, a held line's
  `DELIVERED` and the rest of what follows a `REJOIN` get to the right connections, in order.
- That a pass is random, and that `PASS` replies with the caller's own.
- That a replaced connection gets `BYE replaced` and can read no more, and which endings count as a drop.
- That a valid `ASK` or `EXPLAIN` reaches its direction of the call, and the time limits.
- That the store accepts a departure from a call that holds as much as one can, a takeover of a
  direction that does, and a translation with 49 verbatim lines behind it.
