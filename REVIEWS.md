# Reviews

## 2027-01-07, at 975dcdb: no bug found

### What I tried
All of it was on the built program, over real sockets.
- 749 random sessions of 300 steps, with two calls sharing interpreters who came and went, questions,
  verbatim lines, drops and `REJOIN`s. A client that knew only the notices checked the offers, one call
  at a time, the order and words of lines, what replacements were sent, and that no free chain sat idle.
- Odd text and ids, the 2,000-byte edge, a line cut off by a drop, pipelined requests, a stranger, a
  key used as a pass, and 30 `REJOIN`s with one pass at once.
- The limits of one, three and five minutes, in real time.
- Twelve kills during four busy calls, which lost none of the 38,340 lines that were heard. A shutdown,
  writes that fail, a second relay on the same data, and data reached through a link. With each data
  file cut short or removed, the relay either had every line or refused to start.
- A `REJOIN` and a `RECORD` of 20,000 translated lines (0.2 s each), and drops during the slowest search.

### For the owner to decide
I saw each of these. None breaks a stated rule, but each could hurt a user. The worst come first.

1. **A line can be `DELIVERED` and never read, with no warning.** Bo has a pass, and his connection ends
   with three of Ann's lines unread. She gets `AWAY` and hangs up. She has `DELIVERED` for all three and
   no `UNDELIVERED`, and the record shows no loss. Should listeners confirm lines?
2. **Anyone who can reach the port can read a call.** A stranger who sent `INTERPRETER x en>fr fr>en` was
   at once sent a waiting call's line. Is the private network enough?
3. **A translation can be recorded under the wrong language.** Mia (`es>fr en>de`) has the second seat and
   has asked about a line. The first interpreter leaves, and Zoe (`de>fr`) dials in, which moves Mia to
   `en>de`. Mia's `RENDER 1/ann/1 salut`, written before she has read that, gets `OK`. It's recorded as
   `rendered mia de salut`, and Zoe is sent it as German. Should `RENDER` name its language?
4. **A long line in a non-Latin script ends the connection.** A request over 4,096 bytes gets
   `BYE too_long` in place of `ERR too_long`, and neither README.md nor NOTES.md gives that number. Ann
   says 1,949 characters of English, and Ivo's `RENDER` of 1,400 Amharic characters disconnects him. The
   same `SAY` from a caller with no pass ends the call. Even 700 such characters are refused, and a
   translation can't be split. Should a translation have more room, and the connection be kept?
5. **An interpreter who is asked a question and walks away stalls the call.** Ivo translates a line, Mia
   asks him about it, and he says nothing. After 400 s nobody had been dropped, the callers had been told
   nothing, and a free `en>fr` interpreter was still idle. Should explaining have a time limit?
6. **An interpreter's five minutes carry over to their next call.** Ivo is silent on a line for 290 s, and
   the caller hangs up. He's given a waiting call's line, and gets `BYE silent` 10 s later. Should a new
   seat start a new five minutes?
7. **An explanation can be lost without a sign.** If Bo's connection ends with one unread, `REJOIN`
   doesn't send it. If one reaches an empty seat, the replacement is sent the line with no hint that it
   was explained. Both would have to think of `SHOW`. Should it be sent again?
8. **A full relay can shut out an away caller.** Once another client had taken the last connection, Bo's
   `REJOIN` got `BYE full`. Should one be kept for him?
9. **Many interpreters dialing in at once hold up every call.** With 200 calls waiting and 345 interpreters
   free, 240 more delayed another call's `SAY` by 1 s, or by 16 s with offers chosen to be slow.

## 2027-01-07, at 6fdaa8c: two bugs

### Bugs
1. **People who read every notice at once get `BYE too_slow` when many others leave together.**
   - *Input:* Ivo (`en>fr fr>en`) is the only interpreter. Twelve en–fr calls are answered, and each
     of their callers says 50 lines. Cy then calls Di, who answers. One client closes the twelve dialers'
     connections, oldest call first, with no pause. Ivo is reading his socket all the while.
   - *Right:* Ivo stays, and gets Cy's call. The limit of 1,000 is for somebody who "falls behind", and he
     read everything as soon as it was sent.
   - *Seen:* He's seated on eleven of the ending calls in turn, gets about 1,100 notices and
     `BYE too_slow`, and Cy's call has nobody (15 runs of 15). So too with 100 calls and ten lines from
     each caller (15 of 15), and with `HANGUP` in place of closing (6 of 10).
   - *It can also end a call.* Ann has called Bo, and said a line. `i000` to `i319` and then Zoe dial in,
     all with `en>fr fr>en`, and the 320 close in order of name, as if their gateway had stopped. Zoe
     should take over. Ann and Bo, who are both reading, get over 1,000 `CHAIN` notices and `BYE too_slow`,
     and the call ends without the line (5 of 5).
   - The order and the speed matter. I didn't see it in a shuffled order, with 300 interpreters, or with
     1 ms between the interpreters' departures.
2. **At a shutdown, a speaker is given a list of lost lines that leaves some out, and is told that the
   other caller left.**
   - *Input:* Ann (en) has called Bo (fr), with no interpreter, and has said "hello". Bo sends
     `VERBATIM 1` again after each `DELIVERED`, both keep reading, and the relay gets SIGTERM.
   - *Right:* Each gets `BYE shutdown` and no `UNDELIVERED`, since NOTES.md says of a restart, "Nobody is
     sent `UNDELIVERED` then". Nor should Bo get `ENDED 1 ann`, which README.md says means that she hung up,
     left or was away too long.
   - *Seen:* Ann's last lines are `LINE 1/bo/102 1` and `BYE shutdown`. Bo's are `DELIVERED 1/bo/107`,
     `UNDELIVERED 1/ann/1`, `ENDED 1 ann`, `ERR no_call …` and `BYE shutdown`. All 40 runs had the
     `UNDELIVERED`, and three to seven lines that were `DELIVERED` and never sent to Ann. README.md does
     allow a delivered line to be lost, but here her connection was sound and she was reading.
   - It takes a client that's sending quickly as the signal comes. One request at that moment didn't do it.

### What I tried
I looked where the review above didn't, on the built program and over real sockets. All of this was right:
- Records made by two older builds (eb5904f and f6b3cfd) opened unchanged, after a shutdown and after a
  kill, and the call numbers went on from theirs.
- 400 random sessions of 250 steps against a model of questions: who may `ASK` and `EXPLAIN`, who is sent
  each, what a replacement inherits, and every entry of the record, with its language.
- The order in which interrupted and new calls get an interpreter, in 50 random queues.
- The five minutes in real time, while notices kept coming, the interpreter read slowly or not at all or
  was held up in the other direction, or a caller kept rejoining. Notices during a half-typed line.
- 480 waiting calls with full backlogs (234 MB), 400,000 lines read back after a kill, 20,000 short calls
  with steady memory, a `SHOW` of 501 entries, the 1,000th connection, and text that looks like HTTP.

### For the owner to decide
I saw each of these. None breaks a stated rule, and the review above doesn't list them.

1. **Twenty unanswered questions stop all questions at that step, even for a replacement.** Ivo asks about
   20 lines and translates each anyway, so Ann sees no need to explain. His next `ASK` gets
   `ERR many_questions`, and so does that of Kim, who replaces him. Only Ann can clear it, and she isn't
   told. Should an asker be able to withdraw a question?
2. **Two interrupted calls can each hold the interpreter that the other lacks.** One has lost its `fr>en`
   and the other its `en>fr`. Both stay one-way, though the two who remain are idle and could carry one
   whole call. New calls are kept from this. Should the older call get both?
3. **Callers can't get rid of an interpreter who doesn't translate.** Ivo sent only a `PING` each minute,
   as a client might by itself, and still had the line after nine minutes while Kim was free. Hanging up
   and calling again can seat the same person. Should a caller be able to ask for another?
4. **The records have no backup, and README.md doesn't say how to make one.** They're evidence, and only
   a line in the log at startup warns of it. The build from before `VERBATIM` also refuses to start on
   data that this one has used, so there's no going back to it. Should README.md cover both?
5. **A verbatim figure can be made to display backward.** `VERBATIM` with U+202E before `315` is passed on
   as it is, and a screen that obeys that character shows 513. Should the overrides be refused, while the
   marks that Arabic and Hebrew need are kept?
