# Reviews

## 2027-01-07, at 975dcdb: no bug found

### What I tried
All of it was on the built program, over real sockets.
- 749 random sessions of 300 steps, with two calls sharing interpreters who came and went, questions,
  verbatim lines, drops and `REJOIN`s. A client that knew only the notices checked the offers, one call
  at a time, the order and words of lines, what replacements were sent, and that no free chain sat idle.
- Odd text and ids, the 2,000-byte edge, a line cut off by a drop, pipelined requests, a stranger, a
  key used as a pass, and 30 `REJOIN`s with one pass at once.
- The limits of one, three and five minutes, in real time.
- Twelve kills during four busy calls, which lost none of the 38,340 lines that were heard. A shutdown,
  writes that fail, a second relay on the same data, and data reached through a link. With each data
  file cut short or removed, the relay either had every line or refused to start.
- A `REJOIN` and a `RECORD` of 20,000 translated lines (0.2 s each), and drops during the slowest search.

### For the owner to decide
I saw each of these. None breaks a stated rule, but each could hurt a user. The worst come first.

1. **A line can be `DELIVERED` and never read, with no warning.** Bo has a pass, and his connection ends
   with three of Ann's lines unread. She gets `AWAY` and hangs up. She has `DELIVERED` for all three and
   no `UNDELIVERED`, and the record shows no loss. Should listeners confirm lines?
2. **Anyone who can reach the port can read a call.** A stranger who sent `INTERPRETER x en>fr fr>en` was
   at once sent a waiting call's line. Is the private network enough?
3. **A translation can be recorded under the wrong language.** Mia (`es>fr en>de`) has the second seat and
   has asked about a line. The first interpreter leaves, and Zoe (`de>fr`) dials in, which moves Mia to
   `en>de`. Mia's `RENDER 1/ann/1 salut`, written before she has read that, gets `OK`. It's recorded as
   `rendered mia de salut`, and Zoe is sent it as German. Should `RENDER` name its language?
4. **A long line in a non-Latin script ends the connection.** A request over 4,096 bytes gets
   `BYE too_long` in place of `ERR too_long`, and neither README.md nor NOTES.md gives that number. Ann
   says 1,949 characters of English, and Ivo's `RENDER` of 1,400 Amharic characters disconnects him. The
   same `SAY` from a caller with no pass ends the call. Even 700 such characters are refused, and a
   translation can't be split. Should a translation have more room, and the connection be kept?
5. **An interpreter who is asked a question and walks away stalls the call.** Ivo translates a line, Mia
   asks him about it, and he says nothing. After 400 s nobody had been dropped, the callers had been told
   nothing, and a free `en>fr` interpreter was still idle. Should explaining have a time limit?
6. **An interpreter's five minutes carry over to their next call.** Ivo is silent on a line for 290 s, and
   the caller hangs up. He's given a waiting call's line, and gets `BYE silent` 10 s later. Should a new
   seat start a new five minutes?
7. **An explanation can be lost without a sign.** If Bo's connection ends with one unread, `REJOIN`
   doesn't send it. If one reaches an empty seat, the replacement is sent the line with no hint that it
   was explained. Both would have to think of `SHOW`. Should it be sent again?
8. **A full relay can shut out an away caller.** Once another client had taken the last connection, Bo's
   `REJOIN` got `BYE full`. Should one be kept for him?
9. **Many interpreters dialing in at once hold up every call.** With 200 calls waiting and 345 interpreters
   free, 240 more delayed another call's `SAY` by 1 s, or by 16 s with offers chosen to be slow.
