# Notes

## Open questions about the spec
None.

## Rules that must always hold
1. I'm never placed with someone I skip, or who skips me, even in a trio.
2. No reply or notice tells anyone else who I skip, or that I skip anyone. Nobody is told that my
   list cost me a match.
3. I'm in at most one conversation in a round, counting its late seating.
4. My chat is extended only if everyone in it asked.
5. If I ask for more time and the others don't, no reply or notice tells them.
6. What I say is sent to the people who were in my chat when I said it, and never to anyone else.
   It's never saved or logged.
7. A skip that the relay has confirmed is kept, even through a power failure.
8. Only an organizer is ever sent either report, or any part of one.
9. Neither report tells someone who waited and got no match from someone who stayed away.
10. If I skip most of the others who are waiting, I'm never placed with someone I met in the last 30
    days. If that applied to me as a round started, it still does at the late seating, even if I
    leave, hang up or shorten my list.
11. A meeting that has faded never links anyone, in a round or in a report. But it's never
    forgotten, so with a longer window it counts again.
12. A late seating never changes a chat that's under way, tells its members anything, or moves a
    round's start or its bell.
13. A line that's too long changes nothing once I've signed in.

## Other rules
These are the ones that neither SPEC.md nor README.md gives.

### The clock
- If the clock is set, a round that's under way keeps its late seating and runs its full length, and
  later ones follow the new time. Between rounds, setting it forward past a round's start begins
  that round within a second, and so does the end of a freeze.
- A round isn't held if the one before is still under way at its start, and then it doesn't count
  toward anyone's wait.
- The times that `join`, `chat`, `ending` and `extended` give allow for any earlier change of the
  clock or freeze. A later one may make them wrong. They're rounded up to a second, and are never
  less than `1s`. If a notice is held up, `extended` counts from when it's sent, but `chat` and
  `ending` count from the seating and the reminder.

### Seatings
- Nobody is told who else is waiting, or how many, or why they got no match.
- If skips leave someone over, there can be a trio even when the count is even.
- Among more than 30 people with very many skips, the search for a trio may give up, and one more
  person waits. With 101 people, one of whom skips all but one, that happens in under 1% of rounds.
- Chance settles ties between pairings, and beyond eight links, strangers are all as good a match.
- Two pairs from separate circles who have met are better than one such pair of strangers, so
  someone may get their second-best match.
- Someone who has had their chat for the round and sends `join` again still counts among the others
  who are waiting, when the late seating works out who skips most of them.

### Chats
- Hanging up leaves your chat, and a chat ends when one person is left. After a chat you have to
  `join` again.
- An extension lasts until the next round's bell, so its members sit out that round. Whoever is
  still in it as that round starts sits out the late seating too. They can extend again. The
  reminder comes an eighth of `--chat` before the bell.
- A skip that's added during a chat with that person doesn't end it, since that would give the skip
  away. The chat isn't extended, even if everyone asked.
- After someone leaves a trio, "everyone" in it means the two who remain.
- Someone who is left out may guess at a skip from what they hear outside the relay, such as that
  you were both waiting. So may someone whom you tell that you asked for more, if the chat ends.

### Meetings
- Two people have met once both have said something in their chat, if both are still in it when the
  second of them first speaks. The window and the 30 days run from that moment.
- If a meeting can't be saved, the second speaker is told, the chat goes on, and it doesn't count.

### Connections
- Signing in again ends your old connection, and keeps your chat or your wait. If you had fallen too
  far behind, the notices that hadn't been written to the old one are dropped.
- A client that falls 200 notices behind is disconnected. `resumed` and `earlier` don't count toward
  that.
- `error too_long` may come before the line ends, and notices keep coming while the rest arrives.
- A message may have no control characters. A person may send 30 messages at once and then two a
  second.
