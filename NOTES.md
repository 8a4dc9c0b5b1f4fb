# Notes

## Open questions about the spec
None.

## Rules that must always hold
1. I'm never placed with someone I skip, or who skips me, even in a trio.
2. Nobody else is told who I skip, or that I skip anyone. Nobody is told that my list cost me a
   match.
3. I'm in at most one conversation in a round, counting its late seating.
4. My chat is extended only if everyone in it asked.
5. If I ask for more time and the others don't, they never find out.
6. What I say is sent to the people who were in my chat when I said it, and never to anyone else.
   It's never saved or logged.
7. A skip that the relay has confirmed is kept, even through a power failure.
8. Only an organizer is ever sent either report, or any part of one.
9. If I skip most of the others who are waiting, I'm never placed with someone I met in the last 30
   days, whatever the window is. If that applied to me as a round started, it still does at the late
   seating.
10. A meeting that has faded never links anyone, in a round or in a report.
11. Fading forgets nothing. With a longer window, the meeting counts again.
12. Neither report tells someone who waited and got no match from someone who stayed away.
13. A late seating never changes a chat that's under way, and tells its members nothing.
14. A late seating never moves a round's start or its bell.
15. `resumed`, `earlier` and `expired` give away no skip, and no request for more time.
16. A line that's too long changes nothing once I've signed in.

## Other rules
- Rounds run all day, on the clock. The office agrees on which one is coffee time.
- If the clock is set, a round that's under way keeps its late seating and runs its full length, and
  later ones follow the new time. Between rounds, setting it forward past a round's start begins
  that round within a second, and so does the end of a freeze. A round isn't held if the one before
  is still under way at its start.
- The times that `join`, `chat`, `ending` and `extended` give allow for any earlier change of the
  clock or freeze. A later one may make them wrong. They're rounded up to a second, and are never
  less than `1s`.
- Nobody is told who else is waiting, or how many, or why they got no match.
- Someone who is left out may guess at a skip from what they hear outside the relay, such as that
  you were both waiting. So may someone whom you tell that you asked for more, if the chat ends.
- After a chat you have to `join` again. If you got no match, you go on waiting until your wait
  expires. A round that isn't held doesn't count toward that.
- If skips leave someone over, there can be a trio even when the count is even.
- Among more than 30 people with very many skips, the search for a trio may give up, and one more
  person waits. With 101 people, one of whom skips all but one, that happens in under 1% of rounds.
- Chance settles ties between pairings.
- Two pairs from separate circles who have met are better than one such pair of strangers, so
  someone may get their second-best match.
- Two people's latest meeting is recent if it was less than `--window` ago, and otherwise has faded.
  Only a shared team or a recent meeting links them, but they're never strangers again.
- The best match is a stranger from another circle, then whoever I met longest ago in another
  circle, then the stranger in my circle who's the most links away, and then whoever I met longest
  ago.
- In choosing the best match, teammates count as having met a day ago, unless they had coffee since.
  Beyond eight links, strangers are all as good a match.
- Two people have met once both have said something in their chat. If that can't be saved, the
  second speaker is told, the chat goes on, and it doesn't count as a meeting.
- A chat in which one of two people says nothing isn't a meeting for them, even for the 30 days.
- A meeting that's dated in the future counts as just now. The 30 days run from when the second of
  the two first spoke in their latest chat.
- Someone whose chat ends early gets no late seat, even if it was their partner who left. If they
  `join` again, they still count among the others who are waiting.
- A round that began before the relay started has no late seating, and `join` gives the time of the
  next round.
- As a round starts, the 30 days apply only to people who are waiting. Leaving, hanging up or
  shortening my list doesn't lift them for its late seating.
- An extension lasts until the next round's bell, so its members sit out that round. Whoever is
  still in it as that round starts sits out the late seating too. They can extend again. The
  reminder comes an eighth of `--chat` before the bell.
- A skip that's added during a chat with that person doesn't end it, since that would give the skip
  away. The chat isn't extended, even if everyone asked.
- After someone leaves a trio, "everyone" in it means the two who remain.
- Hanging up leaves your chat, and a chat ends when one person is left.
- Signing in again ends your old connection, and keeps your chat or your wait. Notices that hadn't
  been written to the old one go to the new one, unless you had fallen too far behind.
- A restart ends all chats and waits.
- Skips and meetings go by name. They follow someone to a new team, and are ignored while that name
  isn't on the roster, so don't give a leaver's name to someone else.
- A team is cut off if its circle holds no more than half of the office, or no other team. An office
  of one team has none.
- A team is thin if it isn't cut off, and fewer than half of its people have a recent meeting with
  someone from another team. `report people` lists everyone who has no such meeting. In an office of
  one team, nothing is thin and nobody is listed.
- Both reports are right at the moment they're asked for, and go by the present roster. A meeting
  with someone who has left counts for nothing, not even `last`.
- Someone with several tokens is an organizer only if each of their lines has a role of 1 or more.
- `error too_long` may come before the line ends, and notices keep coming while the rest arrives.
- A message may have no control characters. A person may send 30 messages at once and then two a
  second, and an organizer may ask for six reports a minute, of both kinds together. Anyone else
  gets `not_allowed`, however often they ask. A client that falls 200 notices behind is
  disconnected, and `resumed` and `earlier` don't count toward that.
- `--chat` and `--pause` are each from one second to 24 hours, and `--window` to 3,650 days.
