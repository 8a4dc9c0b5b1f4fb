# Notes

## Open questions about the spec
- **How far does "skips are never revealed" go?** The relay says nothing that depends on someone
  else's list, apart from who is placed with whom. But a colleague who learns elsewhere that you
  were both waiting, and is left out, can guess. No pairing that honors skips can prevent that.
- **Who is "everyone in it" after someone leaves a trio?** Here it's the two who are still there.
- **What if a skip is added during a chat with that person?** The chat goes on until the bell, since
  ending it would give the skip away. It isn't extended, even if everyone asked. Anyone can leave.
- **What is a "cut off" team?** Here it's one whose circle holds no more than half of the office, or
  no other team. An office of one team has none.

## Rules that must always hold
1. I'm never placed with someone I skip, or who skips me, even in a trio.
2. Nobody else is told who I skip, or that I skip anyone.
3. I'm in at most one conversation in a round.
4. My chat is extended only if everyone in it asked.
5. If I ask for more time and the others don't, they never find out.
6. What I say reaches the people in my chat, and nobody else.
7. A skip that the relay has confirmed is kept, even through a power failure.
