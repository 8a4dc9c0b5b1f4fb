# Reviews

## 2027-01-07, at ad20fab

**No bug found.** The gaps below were all seen on the built server, and are for the owner to decide.

### For the owner to decide, worst first

1. **By staying silent, Bo still gets Ann in every round.** Six people join every round. Bo skips
   all but Ann and never speaks, and everyone else does. Ann got Bo in ten rounds out of ten, since
   their chats aren't meetings and the 30 days never begin. README.md names this limit, and Ann can
   skip Bo. Should being placed together be enough to start the 30 days?
2. **A partner who hangs up costs you the round.** Ann and Bo are placed together, and Bo's
   connection closes before anyone speaks. Ann and a latecomer, Cy, both join and are told
   `a late seating starts in 1s`. Both then get `unmatched`. This is the first open question in
   NOTES.md. Ann is told of a seating that can't seat her, and Cy loses her coffee too.
3. **An organizer can learn who skips them.** Bo is an organizer and skips Ann and Di, and Cy skips
   Bo. All four join, Bo gets `unmatched`, and the others talk. His `report people` then lists only
   him, so Cy was there and skips him. README.md warns of this, and an earlier ticket accepted it.
4. **A restart just after a round's start drops its late seating.** Two people who join straight
   afterward wait for the next round. This is the second open question in NOTES.md.
5. **A relay that's frozen over a round's start can miss the next round.** With
   `--chat 8s --pause 2s`, it was suspended from 1s before a start until 3s after. That round ran
   its full length, and the next wasn't held. Two people who were told
   `the next round starts in 4s` waited 14s. The freeze has to last longer than `--pause` past the
   start. NOTES.md allows this when the clock is set, but doesn't mention a freeze.
6. **Someone may get a teammate while a stranger is left out.** Ann, Bo and Cy are in one circle,
   and only they are waiting. Bo and Cy are teammates, Ann has met neither, and she skips Bo. Cy got
   Bo in 13 rounds out of 30, and Ann in the rest. README.md doesn't promise the best pairing, and
   this does give Bo a turn.
7. **NOTES.md leaves a condition out of "met".** In a trio, Ann speaks and leaves, and then Bo
   speaks. Both have "said something in their chat", but the report gives each `last=never`. A test
   shows that this is meant: both have to be there when the second one speaks.

### What was tried

- **The rules.** 300 random offices of 2 to 9 people played three rounds each against a separate
  model. They had skips, latecomers, early leavers, requests for more, and meetings that were just
  either side of 30 days and of the window, in the future, or with someone who has left. Who may be
  seated, how many are, the extensions and both reports all agreed.
- **Size.** 1,999 people were paired under 14 mixes of teams, skips and meetings. The slowest took
  0.8 s, when everyone had met everyone. 2,000 organizers with the longest names all asked for
  `report people` at once, and all got it.
- **Many at once.** 2,000 people sent 1.2 million commands through a minute of rounds, while
  hanging up and signing in again, with no wrong disconnection or missing reply. After a kill in the
  middle of saving, all 249 skips that had been seen confirmed were there.
- **Input.** Emoji, right-to-left text, control characters, bad UTF-8, lines of 2,000 and 2,001
  bytes, a notice in the middle of a line, a client that stops reading, 200 wrong tokens, and odd
  people files. Tabs and direction marks are refused in a message, with an error.
- **The data folder.** It was cut short, linked to, opened twice, and removed or replaced while in
  use. Damage stops the start with exit code 4, and a removed or replaced file gives `not_saved`.
  When the whole folder was swapped for a copy, a skip sent that same moment was confirmed, and the
  copy lacked it. The log then warned of the swap, and a skip 15 s later was refused.
- **Not tried.** Setting the machine's clock, a real power failure, a full disk, and a client that
  vanishes without closing its connection.
