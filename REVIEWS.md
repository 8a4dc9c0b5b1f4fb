# Reviews

## 2027-01-07, at ad20fab

**No bug found.** The gaps below were all seen on the built server, and are for the owner to decide.

### For the owner to decide, worst first

1. **By staying silent, Bo still gets Ann in every round.** Six people join every round. Bo skips
   all but Ann and never speaks, and everyone else does. Ann got Bo in ten rounds out of ten, since
   their chats aren't meetings and the 30 days never begin. README.md names this limit, and Ann can
   skip Bo. Should being placed together be enough to start the 30 days?
2. **A partner who hangs up costs you the round.** Ann and Bo are placed together, and Bo's
   connection closes before anyone speaks. Ann and a latecomer, Cy, both join and are told
   `a late seating starts in 1s`. Both then get `unmatched`. This is the first open question in
   NOTES.md. Ann is told of a seating that can't seat her, and Cy loses her coffee too.
3. **An organizer can learn who skips them.** Bo is an organizer and skips Ann and Di, and Cy skips
   Bo. All four join, Bo gets `unmatched`, and the others talk. His `report people` then lists only
   him, so Cy was there and skips him. README.md warns of this, and an earlier ticket accepted it.
4. **A restart just after a round's start drops its late seating.** Two people who join straight
   afterward wait for the next round. This is the second open question in NOTES.md.
5. **A relay that's frozen over a round's start can miss the next round.** With
   `--chat 8s --pause 2s`, it was suspended from 1s before a start until 3s after. That round ran
   its full length, and the next wasn't held. Two people who were told
   `the next round starts in 4s` waited 14s. The freeze has to last longer than `--pause` past the
   start. NOTES.md allows this when the clock is set, but doesn't mention a freeze.
6. **Someone may get a teammate while a stranger is left out.** Ann, Bo and Cy are in one circle,
   and only they are waiting. Bo and Cy are teammates, Ann has met neither, and she skips Bo. Cy got
   Bo in 13 rounds out of 30, and Ann in the rest. README.md doesn't promise the best pairing, and
   this does give Bo a turn.
7. **NOTES.md leaves a condition out of "met".** In a trio, Ann speaks and leaves, and then Bo
   speaks. Both have "said something in their chat", but the report gives each `last=never`. A test
   shows that this is meant: both have to be there when the second one speaks.

### What was tried

- **The rules.** 300 random offices of 2 to 9 people played three rounds each against a separate
  model. They had skips, latecomers, early leavers, requests for more, and meetings that were just
  either side of 30 days and of the window, in the future, or with someone who has left. Who may be
  seated, how many are, the extensions and both reports all agreed.
- **Size.** 1,999 people were paired under 14 mixes of teams, skips and meetings. The slowest took
  0.8 s, when everyone had met everyone. 2,000 organizers with the longest names all asked for
  `report people` at once, and all got it.
- **Many at once.** 2,000 people sent 1.2 million commands through a minute of rounds, while
  hanging up and signing in again, with no wrong disconnection or missing reply. After a kill in the
  middle of saving, all 249 skips that had been seen confirmed were there.
- **Input.** Emoji, right-to-left text, control characters, bad UTF-8, lines of 2,000 and 2,001
  bytes, a notice in the middle of a line, a client that stops reading, 200 wrong tokens, and odd
  people files. Tabs and direction marks are refused in a message, with an error.
- **The data folder.** It was cut short, linked to, opened twice, and removed or replaced while in
  use. Damage stops the start with exit code 4, and a removed or replaced file gives `not_saved`.
  When the whole folder was swapped for a copy, a skip sent that same moment was confirmed, and the
  copy lacked it. The log then warned of the swap, and a skip 15 s later was refused.
- **Not tried.** Setting the machine's clock, a real power failure, a full disk, and a client that
  vanishes without closing its connection.

## 2027-01-07, second review, at 8329fe8

**No bug found.** This review looked where the first didn't. Gaps 3 and 6 were seen in the tests'
simulation, running the real `main`, and the rest on the built server.

### For the owner to decide, worst first

1. **Messages are lost, without warning, when someone's network drops.** Bo's connection goes dead
   without closing. Ann says `one` and `two`, and gets `ok say` for each. Bo signs in again a second
   later, still in the chat, and she says `three`. He gets only `three`, and neither is told. His
   `chat` notice can be lost the same way, and his new connection isn't told that he's in a chat.
   NOTES.md carries over only the notices that hadn't been written, though its rule 6 says that what
   I say reaches my chat.
2. **Someone who has vanished still gets a partner.** Bo joins, and his connection goes dead, as if
   he had shut his laptop. Two minutes later Ann is placed with him, and talks to nobody until the
   bell. The relay dropped him after 16 minutes, which is longer than a default round. A dead client
   that had been sent nothing was dropped after about 3.
3. **Setting the clock can make an extension much longer than it says.** Ann and Bo are placed at
   10:00, and both ask for more. At 10:02 the clock is set forward 3 minutes. They're told
   `you have another 10m`, and get 17. The 10:10 round isn't held, so Cy, who was told `4m59s`, waits
   15 minutes. NOTES.md warns of the time that `join` gives, but not of the one in `extended`.
4. **One long message costs two people their round.** Ann pastes a message of 666 Japanese
   characters, which makes a line of 2,002 bytes. She gets `bye too_long`, and Bo gets `left ann` and
   `ended`. NOTES.md gives the limit, but not that it hangs up. Other bad messages just get an error.
5. **If memory is short, rounds stop, and only the log says so.** With 2,000 people and 32-character
   names, the relay peaks at about 150 MB after a year of daily rounds, and 590 MB once everyone has
   met everyone. In the second case, with `STET_MEMORY=512M`, all 2,000 joined and got neither `chat`
   nor `unmatched`. README.md doesn't say how much memory to allow.
6. **On a slow disk, a skip sent just before a round can miss it.** With the disk slowed by 5 s, Ann
   sends `skip bo` at 9:59:57. She gets `chat bo`, and then `ok skip bo`. README.md does go by the
   lists as they're saved at that moment.

### What was tried

- **A failing disk.** Eight people made 14,000 changes to their lists while writes and syncs failed
  at intervals, with 40 kills. No confirmed change was lost. While no write could succeed, skips got
  `not_saved` and the chat went on. Saving resumed without a restart, and the reports stayed right.
- **Connections.** Clients that vanished while idle, waiting or chatting, half a line left for 75 s,
  and 1,100 that never signed in, on a relay with room for 1,024. A meeting and skips that were sent
  just before a reset, a close or `quit` were all saved.
- **Upgrades.** Data saved by the first finished build (bd6431d) works in this one, and in the old
  one again afterward. After a handover by `STET_TAKE_OVER` during a chat, `join` gave the next round.
- **The longest names.** Six lists of 1,999 skips survived a kill. With two million meetings, a
  report took 0.2 s, and a round 1.0 s.
- **Pairing over time.** Offices of 6 and 10 had no repeat until everyone had met everyone, and one
  of 7 had all met after five rounds. With 101 people, one of whom skips all but one, the search for
  a trio gave up in 3 of 1,000 shuffles, which is within the 1% in NOTES.md.
- **Time and text.** The simulated clock was set forward and back during a chat. On the built server,
  `join` was sent without a pause across ten rounds' starts, and commands had odd spaces and capitals.
- **Not tried.** A real power failure, setting the machine's own clock, or a disk that's really full.
