# Coffee With Someone New

A chat relay that pairs colleagues for short rounds, favoring people who are far apart in the web of
who has already met. It speaks lines of UTF-8 text over TCP, so `nc` is all the client you need.

## Running it

Give each person a line of `TEAM/NAME ROLE TOKEN`, and hand them their token. Names are up to
32 characters of `a-z`, `0-9`, `-`, `.` and `_`.

    for who in design/ann design/al sales/bo legal/cy; do
      echo "$who 0 $(openssl rand -hex 16)"
    done > people.txt
    echo "ops/di 1 $(openssl rand -hex 16)" >> people.txt  # an organizer

    stet build
    tmp/main --listen 127.0.0.1:7000 --people people.txt

| Option | Default | |
|-|-|-|
| `--chat` | `8m` | The time from a round's start until its bell |
| `--pause` | `2m` | The time from then until the next round. With the defaults, rounds start at :00, :10, :20 and so on |
| `--window` | `60d` | How long a meeting links two people, from `1s` to `3650d` |
| `--data` | `data` | The folder where skip lists and meetings are saved |

The file holds up to 2,000 people, and is read at startup. A token can be written as `sha256:` and
its hash in hex, so that only its owner knows it.

Someone whose role is 1 or more, like Di, is an organizer, and only organizers can see the reports.
In all else they're like anyone, and nobody is told who they are. To name one, change the `0` on
their line to `1`, and restart. With none, the relay still starts, and logs that nobody can see the
report.

The reports can give a skip away. An organizer who comes to coffee could skip everyone but Cy, get
no match, see in a report that Cy has just met someone, and conclude that she skips them. So the
role is for people whom you'd trust with the data folder.

The relay doesn't encrypt anything, so have remote staff reach it by a VPN or a TLS tunnel. Whoever
can read the data folder can read the skip lists. What people say is never saved or logged.

## Having coffee

Connect, as with `nc 127.0.0.1 7000`. Here `>` marks what Ann types.

    > login TOKEN
    ok login ann design
    > skip cy
    ok skip cy
    > join
    ok join: the next round starts in 1m12s
    chat bo: you have 8m with bo from sales
    > say Hello! What are you working on?
    ok say
    from bo: The spring catalog.
    ending: 1m left, or send more if you'd like to go on
    > more
    ok more: the chat goes on if everyone asks before the bell
    extended: you all asked, so you have another 10m

| Command | |
|-|-|
| `login TOKEN` | Has to be the first line |
| `join` | Wait for the next round, or for this one's late seating |
| `say TEXT` | Talk to the people in your chat |
| `more` | Ask for more time, at any point before the bell |
| `leave` | Leave your chat, or stop waiting |
| `status` | `idle`, `waiting`, or `chatting` and the others' names |
| `skip NAME`, `unskip NAME`, `skips` | Edit or show your own skip list |
| `report` | Only for organizers. Which teams are cut off or thin |
| `report people` | Only for organizers. Whom to invite |
| `help`, `quit` | |

Each command's reply ends with a line that begins `ok` or `error REASON`. These notices can come
between replies: `chat NAMES`, `unmatched`, `from NAME: TEXT`, `left NAME`, `ending`, `extended`,
`ended`, `expired`, `resumed NAMES` and `earlier NAME: TEXT`. `bye REASON` ends the connection, and
is the reply to `quit`. Apart from a message, what follows a colon is only for people to read.

A line may have 2,000 bytes, not counting its ending. Once you've signed in, a longer one gets one
`error too_long`, and is otherwise ignored. Before that, it gets `bye too_long`.

## A wait expires

If you get no match, you go on waiting until the bell of the second round to start since your latest
`join`. Then you're idle, and are told:

    expired: send join if you'd still like a chat

Only `join` renews a wait, and signing in again doesn't. Someone who walked away or vanished more
recently can still be placed, so you may sometimes get a partner who doesn't answer.

## If your network drops

Sign in again. If you're still in a chat, you get any notices that hadn't been written to your old
connection, then `resumed`, and then the chat's last 20 messages, oldest first. Nobody else is told.

    > login TOKEN
    ok login bo sales
    resumed ann: you're still in a chat with ann from design
    earlier bo: hi
    earlier ann: one

The relay can't know what arrived, so those include your own messages and any that you've seen.
Older ones that you missed are lost, and `ok say` doesn't mean that a message has arrived. The 20
are only kept in memory. An extension keeps them, and the chat's end forgets them. If the relay sees
your old connection close before you're back, you have left the chat.

## The late seating

An eighth of `--chat` after a round starts, which is one minute with the defaults, the people who
are waiting then are paired by the usual rules, and may form a trio of their own. That includes
those who got `unmatched` as the round started.

    > join
    ok join: a late seating starts in 45s
    chat bo: you have 7m with bo from sales

A late chat has the round's reminder and bell, so it's shorter. In all else it's like any other.
Nobody is added to a chat that's under way. Whoever is left out gets `unmatched`, even for a second
time, and goes on waiting.

You still get only one conversation in a round. If yours has ended early and you `join` again,
you're told the next round's time, and nothing at the late seating. And since a restart forgets who
has had one, a round that began before the relay started has no late seating.

## Meetings fade

Two people's latest meeting is recent if it was less than `--window` ago, and otherwise has faded.
One that's dated in the future counts as just now. Two people are linked if they share a team or
have a recent meeting, and a circle is everyone that a chain of links connects.

Fading forgets nothing. The two aren't strangers again, and if you restart with a longer window,
their meeting counts again. Data folders from before there was a window work as they are.

## The reports

    > report
    team design thin circle=1 people=3 met_outside=1
    team sales linked circle=1 people=2 met_outside=1
    team ops cut_off circle=2 people=1 met_outside=0
    ok report teams=3 circles=2 cut_off=1 thin=1

This goes circle by circle, from the largest. `met_outside` counts the people who have a recent
meeting with someone from another team. A team is:

- `cut_off` if its circle has no other team, or no more than half of the office;
- otherwise `thin`, if `met_outside` is fewer than half of its people;
- and otherwise `linked`.

`report people` lists everyone who has no such meeting, by team and then by name. `last` is the
whole days since their latest meeting outside their team.

    > report people
    person al design last=63d
    person amy design last=never
    person di ops last=61d
    person bea sales last=63d
    ok report people=4

Both are right at the moment you ask, and go by the present roster, so a meeting with someone who
has left counts for nothing. In an office of one team, that team is `linked` and nobody is listed.
An organizer may ask for six reports a minute, of both kinds together.

With 2,000 people and a year of daily rounds, the first report after a start or a new meeting holds
up the relay for about 40 ms, and the others for well under one.

## How people are paired

Your best match is, in order:

1. someone from another circle whom you've never met;
2. someone from another circle whom you have met, longest ago first;
3. someone in your circle whom you've never met, most links away first;
4. anyone else, longest ago first. A teammate counts as met a day ago, unless you had coffee since.

Each seating:

1. makes pairs that join separate circles, and gives the rest the best partner who's free;
2. pairs people again if skips have stranded some who could have been placed;
3. forms one trio if someone is left over;
4. swaps people between groups until no swap improves the total.

The result is good, but may not be the best possible. Pairing 2,000 people holds up the relay for
about a quarter of a second, and for under a second with the worst skip lists that were tried.

### If you skip most people

A skip is never refused, and a list has no limit. But if your own list names more than half of the
other people who are waiting as a round starts, that round doesn't place you with anyone whom you
met less than 30 days ago, even in a trio. Only coffee counts as meeting, and sharing a team
doesn't. If that leaves you out, you get the usual `unmatched` and go on waiting. Extensions aren't
affected, and the 30 days don't depend on the window.

At the late seating, the 30 days also apply to whoever skips most of the others waiting then.

So Bo can't get Ann in every round by skipping everyone else. But the rule does nothing until the
two have met, which takes both of them saying something in their chat. Ann's sure remedy is to skip
Bo.

## What's proved, and what isn't

### Proved

**Skips are secret.** Your skip list makes no difference to the reply or the notices of any command,
apart from the replies to your own `skip`, `unskip` and `skips`. Everyone who gets no match, and
hasn't had a chat in that round, is sent the same notice, even if their own list was the reason. But
skips do decide who is placed together and whether a chat is extended. So people can sometimes guess
at one (see NOTES.md), and an organizer can work one out from who has met.

**The reports are for organizers.** Anyone else who asks for one is refused, and never with
`too_fast`. No command of theirs shows anything about the saved meetings, or about a report that was
made for someone else.

**The reports don't look at who is waiting.** Neither depends on who is waiting or chatting as it's
made. They do show who has met, and the only command that saves a meeting is a `say` from someone in
a chat. That the meeting names only people in that chat, and so nobody who just waited, is only
tested.

**Requests for more time are secret.** `more` tells nobody anything, and no later command's reply,
refusal or notices depend on who has asked. Nor do `resumed` and `earlier`. Everyone gets the same
reminder, and a chat that isn't extended gets the same notice as if nobody had asked.

**Extensions.** When a round ends, each chat is extended exactly if everyone in it has asked and
none skips another. Only the line `more` counts as asking, and only for its sender and for one bell.

**One conversation in a round.** Nobody is in two chats at once. You get into a chat only as a round
starts or at its one late seating, and only if you're waiting, so not while you're in an extended
chat. No round starts before the last one's bell. That a late seat isn't your second chat is checked
at every seating (see below). All this is about one run of the relay, and a restart is only tested.

**A late seating leaves chats alone.** It changes none that's under way, and tells its members
nothing. Nor does it send `unmatched` to anyone who has been in a chat since the round started.

**An expired wait.** Only someone who is waiting gets `expired`. They're then idle, and it ends
nobody else's wait or chat. Which waits expire is only tested.

**Messages.** A message is addressed, unchanged, to the others in the speaker's chat and to nobody
else. It's queued for each of them, in order, unless they're 200 notices behind. `earlier` repeats a
message only to someone who was in its chat when it was said.

**Skip lists.** A list is changed only by its owner's `skip` or `unskip`, in that one entry. A skip
isn't confirmed until the store has accepted it.

### Checked at every seating

- No new chat has someone who skips another member.
- Someone who skips most of the others waiting isn't placed with anyone they met less than 30 days
  ago, whatever the window. Only a saved meeting counts, so a chat in which one of the two stayed
  silent doesn't.
- A late seating keeps those 30 days for whoever they applied to as the round started.
- A late seating seats nobody who has been in a chat since the round started.

It's proved that no group is seated without passing these checks, on the skip lists and meetings as
they're saved at that moment. That the pairing proposes only groups that pass is tested. If one
failed, nobody would be placed at that seating.

### Where the proofs stop

For a command, they cover the steps from the parsed line and the name that signed in, to the reply's
text and the notices that are queued. For a seating, a reminder, a bell or a sign-in, they cover who
is to be told what, but not queuing those notices. They say nothing about timing, the log, or a call
that panics. They trust the libraries to save what they accept, and to list each chat once.

### Only tested

- Signing in, signing in again and hanging up, and that those give no secret away.
- That signing in during a chat gives `resumed`, and just that chat's last 20 messages.
- That a wait expires at its second round's bell, whatever anyone skips or asks for.
- That a line that's too long gets one error, and changes nothing.
- Reading roles from the people file, and that nobody is told who the organizers are.
- Parsing commands, apart from the proof that no other line is taken as `more`.
- Wording the notices, and handing each to its person's newest connection once.
- That a meeting is saved, with the time, just when two people who are still in the same chat have
  both spoken.
- Finding who is waiting, and queuing the notices of a seating, a reminder or a bell.
- That rounds, late seatings and bells come on time, even after the clock is set.
- That a late seating holds back nobody else, and that `join` names the right seating.
- The times that `join` and the notices give, even after the clock is set or the relay freezes.
- That a faded meeting links nobody, in a round or a report, and counts again with a longer window.
- The order of matches, the quality of the pairing, and the rate limits.
- That the reports are right and up to date.
- That confirmed skips survive crashes, and that messages and skips stay out of the log.

The tests compare every byte that five people are sent with a model of the rules. They do that for
generated rounds with latecomers and every command, and for every mix of skips, and of requests, in
a trio. They also compare how many are placed with an exhaustive search, with and without recent
meetings, check distances, circles, the order of matches and the list of people against plain
versions, and run the built server with 2,000 clients, both new and after a year of daily rounds.
