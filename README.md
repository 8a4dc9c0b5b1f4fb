# Coffee With Someone New

In a hybrid office, remote staff rarely meet anyone outside their own team. This chat relay pairs
colleagues for short rounds, and favors people who are far apart in the web of who has already met.
It speaks lines of UTF-8 text over TCP, so `nc` is all the client you need.

Nobody is placed with someone on their private skip list, or has two conversations in a round. A
chat is extended only if everyone in it asks. The [last section](#whats-proved-and-what-isnt) says
how much of that is proved, and what is only tested.

## Trying it

Paste this into bash, in the project's folder. It builds the relay, starts it with very short
rounds, and has Ann and Bo greet each other. It needs `stet` and `openssl`, and takes under a
minute.

    stet build --dev
    ann=$(openssl rand -hex 16) bo=$(openssl rand -hex 16)  # their tokens
    printf '%s\n' "design/ann 0 $ann" "sales/bo 0 $bo" > tmp/people.txt
    tmp/main --listen 127.0.0.1:7000 --people tmp/people.txt --data tmp/data --chat 8s --pause 1s &
    sleep 2

    # Ann is on connection 3, and Bo on 4. Each sed prints what one of them is told.
    exec 3<>/dev/tcp/127.0.0.1/7000 4<>/dev/tcp/127.0.0.1/7000
    printf '%s\n' "login $ann" join >&3
    printf '%s\n' "login $bo" join >&4
    sed '/^chat/q' <&3
    echo 'say Hello, Bo.' >&3
    sed '/^from/q' <&4
    echo 'say Hello, Ann.' >&4
    sed '/^from/q' <&3
    kill $!

After the relay's own startup messages, you'll see this, perhaps with other times or a late seating.

    ok login ann design
    ok join: the next round starts in 5s
    chat bo: you have 8s with bo from sales
    ok login bo sales
    ok join: the next round starts in 5s
    chat ann: you have 8s with ann from design
    from ann: Hello, Bo.
    ok say
    from bo: Hello, Ann.

## Having coffee

Ask whoever runs the relay for its address and your token, and connect, as with
`nc 127.0.0.1 7000`. Here `>` marks what Ann types.

    > login TOKEN
    ok login ann design
    > skip cy
    ok skip cy
    > join
    ok join: the next round starts in 1m12s
    chat bo: you have 8m with bo from sales
    > say Hello! What are you working on?
    ok say
    from bo: The spring catalog.
    ending: 1m left, or send more if you'd like to go on
    > more
    ok more: the chat goes on if everyone asks before the bell
    extended: you all asked, so you have another 10m

| Command | What it does |
|-|-|
| `login TOKEN` | It signs you in, and has to be the first line. |
| `join` | You wait for the next round, or for this one's late seating. |
| `say TEXT` | It sends the text to the others in your chat. |
| `more` | It asks for more time, which you can do at any point before the bell ends the round. |
| `leave` | You leave your chat, or stop waiting. |
| `status` | It answers `idle`, `waiting`, or `chatting` and the others' names. |
| `skip NAME`, `unskip NAME`, `skips` | They edit or show the list of people whom you won't be placed with. |
| `report`, `report people` | They give an organizer the [reports](#organizing). |
| `help`, `quit` | They list the commands, or hang up. |

Each command's reply ends with a line that begins `ok` or `error REASON`. These notices can come
between replies: `chat NAMES`, `unmatched`, `from NAME: TEXT`, `left NAME`, `ending`, `extended`,
`ended`, `expired`, `resumed NAMES` and `earlier NAME: TEXT`. `bye REASON` ends the connection, and
is the reply to `quit`. Apart from a message, what follows a colon is only for people to read.

A line may have 2,000 bytes, not counting its ending. Once you've signed in, a longer one gets one
`error too_long`, and is otherwise ignored. Before that, it gets `bye too_long`.

### The late seating

An eighth of the way from a round's start to its bell, which is one minute with the defaults, the
people who are waiting then are paired by the usual rules, and may form a trio of their own. That
includes those who got `unmatched` as the round started.

    > join
    ok join: a late seating starts in 45s
    chat bo: you have 7m with bo from sales

A late chat has the round's reminder and bell, so it's shorter. In all else it's like any other.
Nobody is added to a chat that's under way. Whoever is left out gets `unmatched`, even for a second
time, and goes on waiting.

You still get only one conversation in a round. If yours has ended early and you `join` again,
you're told the next round's time, and nothing at the late seating. And since a restart forgets who
has had one, a round that began before the relay started has no late seating.

### A wait expires

If you get no match, you go on waiting until the bell of the second round to start since your latest
`join`. Then you're idle, and are told:

    expired: send join if you'd still like a chat

Only `join` renews a wait, and signing in again doesn't. Someone who walked away or vanished more
recently can still be placed, so you may sometimes get a partner who doesn't answer.

### If your network drops

Sign in again. If you're still in a chat, you get any notices that hadn't been written to your old
connection, then `resumed`, and then the chat's last 20 messages, oldest first. Nobody else is told.

    > login TOKEN
    ok login bo sales
    resumed ann: you're still in a chat with ann from design
    earlier bo: hi
    earlier ann: one

The relay can't know what arrived, so those include your own messages and any that you've seen.
Older ones that you missed are lost, and `ok say` doesn't mean that a message has arrived. The 20
are only kept in memory. An extension keeps them, and the chat's end forgets them. If the relay sees
your old connection close before you're back, you have left the chat.

### How people are paired

Two people's latest meeting is recent if its age is less than the window, which is 60 days by
default, and otherwise it has faded. One that's dated in the future counts as just now. Two people
are linked if they share a team or have a recent meeting, and a circle is everyone that a chain of
links connects.

Fading forgets nothing. The two aren't strangers again, and if the relay is restarted with a longer
window, their meeting counts again.

Your best match is, in order:

1. someone from another circle whom you've never met;
2. someone from another circle whom you have met, longest ago first;
3. someone in your circle whom you've never met, most links away first;
4. anyone else, longest ago first. A teammate counts as met a day ago, unless you had coffee since.

Each seating:

1. makes pairs that join separate circles, and gives the rest the best partner who's free;
2. pairs people again if skips have stranded some who could have been placed;
3. forms one trio if someone is left over;
4. swaps people between groups until no swap improves the total.

The result is good, but may not be the best possible.

### If you skip most people

A skip is never refused, and a list has no limit. But if your own list names more than half of the
other people who are waiting as a round starts, that round doesn't place you with anyone whom you
met less than 30 days ago, even in a trio. Only coffee counts as meeting, and sharing a team
doesn't. If that leaves you out, you get the usual `unmatched` and go on waiting. Extensions aren't
affected, and the 30 days don't depend on the window.

At the late seating, the 30 days also apply to whoever skips most of the others waiting then.

So Bo can't get Ann in every round by skipping everyone else. But the rule does nothing until the
two have met, which takes both of them saying something in their chat. Ann's sure remedy is to skip
Bo.

## Organizing

Organizers can see two reports, and nobody else can. In all else they're like anyone, and nobody is
told who they are. `report` shows which teams are cut off or thin.

    > report
    team design thin circle=1 people=3 met_outside=1
    team sales linked circle=1 people=2 met_outside=1
    team ops cut_off circle=2 people=1 met_outside=0
    ok report teams=3 circles=2 cut_off=1 thin=1

This goes circle by circle, from the largest. `met_outside` counts the people who have a recent
meeting with someone from another team. A team is:

- `cut_off` if its circle has no other team, or no more than half of the office;
- otherwise `thin`, if `met_outside` is fewer than half of its people;
- and otherwise `linked`.

`report people` lists everyone who has no such meeting, by team and then by name. `last` is the
whole days since their latest meeting outside their team.

    > report people
    person al design last=63d
    person amy design last=never
    person di ops last=61d
    person bea sales last=63d
    ok report people=4

Both are right at the moment you ask, and go by the present roster, so a meeting with someone who
has left counts for nothing. In an office of one team, that team is `linked` and nobody is listed.
An organizer may ask for six reports a minute, of both kinds together.

The reports can give a skip away. An organizer who comes to coffee could skip everyone but Cy, get
no match, see in a report that Cy has just met someone, and conclude that she skips them. So the
role is for people whom you'd trust with the data folder.

## Running the relay

Give each person a line of `TEAM/NAME ROLE TOKEN`, and hand them their token. Names are up to
32 characters of `a-z`, `0-9`, `-`, `.` and `_`.

    for who in design/ann design/al sales/bo legal/cy; do
      echo "$who 0 $(openssl rand -hex 16)"
    done > people.txt
    echo "ops/di 1 $(openssl rand -hex 16)" >> people.txt  # an organizer
    grep '/ann ' people.txt | cut -d ' ' -f 3               # Ann's token

    stet build
    tmp/main --listen 127.0.0.1:7000 --people people.txt

| Option | Default | What it sets |
|-|-|-|
| `--chat` | `8m` | A round's bell comes this long after its start. It can be `1s` to `24h`. |
| `--pause` | `2m` | The next round starts this long after the bell. It can be `1s` to `24h`. |
| `--window` | `60d` | A meeting links two people for this long. It can be `1s` to `3650d`. |
| `--data` | `data` | Skip lists and meetings are saved in this folder. |

Rounds run all day, on the clock, so the office agrees on which one is coffee time. With the
defaults, they start at :00, :10, :20 and so on. A restart ends all chats and waits. A data folder
from an earlier version works as it is.

### The people file

The file holds up to 2,000 people, and is read at startup. A token can be written as `sha256:` and
its hash in hex, so that only its owner knows it.

Someone whose role is 1 or more, like Di, is an organizer. To name one, change the `0` on their line
to `1`, and restart. With none, the relay still starts, and logs that nobody can see the report. A
person may have a line for each of several tokens, and is then an organizer only if every line says
so.

Skips and meetings go by name. They follow someone to a new team, and are ignored while that name
isn't in the file, so don't give a leaver's name to someone else.

### Keeping it private

The relay doesn't encrypt anything, so have remote staff reach it by a VPN or a TLS tunnel. Whoever
can read the data folder can read the skip lists, so the relay creates it for its owner alone. What
people say is never saved or logged.

### Exit codes

| Code | What it means |
|-|-|
| 0 | The relay was asked to stop, by SIGTERM or Ctrl-C. |
| 1 | Something failed that has no code of its own. For example, the port is taken. |
| 2 | An option is wrong, or the people file is wrong or missing. |
| 3 | Another relay is using the data folder. |
| 4 | The saved data is damaged. |

### Time and memory

These figures are for 2,000 people who are all signed in, and will vary with the machine.

A seating holds up the whole relay while it pairs people. With up to a year of daily rounds behind
it, that took from 0.1 s to about 0.7 s. It took under a second with the worst skip lists that were
tried, and up to 1.2 s once everyone had met everyone.

The first report after a start or a new meeting holds up the relay too. That took 40 to 85 ms after
a year, and about 0.3 s once all had met. After a year, the other reports take well under 1 ms.

The relay needed about 141 MiB of memory after a year of daily rounds, and 560 MiB once all had met.
With the longest names, it needed 166 MiB and 583 MiB. Allow more than that, since a seating that
runs out of memory places nobody, and only the log says so.

## What's proved, and what isn't

### Proved

**Skips are secret.** Your skip list makes no difference to the reply or the notices of any command,
apart from the replies to your own `skip`, `unskip` and `skips`. Everyone who gets no match, and
hasn't had a chat in that round, is sent the same notice, even if their own list was the reason. But
skips do decide who is placed together and whether a chat is extended. So people can sometimes guess
at one (see NOTES.md), and an organizer can work one out from who has met.

**The reports are for organizers.** Anyone else who asks for one is refused, and never with
`too_fast`. No command of theirs shows anything about the saved meetings, or about a report that was
made for someone else.

**The reports don't look at who is waiting.** Neither depends on who is waiting or chatting as it's
made. They do show who has met, and the only command that saves a meeting is a `say` from someone in
a chat. That the meeting names only people in that chat, and so nobody who just waited, is only
tested.

**Requests for more time are secret.** `more` tells nobody anything, and no later command's reply,
refusal or notices depend on who has asked. Nor do `resumed` and `earlier`. Everyone gets the same
reminder, and a chat that isn't extended gets the same notice as if nobody had asked.

**An extension takes everyone.** When a round ends, each chat is extended exactly if everyone in it
has asked and none skips another. Only the line `more` counts as asking, and only for its sender and
for one bell.

**You have at most one conversation in a round.** Nobody is in two chats at once. You get into a
chat only as a round starts or at its one late seating, and only if you're waiting, so not while
you're in an extended chat. No round starts before the last one's bell. That a late seat isn't your
second chat is checked at every seating (see below). All this is about one run of the relay, and a
restart is only tested.

**A late seating leaves chats alone.** It changes none that's under way, and tells its members
nothing. Nor does it send `unmatched` to anyone who has been in a chat since the round started.

**An expiry ends only that wait.** Only someone who is waiting gets `expired`. They're then idle,
and it ends nobody else's wait or chat. Which waits expire is only tested.

**Messages stay in their chat.** A message is addressed, unchanged, to the others in the speaker's
chat and to nobody else. It's queued for each of them, in order, unless they're 200 notices behind.
`earlier` repeats a message only to someone who was in its chat when it was said.

**Your skip list is yours.** A list is changed only by its owner's `skip` or `unskip`, in that one
entry. A skip isn't confirmed until the store has accepted it.

### Checked at every seating

- No new chat has someone who skips another member.
- Someone who skips most of the others waiting isn't placed with anyone they met less than 30 days
  ago, whatever the window. Only a saved meeting counts, so a chat in which one of the two stayed
  silent doesn't.
- A late seating keeps those 30 days for whoever they applied to as the round started.
- A late seating seats nobody who has been in a chat since the round started.

It's proved that no group is seated without passing these checks, on the skip lists and meetings as
they're saved at that moment. That the pairing proposes only groups that pass is tested. If one
failed, nobody would be placed at that seating.

### Where the proofs stop

For a command, they cover the steps from the parsed line and the name that signed in, to the reply's
text and the notices that are queued. For a seating, a reminder, a bell or a sign-in, they cover who
is to be told what, but not queuing those notices. They say nothing about timing, the log, or a call
that panics. They trust the libraries to save what they accept, and to list each chat once.

### Only tested

- Signing in, signing in again and hanging up work, and give no secret away.
- Signing in during a chat gives `resumed`, and just that chat's last 20 messages.
- A wait expires at its second round's bell, whatever anyone skips or asks for.
- A line that's too long gets one error, and changes nothing.
- Roles are read from the people file, and nobody is told who the organizers are.
- Commands are parsed correctly. All that's proved is that no other line is taken as `more`.
- Notices are worded correctly, and each is handed to its person's newest connection once.
- A meeting is saved, with the time, just when two people who are still in the same chat have both
  spoken.
- A seating finds everyone who is waiting. Its notices are queued, and so are those of a reminder or
  a bell.
- Rounds, late seatings and bells come on time, even after the clock is set.
- A late seating holds back nobody else, and `join` names the right seating.
- `join` and the notices give the right times, even after the clock is set or the relay freezes.
- A faded meeting links nobody, in a round or a report, and counts again with a longer window.
- Matches are ranked in the order above, the pairing is good, and the rate limits hold.
- The reports are right and up to date.
- Confirmed skips survive crashes, and messages and skips stay out of the log.
- Only its owner can read the data folder, and a second relay can't use it at the same time.

The tests compare every byte that five people are sent with a model of the rules. They do that for
generated rounds with latecomers and every command, and for every mix of skips, and of requests, in
a trio. They also compare how many are placed with an exhaustive search, with and without the 30
days. They check distances, circles, the order of matches and the list of people against plain
versions, and run the built server with 2,000 clients, both new and after a year of daily rounds.
