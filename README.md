# Coffee With Someone New

A chat relay that pairs colleagues for short rounds, favoring people who are far apart in the web of
who has already met. It speaks lines of UTF-8 text over TCP, so `nc` is all the client you need.

## Running it

Give each person a line of `TEAM/NAME 0 TOKEN`, and hand them their token. Names are up to 32
characters of `a-z`, `0-9`, `-`, `.` and `_`.

    for who in design/ann design/al sales/bo legal/cy; do
      echo "$who 0 $(openssl rand -hex 16)"
    done > people.txt

    stet build
    tmp/main --listen 127.0.0.1:7000 --people people.txt

| Option | Default | |
|-|-|-|
| `--chat` | `8m` | How long a chat lasts |
| `--pause` | `2m` | The time from then until the next round. With the defaults, rounds start at :00, :10, :20 and so on |
| `--data` | `data` | The folder where skip lists and meetings are saved |

The file holds up to 2,000 people, and is read at startup. A token can be written as `sha256:` and
its hash in hex, so that only its owner knows it. The `0` is a role, which the relay ignores.

The relay doesn't encrypt anything, so have remote staff reach it by a VPN or a TLS tunnel. Whoever
can read the data folder can read the skip lists. What people say is never saved or logged.

## Having coffee

Connect, as with `nc 127.0.0.1 7000`. Here `>` marks what Ann types.

    > login TOKEN
    ok login ann design
    > skip cy
    ok skip cy
    > join
    ok join: the next round starts in 1m12s
    chat bo: you have 8m with bo from sales
    > say Hello! What are you working on?
    ok say
    from bo: The spring catalog.
    ending: 1m left, or send more if you'd like to go on
    > more
    ok more: the chat goes on if everyone asks before the bell
    extended: you all asked, so you have another 10m

| Command | |
|-|-|
| `login TOKEN` | Has to be the first line |
| `join` | Wait for the next round |
| `say TEXT` | Talk to the people in your chat |
| `more` | Ask for more time, at any point before the bell |
| `leave` | Leave your chat, or stop waiting |
| `status` | `idle`, `waiting`, or `chatting` and the others' names |
| `skip NAME`, `unskip NAME`, `skips` | Edit or show your own skip list |
| `report` | A line for each team, such as `team legal cut_off circle=2 people=1 met_outside=0`, and then the totals. `met_outside` counts its people who have met someone from another team |
| `help`, `quit` | |

Each command's reply ends with a line that begins `ok` or `error REASON`. These notices can come
between replies: `chat NAMES`, `unmatched`, `from NAME: TEXT`, `left NAME`, `ending`, `extended` and
`ended`. `bye REASON` ends the connection, and is the reply to `quit`. Apart from a message, what
follows a colon is only for people to read.

## How people are paired

Two people are linked if they share a team or have met, and a circle is everyone that a chain of
links connects. The best match is someone from another circle, then the stranger who's the most
links away, and then the person you met longest ago. A round:

1. makes pairs that join separate circles, and gives the rest the best partner who's free;
2. pairs people again if skips have stranded some who could have been placed;
3. forms one trio if someone is left over;
4. swaps people between groups until no swap improves the total.

The result is good, but may not be the best possible. Pairing 2,000 people holds up the relay for
about a quarter of a second, and for under a second with the worst skip lists that were tried.

## What's proved, and what isn't

Proved, about the code that keeps the chats and the skip lists:

- Nobody is in two chats at once.
- At its bell, a chat is extended exactly when everyone in it has asked and none skips another.
  Otherwise its members get the same notice as if nobody had asked. Asking counts only for the
  asker, and for one extension.
- A message is addressed to the others in the speaker's chat, and to nobody else.
- `skip` and `unskip` change that one entry, and no other.

Checked on every round: no new chat has someone who skips another member. It's proved that a round
can't seat a group without passing that check. That the pairing proposes only such groups is tested.

Only tested: that nobody gets a second chat in a round, that no reply or notice gives away a skip or
a one-sided request, that each command acts for the person who sent it, that every chat gets its
bell, that notices reach the right connection, the quality of the pairing, the report, signing in,
and that confirmed skips survive crashes. The tests compare generated rounds with a model of the
rules, and how many are placed with an exhaustive search. They also run the built server with 2,000
clients.

The proofs take the standard library's tables on trust.
