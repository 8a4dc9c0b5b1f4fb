// When a wait expires.
import server/scenarios
import ./steps {
  ann_and_bo_seated_late, ask_for_more, ended, ending, expired, extended, freeze, join, receive,
  restart, send, sign_in_on, skip, told_at, unmatched, wait_for_bell, wait_until, with_five_people,
  with_four_people,
}

with scenarios

test "someone who walks away is idle after two rounds, and nobody is placed with them" {
  with_five_people(() => {
    variation = each("alone", "status", "signs in again", "skipped")
    wait_for_bell()
    join(["bo"])
    if variation == "skipped" {
      skip("cy", ["bo"])
      join(["cy"])
    }

    for offset in [0s, 1m, 0s, 1m] { expect told_at(offset, ["bo"]) == [unmatched] }
    wait_until(5m)
    if variation == "status" { expect send("bo", "status") == "ok status waiting\n" }
    bo = if variation == "signs in again" { "phone" } else { "bo" }
    if bo == "phone" { expect sign_in_on(bo, "bo") == "ok login bo sales\n" }

    expect told_at(8m, [bo]) == [expired]
    expect send(bo, "status") == "ok status idle\n"
    wait_until(9m)
    join(["ann"])
    expect told_at(0s, ["ann", bo]) == [unmatched, ""]
  })
}

test "joining again renews a wait" {
  with_five_people(() => {
    wait_for_bell()
    join(["bo"])
    for offset in [0s, 1m, 0s, 1m] { expect told_at(offset, ["bo"]) == [unmatched] }
    wait_until(5m)
    join(["bo"])
    for offset in [0s, 1m, 0s, 1m] { expect told_at(offset, ["bo"]) == [unmatched] }
    expect told_at(8m, ["bo"]) == [expired]
  })
}

test "a join after a wait has expired gets two rounds of its own" {
  with_four_people(() => {
    wait_for_bell()
    for _ in 0..2 {
      join(["bo"])
      for at_bell in ["", expired] {
        for offset in [0s, 1m] { expect told_at(offset, ["bo"]) == [unmatched] }
        expect told_at(8m, ["bo"]) == [at_bell]
      }

      wait_until(9m)
    }
  })
}

test "a round that isn't held after a freeze isn't one of the two" {
  with_four_people(() => {
    restart(["bo"], "--chat 8s --pause 2s")
    wait_until(-1.5s)
    join(["bo"])
    wait_until(-1s)
    freeze(4s)
    for offset in [3s, 4s, 20s, 21s] { expect told_at(offset, ["bo"]) == [unmatched] }
    expect told_at(28s, ["bo"]) == [expired]
  })
}

test "a round that had started before the join isn't one of the two" {
  with_five_people(() => {
    wait_until(30s)
    join(["bo"])
    for offset in [1m, 0s, 1m, 0s, 1m] { expect told_at(offset, ["bo"]) == [unmatched] }
    expect told_at(8m, ["bo"]) == [expired]
  })
}

test "a wait that ends in a chat at its last seating doesn't expire too" {
  with_five_people(() => {
    wait_for_bell()
    join(["bo"])
    for offset in [0s, 1m, 0s] { expect told_at(offset, ["bo"]) == [unmatched] }
    join(["ann"])
    expect told_at(1m, ["ann", "bo"]) == ann_and_bo_seated_late

    both_ask = each(false, true)
    if both_ask { ask_for_more(["ann", "bo"]) }
    wait_for_bell()
    expect receive("bo") == ending + if both_ask { extended } else { ended }
  })
}
