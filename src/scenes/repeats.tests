// The 30 days that apply to someone who skips most of the others.
import server/scenarios { move_clock, power_loss }
import ./steps {
  ask_for_more, chat_sizes, ending, extended, five, greet, join, pass_days, play_round, receive,
  restart, send, six, skip, wait_for_bell, wait_for_round, with_six_people,
}

with scenarios

// Bo skips everyone but Ann, and gets her in the first round.
fn with_bo_having_met_ann(scene: fn()) {
  with_six_people(() => {
    skip("bo", ["cy", "di", "ed", "flo"])
    partners = play_round(six)
    expect partners["bo"] == ["ann"] and chat_sizes(partners) == [2, 2, 2, 2, 2, 2]
    scene()
  })
}

test "skipping everyone but Ann gets Bo one coffee with her, and not one in every round" {
  with_bo_having_met_ann(() => {
    for round in 2..=10 {
      if round % 4 == 0 {
        power_loss()
        restart(six)
      }

      partners = play_round(six)
      expect partners["bo"] == [] and chat_sizes(partners) == [1, 2, 2, 3, 3, 3]
      expect send("bo", "status") == "ok status waiting\n"
    }
  })
}

test "Bo can have Ann again after 30 days" {
  with_bo_having_met_ann(() => {
    pass_days(29)
    expect play_round(six)["bo"] == []
    expect send("bo", "leave") == "ok leave\n"
    pass_days(2)
    expect play_round(six)["bo"] == ["ann"]
  })
}

test "setting the clock back doesn't let Bo have Ann again" {
  with_bo_having_met_ann(() => {
    move_clock(-31 * 24h)
    expect play_round(six)["bo"] == []
  })
}

test "names on a list who aren't waiting don't count, and Ann can always skip Bo" {
  with_bo_having_met_ann(() => {
    expect play_round(["ann", "bo"])["bo"] == ["ann"]
    skip("ann", ["bo"])
    expect chat_sizes(play_round(["ann", "bo"])) == [1, 1]
  })
}

test "skipping exactly half of the others isn't skipping most" {
  with_six_people(() => {
    expect play_round(["ann", "bo", "ed"])["bo"] == ["ann", "ed"]
    pass_days(1)
    skip("bo", ["cy", "di"])
    expect chat_sizes(play_round(five)) == [2, 2, 3, 3, 3]

    skip("bo", ["ed"])
    partners = play_round(five)
    expect partners["bo"] == [] and chat_sizes(partners) == [1, 2, 2, 2, 2]
  })
}

test "someone who skips most people can still extend a chat" {
  with_six_people(() => {
    skip("bo", ["cy", "di", "ed", "flo"])
    join(six)
    wait_for_round()
    expect receive("bo").starts_with("chat ann:")
    greet(six)
    ask_for_more(["ann", "bo"])
    wait_for_bell()
    for name in ["ann", "bo"] { expect receive(name) == ending + extended }
  })
}
