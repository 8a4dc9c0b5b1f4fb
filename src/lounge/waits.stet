// A wait begins with a join, and expires unless its person is seated or leaves first.
part of lounge

const rounds_per_wait = 2

pub fn Lounge.join(edit self, name: Name) {
  if @chat_id(name) is not none { fail Refusal.in_chat }
  @places.put(name, :waiting(@round + rounds_per_wait))
}

pub fn Lounge.is_waiting(self, name: Name) -> Bool { @places.get(name) is some(:waiting(_)) }

pub fn Lounge.waiting(self) -> List<Name> {
  claim every name in result { @is_waiting(name) }

  @places.keys_where((_, place) => place is :waiting(_)).sorted()
}

// This is done at each bell, since someone who has waited this long has probably walked away.
pub fn Lounge.expire_waits(edit self) -> List<Notice> {
  spec before = old self

  // It tells only people who were waiting. They're then idle, and nobody else is moved.
  claim every notice in result { notice.event is :expired and before.is_waiting(notice.to) }
  claim every name: Name {
    is_told = result.any(notice => notice.to == name)
    @places.get(name) == if is_told { none } else { before.places.get(name) }
  }

  names = @waiting().filter(name => @places.at(name) is :waiting(last) and last <= @round)
  place_all(edit @places, names, none)
  to_each(names, :expired)
}
