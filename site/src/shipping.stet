// The ships that use the port, and how long they'll wait for a channel that's deep enough.

// The port closes for good once ships have waited this long in all.
pub const patience_years = 10

pub type Change = stopped | sailing | gave_up

pub type Shipping { pub readonly months_waited: Size = 0, pub readonly is_sailing: Bool = true }
  claim @months_waited <= 120

pub fn Shipping.new() -> Shipping { Shipping {} }

pub fn Shipping.is_port_open(self) -> Bool {
  claim result == (@months_waited < 120)

  @months_waited < patience_years * 12
}

// Ships wait in just the months when there's no channel for them, and a port that has closed stays
// so.
pub spec fn has_waited(before: Shipping, after: Shipping, is_navigable: Bool) -> Bool {
  if before.months_waited == 120 { return after == before }
  after.months_waited == before.months_waited + Int(not is_navigable)
    and after.is_sailing == is_navigable
}

// Lets a month pass, and returns what has changed for the ships, if anything has.
pub fn Shipping.pass_month(edit self, is_navigable: Bool) -> Change? {
  claim has_waited(old self, self, is_navigable)
  claim (result == :gave_up) == (old @is_port_open() and not @is_port_open())
  claim (result == :stopped) == (old @is_sailing and not @is_sailing and @is_port_open())
  claim (result == :sailing) == (not old @is_sailing and @is_sailing)

  if not @is_port_open() { return none }
  was_sailing = replace(edit @is_sailing, is_navigable)
  if is_navigable {
    return if was_sailing { none } else { :sailing }
  }

  @months_waited += 1
  if not @is_port_open() { :gave_up } else if was_sailing { :stopped } else { none }
}

// The years that the player is told of, when ships will wait this many more months.
pub fn years_left(months: Int) -> Int {
  require months >= 0

  // The player is never promised time that the ships won't give, nor told of a year too few.
  claim result * 12 <= months < result * 12 + 12

  months / 12
}

test "the ten years are counted in all, and the port never opens again" {
  var shipping = Shipping(), changes = List<Change>()
  for (is_navigable, months) in [(false, 70), (true, 200), (false, 49), (true, 1)] {
    for _ in 0..months {
      if shipping.pass_month(is_navigable) is some(change) { changes.push(change) }
    }
  }

  expect changes == [:stopped, :sailing, :stopped, :sailing] and shipping.is_port_open()
  expect shipping.pass_month(false) == :gave_up
  expect shipping.pass_month(true) is none and not shipping.is_port_open()
}
