// The customers of a rush hour: when each comes, how long they wait, and who's chosen.
import ./heat { ticks_per_second }
import ./orders { Customer, customers_in_rush }

const arrival_gap = 10 * ticks_per_second
const patience = 40 * ticks_per_second

// The first two are there at the start.
fn arrival(customer: Customer) -> Size { max(customer - 1, 0) * arrival_gap }

// A customer is `staying` once a dosa has been poured for them, whatever becomes of that one.
pub type Standing = coming | waiting | staying | served | left

pub type Queue {
  // The ticks since the rush started.
  pub readonly now: Size = 0,
  pub readonly standings: [Standing; customers_in_rush],
  pub readonly chosen: Customer? = none,
}
  // Everyone comes on time, and waits for exactly 40 seconds unless they've been poured for.
  claim every customer: Customer {
    waited = @now - max(customer - 1, 0) * 10 * ticks_per_second
    match @standings[customer] {
      :coming => waited < 0
      :waiting => 0 <= waited < 40 * ticks_per_second
      :staying | :served => waited >= 0
      :left => waited >= 40 * ticks_per_second
    }
  }
  // Someone who's there is chosen, unless nobody is.
  claim if @chosen is some(customer) {
    is_there(@standings[customer])
  } else {
    every customer: Customer { not is_there(@standings[customer]) }
  }
  claim every method { @follows(old self) }

// Nobody leaves once they've been poured for, and nobody who's served or gone comes back.
pub spec fn Queue.follows(self, before: Queue) -> Bool {
  every customer: Customer {
    standing = @standings[customer]
    match before.standings[customer] {
      :coming => standing is :coming | :waiting
      :waiting => standing is :waiting | :staying | :left
      :staying => standing is :staying | :served
      :served => standing is :served
      :left => standing is :left
    }
  }
}

fn is_there(standing: Standing) -> Bool { standing is :waiting | :staying }

fn longest_waiting(standings: [Standing; customers_in_rush]) -> Customer? {
  Customer.of(try standings.find_where(standing => is_there(standing)))
}

pub fn Queue.new() -> Queue {
  var standings = [Standing.coming; customers_in_rush]
  for customer in 0..customers_in_rush {
    if arrival(customer) == 0 { standings[customer] = :waiting }
  }

  Queue { standings, chosen: longest_waiting(standings) }
}

// Returns those who are there, in order of arrival.
pub fn Queue.line(self) -> List<Customer> {
  var line = List<Customer>()
  for customer in 0..customers_in_rush {
    if is_there(@standings[customer]) { line.push(customer) }
  }

  line
}

pub spec fn Queue.is_chosen_staying(self) -> Bool {
  @chosen is some(chosen) and @standings[chosen] is :staying
}

pub fn Queue.is_over(self) -> Bool { @standings.all(standing => standing is :served | :left) }

pub fn Queue.patience_left(self, customer: Customer) -> Size {
  max(arrival(customer) + patience - @now, 0)
}

pub fn Queue.seconds_left(self, customer: Customer) -> Size {
  @patience_left(customer) / ticks_per_second
}

pub fn Queue.tick(edit self) {
  claim @now == old @now + 1

  // Time alone serves nobody, and keeps nobody.
  claim every customer: Customer {
    if @standings[customer] is :staying | :served or (old @standings)[customer] is :staying {
      @standings[customer] == (old @standings)[customer]
    }
  }

  claim if (old self).is_chosen_staying() { @chosen == old @chosen }

  @now += 1
  for customer in 0..customers_in_rush {
    edit standing = @standings[customer]
    if standing is :coming and @now >= arrival(customer) { standing = :waiting }
    if standing is :waiting and @now >= arrival(customer) + patience { standing = :left }
  }

  if not (@chosen is some(chosen) and is_there(@standings[chosen])) {
    @chosen = longest_waiting(@standings)
  }
}

// Chooses the next in line, wrapping round.
pub fn Queue.choose_next(edit self) {
  chosen = @chosen else return
  line = @line()
  @chosen = line.first_where(customer => customer > chosen) else line[0]
}

// A dosa has been poured for the chosen customer, so they stay until they're served.
pub fn Queue.keep_chosen(edit self) {
  if @chosen is some(chosen) { @standings[chosen] = :staying }
}

pub fn Queue.serve_chosen(edit self) {
  if @chosen is some(chosen) and @standings[chosen] is :staying {
    @standings[chosen] = :served
    @chosen = longest_waiting(@standings)
  }
}
