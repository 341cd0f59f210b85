// The random number that decides a draw. Keep this file to the one function, since it's the only
// one that can make a Ticket.

pub type Ticket { pub readonly number: Int }

pub fn Ticket.pick(ballots: Int) -> Ticket {
  claim Random.below.calls.size == 1
  claim before Random.below(tickets) { tickets == ballots }
  claim after Random.below(_) returned number { result.number == number }

  Ticket { number: Random.below(ballots) }
}
