// Proves what the queries about a group keep from those who may not know it. Nothing calls this
// code, but main.stet imports it, so `stet prove` proves it.
import server/backend { Now, User }
import server/members { Members }
import ./deadlines { EmptyRound, Preview }
import ./draws { Outcome }
import ./groups { GroupSummary }
import ./history { PastRound, Standing, ThrownOutBallot }
import ./invitations
import ./memberships { Member }
import ./rounds
import ./schedule { Schedule }
import ./state { State }
import ./tally { Tally }

// Every query that names a group, apart from an invitation's preview. Add a case for each new one.
pub type Query =
  | summary
  | members
  | disabled_members(accounts: Members)
  | invitation_code
  | open_round
  | schedule_preview(now: Now, round_id: Text, schedule: Schedule)
  | latest_empty_round
  | latest_result
  | one_result(round_id: Text)
  | voters_history
  | options_history
  | past_rounds
  | thrown_out

type Reply =
  | summary(GroupSummary)
  | members(List<Member>)
  | ids(List<Text>)
  | code(Text?)
  | tally(Tally?)
  | preview(Preview)
  | empty_round(EmptyRound?)
  | outcome(Outcome?)
  | standings(List<Standing>)
  | past_rounds(List<PastRound>)
  | thrown_out(List<ThrownOutBallot>)

// A refusal can give something away too, so it's kept to be compared.
type Answer<T, E> = given(T) | refused(E)

fn answer<T, E>(call: fn() -> T fails E) -> Answer<T, E> {
  reply = call() catch refusal { return :refused(refusal) }
  :given(reply)
}

fn ask(user: User, db: State, group_id: Text, query: Query) -> Reply {
  match query {
    :summary => :summary(groups.one(user, db, group_id))
    :members => :members(memberships.list(user, db, group_id))
    :disabled_members(accounts) => :ids(memberships.disabled_in(user, db, accounts, group_id))
    :invitation_code => :code(invitations.current_code(user, db, group_id))
    :open_round => :tally(rounds.current(user, db, group_id))
    :schedule_preview(now, round_id, schedule) =>
      :preview(deadlines.preview_schedule(user, db, now, group_id, round_id, schedule))
    :latest_empty_round => :empty_round(deadlines.latest_empty(user, db, group_id))
    :latest_result => :outcome(draws.latest(user, db, group_id))
    :one_result(round_id) => :outcome(draws.one(user, db, group_id, round_id))
    :voters_history => :standings(history.voters(user, db, group_id))
    :options_history => :standings(history.options(user, db, group_id))
    :past_rounds => :past_rounds(history.rounds(user, db, group_id))
    :thrown_out => :thrown_out(history.thrown_out(user, db, group_id))
  }
}

// Someone who isn't in a group gets the same answer about it whatever else is saved, and even if
// there's no such group. That goes for former members and for the site's admins.
pub fn outsiders_learn_nothing(
  user: User,
  one: State,
  other: State,
  group_id: Text,
  query: Query,
) -> ProofOnly<Bool> fails nothing {
  claim result

  key = (group_id, user.id)
  if one.memberships.has(key) or other.memberships.has(key) { return proof_only(true) }
  first = answer(() => ask(user, one, group_id, query))
  second = answer(() => ask(user, other, group_id, query))
  proof_only(identical(first, second))
}

// A preview answers a wrong code in the same way whatever is saved, so it hints at nothing.
pub fn a_wrong_code_tells_nothing(
  user: User,
  one: State,
  other: State,
  group_id: Text,
  guess: Text,
) -> ProofOnly<Bool> fails nothing {
  claim result

  first = answer(() => invitations.preview(user, one, group_id, guess))
  second = answer(() => invitations.preview(user, other, group_id, guess))
  proof_only(
    one.code_of(group_id) == guess or other.code_of(group_id) == guess or identical(first, second)
  )
}
