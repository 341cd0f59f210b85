// Plays random steps on the server and on a plain model of one group, written from NOTES.md, and
// compares what each accepts and what everyone is then shown.
import calls { ExportCall }
import random
import time
import zone
import server/scenarios { TestClient, kill, start }
import ./account { signed_in }
import ./ballots
import ./deadlines { Preview }
import ./draws
import ./history { Reason }
import ./invitations
import ./main { play }
import ./memberships
import ./options
import ./people
import ./rounds { CarryOver }
import ./scenes {
  calling_off, drawing, fill_club, invitation_code, leaving, new_club, own_id, postponing,
  rescheduling, skip_to, stopping, utc, wall_time,
}
import ./schedule { Schedule }

// A person is their place in `Crowd.clients`. A time is in hours since the scene began. Deadlines
// are on the hour, and the clock is a little past it.
type Step =
  | join(has_current_code: Bool)
  | leave
  | remove(person: Int)
  | set_role(person: Int, is_host: Bool)
  | open(carry_over: CarryOver, deadline: Int?, plan: Plan)
  | postpone(deadline: Int, knows_old_deadline: Bool)
  | change_schedule(hour_of_week: Int, was_deadline_shown: Bool)
  | stop_repeat
  | call_off
  | suggest(Text)
  | withdraw(Text)
  | cast(Text)
  | take_back
  | draw
  | set_disabled(Bool)  // An admin does this to the actor.

type Plan = once | weekly | weekly_with_rest

// ## The model

data Weekly { first: Int, winners_rest: Bool, resting: (Text, Int)? = none, empty_weeks: Int = 0 }

data Hat {
  question: Text,
  suggesters: Map<Text, Int> = Map(),
  choices: Map<Int, Text> = Map(),
  deadline: Int? = none,
  weekly: Weekly? = none,
}

data Result { hat: Hat, winner: Text }
data Lost { round: Int, question: Text, voter: Int, choice: Text, host: Int, reason: Reason }

data Model {
  members: Map<Int, Bool>,  // whether each is a host
  disabled: Set<Int> = Set(),
  hat: Hat? = none,
  results: List<Result> = [],
  rounds_opened: Int = 0,
  now: Int = 0,
  thrown_out: List<Lost> = [],
}

// Returns none if the step should be refused. The winner of a draw is left for the server to say.
fn Model.after(self, actor: Int, step: Step) -> Model? {
  var next = copy self
  if step is :set_disabled(is_disabled) {
    _ = if is_disabled { next.disabled.add(actor) } else { next.disabled.swap_remove(actor) }
    return next
  }

  if @disabled.has(actor) { return none }
  if step is :join(has_current_code) {
    if not has_current_code or @members.is_empty() { return none }
    if not @members.has(actor) { next.members[actor] = false }
    return next
  }

  is_host = try @members.get(actor)
  match step {
    :leave => next.lose(actor)
    :remove(person) if is_host => {
      if person != actor { next.throw_out(person, actor, :removed) }
      next.lose(person)
    }
    :set_role(person, role) if is_host and @members.has(person) => next.members[person] = role
    :open(carry_over, deadline, plan) if is_host and @hat is none => {
      var hat = Hat { ..@new_hat(carry_over), deadline }
      if deadline is some(hour) and not @is_in_reach(hour) { return none }
      if plan is not :once {
        hat.weekly = Weekly { first: try deadline, winners_rest: plan is :weekly_with_rest }
      }

      next.hat = hat
      next.rounds_opened += 1
    }
    :postpone(hour, true) if is_host and @hat is some(hat) => {
      if hour <= (try hat.deadline) or not @is_in_reach(hour) { return none }
      next.hat = Hat { ..hat, deadline: hour }
    }
    :change_schedule(hour_of_week, was_deadline_shown) if is_host and @hat is some(hat) => {
      if hour_of_week == (try hat.weekly).first % (7 * 24) { return next }
      if not was_deadline_shown { return none }
      var hour = @now + 1
      while hour % (7 * 24) != hour_of_week { hour += 1 }
      next.hat = Hat {
        ..hat,
        deadline: if hour < (try hat.deadline) { hat.deadline } else { some(hour) },
        weekly: Weekly { ..try hat.weekly, first: hour },
      }
    }
    :stop_repeat if is_host and @hat is some(hat) and hat.deadline is not none => next.hat = Hat {
      ..hat,
      weekly: none,
    }
    :call_off if is_host and @hat is some(hat) => {
      for voter in hat.choices.keys() { next.throw_out(voter, actor, :called_off) }
      next.hat = none
    }
    :draw if is_host and @hat is some(hat) and hat.choices.size > 0 => {
      has_everyone_voted = @members.all((person, _) => hat.choices.has(person))
      if hat.weekly is not none or (hat.deadline is not none and not has_everyone_voted) {
        return none
      }

      next.results.push(Result { hat, winner: "" })
      next.hat = none
    }
    else => next.hat = try (try @hat).after(actor, is_host, step)
  }

  if is_host and not next.members.is_empty() and next.working_host() is none { none } else { next }
}

fn Model.is_in_reach(self, hour: Int) -> Bool { @now < hour <= @now + 31 * 24 }

// `winner` is none if the hat is empty.
fn Model.reach_deadline(edit self, winner: Text?) {
  hat = replace(edit @hat, none) else return
  if winner is some(name) { @results.push(Result { hat, winner: name }) }
  var weekly = copy (hat.weekly else return)
  weekly.empty_weeks = if winner is none { weekly.empty_weeks + 1 } else { 0 }
  if weekly.empty_weeks == 3 { return }

  var suggesters = copy hat.suggesters
  returning = replace(edit weekly.resting, none)
  if weekly.winners_rest and winner is some(name) {
    weekly.resting = (name, suggesters[name])
    suggesters.retain((other, _) => other != name)
  }

  if returning is some((name, suggester)) and name != winner and not suggesters.has(name) {
    suggesters[name] = suggester
  }

  var deadline = weekly.first
  while deadline <= @now + 24 { deadline += 7 * 24 }
  @hat = Hat { question: hat.question, suggesters, deadline, weekly }
  @rounds_opened += 1
}

fn Model.working_members(self) -> List<Int> {
  @members.keys().filter(person => not @disabled.has(person))
}

fn Model.working_host(self) -> Int? { @working_members().first_where(person => @members[person]) }

fn Hat.after(self, actor: Int, is_host: Bool, step: Step) -> Hat? {
  var next = copy self
  match step {
    :suggest(name) if not @suggesters.has(name) => next.suggesters[name] = actor
    :withdraw(name) if not @suggesters.has(name) => {}
    :withdraw(name)
        if (is_host or @suggesters.get(name) == actor) and not @choices.values().has(name) => {
      next.suggesters.retain((other, _) => other != name)
    }
    :cast(name) if @suggesters.has(name) => next.choices[actor] = name
    :take_back => next.choices.retain((voter, _) => voter != actor)
    else => return none
  }

  next
}

fn Model.lose(edit self, person: Int) {
  @members.retain((member, _) => member != person)
  if edit @hat is some(hat) { hat.choices.retain((voter, _) => voter != person) }
}

fn Model.throw_out(edit self, voter: Int, host: Int, reason: Reason) {
  (some(question), some(choice)) = (@hat?.question, @hat?.choices.get(voter)) else return
  if @thrown_out.any(lost => lost.round == @rounds_opened and lost.voter == voter) { return }
  @thrown_out.push(Lost { round: @rounds_opened, question, voter, choice, host, reason })
}

fn Model.new_hat(self, carry_over: CarryOver) -> Hat {
  var hat = Hat { question: "Round {@rounds_opened + 1}?" }
  last = @results.last() else return hat
  if carry_over is :no_options { return hat }
  hat.suggesters = last.hat.suggesters
  if carry_over is :all_but_the_winner { hat.suggesters.retain((name, _) => name != last.winner) }
  hat
}

// Each round that they voted in, as the ballots on their side, all the ballots, and whether they
// won.
fn Model.record_of(self, person: Int) -> List<(Int, Int, Bool)> {
  @results.filter_map(past => {
    choice = try past.hat.choices.get(person)
    allies = past.hat.choices.count((_, other) => other == choice)
    (Int(allies), Int(past.hat.choices.size), choice == past.winner)
  })
}

// ## The server

// `round_id` is the last round that was opened, even if it's over.
data Crowd {
  group_id: Text,
  admin: TestClient,
  clients: List<TestClient>,
  ids: List<Text>,
  code: Text,
  replaced_code: Text = "",
  round_id: Text = "",
}

fn shown(hour: Int, minute: Int = 0) -> Text {
  zone.format("%F %H:%M", utc("2027-03-01 09:00") + 1h * hour + 1m * minute)
}

// The scene begins nine hours into a Monday.
fn every_week_at(hour: Int) -> Schedule {
  of_day = time.TimeOfDay.from_ms_since_midnight((hour + 9) % 24 * 3_600_000)
  Schedule { weekday: 1 + (hour + 9) / 24 % 7, time: of_day, zone: "UTC" }
}

fn Crowd.is_accepted(self, actor: Int, step: Step, model: Model) -> Bool {
  Crowd { group_id, round_id, .. } = self
  ballots = model.hat?.choices.size else 1
  call = match step {
    :change_schedule(hour, was_deadline_shown) => {
      (was, schedule) = (every_week_at(model.hat?.weekly?.first else 0), every_week_at(hour))
      due = model.after(actor, :change_schedule(hour, true))?.hat?.deadline
      asking = Server.deadlines.preview_schedule(group_id, round_id, schedule)
      preview = some(@clients[actor].send(asking)) catch e {
        expect e.kind is not :failed
        none
      }

      expect preview
        == due.map(at => Preview { deadline: utc(shown(at)), moves: at != model.hat?.deadline })
      seen = due.map(at => utc(shown(at, minute: if was_deadline_shown { 0 } else { 1 })))
      return is_accepted_from(
        @clients[actor],
        rescheduling(group_id, round_id, schedule, seen, from: was),
      )
    }
    :join(true) => Server.invitations.accept(group_id, @code)
    :join(false) => Server.invitations.accept(group_id, @replaced_code)
    :leave => leaving(group_id, closes_group: model.members.size == 1)
    :remove(person) => Server.memberships.remove(group_id, @ids[person])
    :set_role(person, true) => Server.memberships.set_role(group_id, @ids[person], :host)
    :set_role(person, false) => Server.memberships.set_role(group_id, @ids[person], :member)
    :open(carry_over, deadline, plan) => Server.rounds.open(
      group_id,
      "Round {model.rounds_opened + 1}?",
      carry_over,
      deadline.map(hour => wall_time(shown(hour))),
      plan is not :once,
      plan is :weekly_with_rest,
    )
    :postpone(hour, knows_deadline) => {
      from = utc(shown(model.hat?.deadline else 0, minute: if knows_deadline { 0 } else { -1 }))
      postponing(group_id, round_id, wall_time(shown(hour)), from)
    }
    :stop_repeat => stopping(group_id, round_id, deadline: shown(model.hat?.deadline else 0))
    :call_off => calling_off(group_id, round_id, ballots)
    :suggest(name) => Server.options.suggest(group_id, round_id, name)
    :withdraw(name) => Server.options.withdraw(group_id, round_id, name)
    :cast(name) => Server.ballots.cast(group_id, round_id, name)
    :take_back => Server.ballots.take_back(group_id, round_id)
    :draw => drawing(group_id, round_id, ballots)
    :set_disabled(is_disabled) => Server.people.set_disabled(@ids[actor], is_disabled)
  }

  is_accepted_from(if step is :set_disabled(_) { @admin } else { @clients[actor] }, call)
}

fn is_accepted_from<T: Owned>(sender: TestClient, call: ExportCall<T>) -> Bool {
  status = sender.post_call(call).status()
  expect status < 500  // which a broken rule would give
  status == 200
}

fn Crowd.check_hat(self, model: Model, member: Int) {
  listed = @clients[member].send(Server.memberships.list(@group_id))
  expect listed.map(it => (it.id, it.is_host)).sorted()
    == model.members.map((person, is_host) => (@ids[person], is_host)).sorted()

  current = @clients[member].send(Server.rounds.current(@group_id))
  expect (current is none) == (model.hat is none)
  (some(tally), some(hat)) = (current, model.hat) else return
  expect tally.question == hat.question and tally.ballot_count == hat.choices.size
  expect tally.deadline == hat.deadline.map(hour => utc(shown(hour)))
  expect tally.repeats == (hat.weekly is not none)
  expect tally.schedule == hat.weekly.map(weekly => every_week_at(weekly.first))
  expect tally.winners_rest == (hat.weekly?.winners_rest == true)
  expect tally.options.map(option => option.name) == hat.suggesters.keys()
  for option in tally.options {
    voters = hat.choices.keys().filter(voter => hat.choices[voter] == option.name)
    expect option.voters.map(it => it.id).sorted() == voters.map(voter => @ids[voter]).sorted()
    expect option.suggested_by == names[hat.suggesters[option.name]]
    expect option.is_my_choice == voters.has(member)
    expect option.may_withdraw
      == (voters.is_empty() and (model.members[member] or hat.suggesters[option.name] == member))
  }
}

fn Crowd.check_history(self, model: Model, member: Int) {
  listed = @clients[member].send(Server.history.rounds(@group_id))
  expect listed.map(it => it.winner) == model.results.map(it => it.winner)
  standings = @clients[member].send(Server.history.voters(@group_id))
  for person, id in @ids {
    standing = standings.first_where(it => it.id == id)
    (chances, thrown_out) = (standing?.chances else [], standing?.thrown_out else 0)
    expect thrown_out == model.thrown_out.count(lost => lost.voter == person)
    expect (standing is none) == (chances.is_empty() and thrown_out == 0)
    expect chances.map(it => (it.ballots, it.total, it.has_won)) == model.record_of(person)
  }
}

const names: List<Text> = ["Ann", "Bo", "Cy", "Di", "Ed", "Flo", "Gus"]

fn Crowd.check_thrown_out(self, model: Model, member: Int) {
  listed = @clients[member].send(Server.history.thrown_out(@group_id)).sorted_by(it => it.place)
  expect listed.map(it => (it.question, it.voter, it.choice, it.host, it.reason))
    == model.thrown_out.map(it => {
      (it.question, names[it.voter], it.choice, names[it.host], it.reason)
    })
}

// ## Both together

// Votes are likeliest, and a host often takes the steps that need one, so that hats fill and are
// drawn.
fn random_turn(edit rng: random.Rng, host: Int, model: Model) -> (Int, Step) {
  (now, usual_hour) = (model.now, (model.hat?.weekly?.first else 0) % (7 * 24))
  (anyone, person) = (rng.below(7), rng.below(7))
  likely_host = if rng.below(3) > 0 { host } else { anyone }
  game = Text(["Catan", "Azul", "Risk"][rng.below(3)])
  hour = now + if rng.below(4) > 0 { rng.below(24 * 9) } else { [0, 1, 744, 745][rng.below(4)] }
  match rng.below(53) {
    0..=4 => (anyone, :join(rng.below(4) > 0))
    5 => (anyone, :leave)
    6 => (likely_host, :remove(person))
    7 | 8 => (likely_host, :set_role(person, rng.below(3) == 0))
    9..=10 => (likely_host, :open(CarryOver.all[rng.below(3)], none, :once))
    11..=13 => (likely_host, :open(CarryOver.all[rng.below(3)], hour, Plan.all[rng.below(3)]))
    14 => (anyone, :call_off)
    15..=19 => (anyone, :suggest(game))
    20 | 21 => (anyone, :withdraw(game))
    22 => (anyone, :take_back)
    23 | 24 => (likely_host, :draw)
    25 => (anyone, :set_disabled(true))
    26..=28 => (likely_host, :set_disabled(false))
    29 => (likely_host, :postpone(hour, rng.below(5) > 0))
    30 => (likely_host, :stop_repeat)
    31 => (likely_host, :open(:no_options, none, Plan.all[rng.below(3)]))
    32..=34 => (likely_host, :change_schedule(rng.below(7 * 24), rng.below(5) > 0))
    35..=37 => (likely_host, :change_schedule(usual_hour, rng.below(5) > 0))
    else => (anyone, :cast(game))
  }
}

test "the server accepts and shows just what the model does" (seed: u32) with scenarios {
  set_time_limit(5m)
  play(() => {
    club = new_club()
    clients = fill_club(club)
    ids = clients.map(client => own_id(client, club.id))
    var crowd = Crowd {
      group_id: club.id,
      admin: signed_in("admin"),
      clients,
      ids,
      code: invitation_code(club.ann, club.id),
    }

    var model = Model { members: Map() }, rng = random.new(seed), host = 0
    for person in 0..7 { model.members[person] = person == host }

    for turn in 0..200 {
      if turn == 100 {
        kill()
        start([])
      }

      if model.hat?.deadline is not none and rng.below(12) == 0 {
        crowd.pass_time(edit model, 1 + rng.below(24 * 12))
      }

      (actor, step) = random_turn(edit rng, host, model)
      next = model.after(actor, step)
      expect crowd.is_accepted(actor, step, model) == (next is not none)
      if next is some(changed) {
        model = copy changed
        if model.members.is_empty() { return }
        host = model.working_host() else host
        if step is :set_disabled(false) { crowd.clients[actor] = signed_in(names[actor]) }
        crowd.catch_up(edit model, host, step)
      }

      watchers = model.working_members()
      if watchers.is_empty() { continue }
      watcher = watchers[rng.below(watchers.size)]
      crowd.check_hat(model, watcher)
      crowd.check_history(model, watcher)
      crowd.check_thrown_out(model, watcher)
    }
  })
}

// Time only passes while someone can be asked who won.
fn Crowd.pass_time(edit self, edit model: Model, hours: Int) {
  watcher = copy (model.working_members().first() else return)
  model.now += hours
  skip_to(shown(model.now, minute: 30))

  // Their sessions may have run out.
  @admin = signed_in("admin")
  for person, name in names {
    if not model.disabled.has(person) { @clients[person] = signed_in(name) }
  }

  hat = copy (model.hat else return)
  if (hat.deadline else return) > model.now { return }
  var winner: Text? = none
  if hat.choices.size > 0 {
    outcome = @clients[watcher].send(Server.draws.one(@group_id, @round_id))
    voter = @ids.find(outcome.drawn_voter.id) else panic("a stranger's ballot was drawn")
    expect outcome.drawn_by is none
    winner = hat.choices[voter]
  } else {
    notice = @clients[watcher].send(Server.deadlines.latest_empty(@group_id))
    expect notice?.id == @round_id and notice?.ended_repeat == (hat.weekly?.empty_weeks == 2)
  }

  model.reach_deadline(winner)
  if @clients[watcher].send(Server.rounds.current(@group_id)) is some(next) { @round_id = next.id }
}

// Asks a host for what the server chose at random in that step.
fn Crowd.catch_up(edit self, edit model: Model, host: Int, step: Step) {
  client = copy @clients[host]
  match step {
    :remove(_) => @replaced_code = replace(edit @code, invitation_code(client, @group_id))
    :open(_, _, _) =>
      @round_id = client.send(Server.rounds.current(@group_id))?.id else panic("no round is open")
    :draw => {
      outcome = client.send(Server.draws.one(@group_id, @round_id))
      expect client.send(Server.draws.latest(@group_id)) == outcome
      edit drawn = model.results[model.results.size - 1]
      voter = @ids.find(outcome.drawn_voter.id) else panic("a stranger's ballot was drawn")
      expect drawn.hat.choices.get(voter) == outcome.winner
      drawn.winner = outcome.winner
    }
    else => {}
  }
}
