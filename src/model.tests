// Runs generated actions on the real server and on a plain model of NOTES.md, and compares them
// after each. The model counts time in quarter hours from 09:15, and people in the order that they
// joined, so 0 is the organizer.
import calls { Edit, ExportCall, Seen }
import time
import server/scenarios { kill, start, wait }
import ../share/job { Booking, Details }
import ../share/limits { Hours }
import ../share/span { moment_of, Span }
import ./board
import ./crews { Proposal }
import ./free_times
import ./helpers/accounts { signed_in }
import ./helpers/house { House, move_in, Resident }
import ./helpers/times { at }
import ./history
import ./jobs
import ./main { play }
import ./people

with scenarios

const slots = 8
const everyone = [0, 1, 2, 3]
const all_jobs = [0, 1, 2, 3]

type Who = Int where 0 <= it <= 3
type Slot = Int where 0 <= it < slots
type Which = Int where 0 <= it <= 3
type Slots = Int where 1 <= it <= 3
type Hands = Int where 2 <= it <= 3

// A job's hours begin at `from`, and are `slack` slots longer than it is.
type Window { from: Slot, slack: Slot }

type Need {
  length: Slots,
  hands: Hands,
  required: Who?,
  window: Window? = none,
  follows_previous: Bool = false,
}

type Action =
  | offer(Who, Slot)
  | withdraw(Who, Slot)
  | confirm(Which)
  | confirm_stale(Which)
  | change_time(Which, Slot)
  | mark_done(Which, Who)
  | drop_out(Which, Who)
  | call_off(Which)
  | toggle_after(Which, Which)
  | move(Who)
  | wait
  | restart

type Actions = List<Action> where it.size <= 20

// ## The model

type Shift { from: Int, until: Int, crew: List<Int> }

// `first_shown` is what was suggested before it had limits, as on a screen that was left open.
type Chore {
  id: Text,
  need: Need,
  after: List<Int>,
  first_shown: Shift?,
  shift: Shift? = none,
  is_done: Bool = false,
}

type Model {
  now: Int = -1,  // the slot that has begun
  withdrawn: Set<(Int, Int)> = Set(),
  gone: Set<Int> = Set(),
  chores: List<Chore> = [],
}

fn Chore.shift_for(self, who: Int) -> Shift? {
  if @shift is some(shift) and shift.crew.has(who) and not @is_done { shift } else { none }
}

fn Model.shift_at(self, who: Int, slot: Int) -> Shift? {
  @chores.filter_map(it => it.shift_for(who)).first_where(it => it.from <= slot < it.until)
}

fn Model.works(self, shift: Shift) -> Bool {
  for who in shift.crew {
    for slot in shift.from..shift.until {
      if @gone.has(who) or @withdrawn.has((who, slot)) or @shift_at(who, slot) is not none {
        return false
      }
    }
  }

  shift.from > @now and shift.until <= slots
}

fn Model.minutes(self, who: Int, is_done: Bool) -> Int {
  counted = @chores.filter(it => it.is_done == is_done and it.shift?.crew.has(who) == true)
  counted.sum(it => it.need.length * 15)
}

fn Model.is_within_limits(self, chore: Chore, shift: Shift) -> Bool {
  is_in_hours = chore.need.window.map(it => it.from <= shift.from <= it.from + it.slack) != false
  is_in_hours and chore.after.all(which => {
    earlier = @chores[which]
    earlier.is_done or (earlier.shift is some(first) and first.until <= shift.from)
  })
}

// Whether the first is the second, or comes after it through jobs that are on the list.
fn Model.leads_back(self, from: Int, to: Int) -> Bool {
  not @chores[from].is_done and (from == to or @chores[from].after.any(it => @leads_back(it, to)))
}

fn Model.is_due(self, which: Int) -> Bool {
  not @chores[which].is_done and @chores[which].shift is some(shift) and shift.until > @now
}

// The jobs that would lose their crews if these did.
fn Model.going_with(self, fallen: [Int]) -> List<Int> {
  var going = List<Int>()
  for _ in @chores {
    going =
      all_jobs.filter(it => @is_due(it) and @chores[it].after.any(e => (fallen + going).has(e)))
  }

  going
}

// Whether a job that's due may go to this shift.
fn Model.may_change(self, which: Int, shift: Shift) -> Bool {
  var without = copy self
  without.chores[which].shift = none
  followers = all_jobs.filter(it => @is_due(it) and @chores[it].after.has(which))
  without.works(shift)
    and @is_within_limits(@chores[which], shift)
    and followers.all(it => @chores[it].shift is some(next) and shift.until <= next.from)
}

fn Model.best(self, chore: Chore) -> Shift? {
  @best_where(chore.need, shift => @is_within_limits(chore, shift))
}

// Tries every crew at every time. A tie goes to whoever joined first.
fn Model.best_where(self, need: Need, is_allowed: fn(Shift) -> Bool) -> Shift? {
  var found = List<Shift>()
  for from in 0..slots {
    for bits in 0..16 {
      crew = everyone.filter(who => (bits >> who) % 2 == 1)
      shift = Shift { from, until: from + need.length, crew }
      has_required = need.required.map(who => crew.has(who)) != false
      if crew.size == need.hands and has_required and @works(shift) and is_allowed(shift) {
        found.push(shift)
      }
    }
  }

  found.min_by(shift => {
    helped = shift.crew.sum(who => @minutes(who, true) + @minutes(who, false))
    (shift.from, helped, shift.crew.sum())
  })
}

// ## Both together

type Trial { residents: List<Resident>, model: Model = Model {} }

fn span_of(from: Int, until: Int) -> Span {
  Span { start: at(:mon, "09:15") + from * 15, end: at(:mon, "09:15") + until * 15 }
}

fn Trial.ids(self, jobs: [Int]) -> List<Text> { jobs.map(which => @model.chores[which].id) }

fn Need.hours(self) -> Hours {
  window = @window else return Hours {}
  allowed = span_of(window.from, window.from + @length + window.slack)
  Hours {
    from: time.time_of_day(moment_of(allowed.start)),
    until: time.time_of_day(moment_of(allowed.end)),
  }
}

fn Trial.details(self, need: Need, after: [Int]) -> Details {
  required = everyone.filter(who => need.required == who).map(who => @residents[who].id)
  Details {
    title: "A job",
    minutes: need.length * 15,
    crew_size: need.hands,
    required,
    hours: need.hours(),
    after: @ids(after),
  }
}

fn Trial.booking(self, shift: Shift) -> Booking {
  Booking {
    span: span_of(shift.from, shift.until),
    crew: shift.crew.map(who => @residents[who].id),
  }
}

fn Trial.seen(self, chore: Chore, shift: Shift) -> Seen<Proposal> {
  Seen.of(Proposal {
    job_id: chore.id,
    details: @details(chore.need, chore.after),
    booking: @booking(shift),
  })
}

// Expects the server to accept the call just if the model allows it, and returns whether it did.
fn Trial.send<T: Owned>(self, who: Int, call: ExportCall<T>, is_allowed: Bool) -> Bool {
  expect @residents[who].client.post_call(call).status() / 100 == if is_allowed { 2 } else { 4 }
  is_allowed
}

fn Trial.confirm(edit self, which: Which, proposed: Shift?) {
  (chore, shift) = (@model.chores[which], proposed else return)
  is_allowed = chore.shift is none and @model.works(shift) and @model.is_within_limits(chore, shift)
  if @send(0, Server.crews.confirm(@seen(chore, shift)), is_allowed) {
    @model.chores[which].shift = shift
  }
}

fn Trial.change_time(edit self, which: Which, from: Slot) {
  chore = @model.chores[which]
  left = chore.shift else return
  shift = Shift { ..left, from, until: from + chore.need.length }
  is_allowed = @model.is_due(which) and (shift == left or @model.may_change(which, shift))
  call = Server.crews.change_time(@seen(chore, left), span_of(from, from + 1).start)
  if @send(0, call, is_allowed) { @model.chores[which].shift = shift }
}

fn Trial.toggle_after(edit self, which: Which, earlier: Which) {
  chore = @model.chores[which]
  wanted = all_jobs.filter(it => chore.after.has(it) != (it == earlier))
  change = Edit.of(@details(chore.need, chore.after), @details(chore.need, wanted))
  needs_leaver = chore.need.required is some(who) and @model.gone.has(who)
  is_allowed =
    chore.shift is none and not needs_leaver and not wanted.any(it => @model.leads_back(it, which))
  if @send(0, Server.jobs.update(chore.id, change), is_allowed) {
    @model.chores[which].after = wanted.filter(it => not @model.chores[it].is_done)
  }
}

fn Trial.named(self, fallen: [Int]) -> List<Text> { @ids(@model.going_with(fallen)) }

fn Trial.fall_through(edit self, fallen: [Int]) {
  for which in fallen + @model.going_with(fallen) { @model.chores[which].shift = none }
}

fn Trial.move(edit self, who: Who) {
  id = @residents[who].id
  theirs = all_jobs.filter(it => @model.is_due(it) and @model.chores[it].shift_for(who) is not none)
  if @model.gone.has(who) {
    @residents[0].client.send(Server.people.move_back_in(id))
    @residents[who].client = signed_in(["admin", "Ann", "Bo", "Cy"][who])
    @model.gone.swap_remove(who)
    for slot in 0..slots { @model.withdrawn.add((who, slot)) }
  } else if @send(0, Server.people.move_out(id, @named(theirs)), who != 0) {
    @model.gone.add(who)
    @fall_through(theirs)
  }
}

fn Trial.act(edit self, action: Action) {
  match action {
    :offer(who, slot) => {
      is_allowed = not @model.gone.has(who) and slot >= @model.now
      if @send(who, Server.free_times.offer([span_of(slot, slot + 1)]), is_allowed) {
        @model.withdrawn.swap_remove((who, slot))
      }
    }
    :withdraw(who, slot) => {
      is_due = @model.shift_at(who, slot) is some(shift) and shift.until > @model.now
      is_allowed = not @model.gone.has(who) and not is_due
      if @send(who, Server.free_times.withdraw([span_of(slot, slot + 1)]), is_allowed) {
        @model.withdrawn.add((who, slot))
      }
    }
    :confirm(which) => @confirm(which, @model.best(@model.chores[which]))
    :confirm_stale(which) => @confirm(which, copy @model.chores[which].first_shown)
    :change_time(which, from) => @change_time(which, from)
    :mark_done(which, who) => {
      chore = @model.chores[which]
      call = Server.crews.mark_done(@seen(chore, chore.shift else return))
      if @send(who, call, not @model.gone.has(who) and chore.shift_for(who) is not none) {
        @model.chores[which].is_done = true
      }
    }
    :drop_out(which, who) => {
      chore = @model.chores[which]
      shift = chore.shift else return
      call = Server.crews.drop_out(@seen(chore, shift), @named([which]))
      if @send(who, call, not @model.gone.has(who) and chore.shift_for(who) is not none) {
        for slot in shift.from..shift.until { @model.withdrawn.add((who, slot)) }
        @fall_through([which])
      }
    }
    :call_off(which) => {
      chore = @model.chores[which]
      call = Server.crews.call_off(@seen(chore, chore.shift else return), @named([which]))
      if @send(0, call, not chore.is_done) { @fall_through([which]) }
    }
    :toggle_after(which, earlier) => @toggle_after(which, earlier)
    :move(who) => @move(who)
    :wait => {
      wait(15m, jumps: 1)
      @model.now += 1
    }
    :restart => {
      kill()
      start([])
    }
  }
}

fn Trial.compare(self) {
  cards = @residents[0].client.send(Server.board.cards())
  listed = @model.chores.filter(chore => not chore.is_done)
  expect cards.size == listed.size
  for chore in listed {
    card = cards.first_where(it => it.id == chore.id) else panic("a job isn't on the board")
    best = @model.best(chore).map(shift => @booking(shift))
    match card.stage {
      :confirmed(booking) => expect chore.shift.map(shift => @booking(shift)) == booking
      :suggested(booking) => expect chore.shift is none
        and best == Booking { ..booking, crew: booking.crew.sorted() }
      :waiting(waiting) => {
        expect chore.shift is none and best is none
        is_held_up = chore.after.any(it => @model.chores[it].shift is none)
        has_free_crew = @model.best_where(chore.need, _ => true) is not none
        expect (waiting.obstacle is :waiting_for(_)) == is_held_up
        expect (waiting.obstacle is :outside_limits) == (has_free_crew and not is_held_up)
      }
    }
  }

  for which in all_jobs.filter(it => @model.is_due(it)) {
    chore = @model.chores[which]
    expect chore.shift is some(shift) and @model.is_within_limits(chore, shift)
    expect @residents[0].client.send(Server.crews.going_too(chore.id)).map(it => it.id)
      == @named([which])
  }

  totals = everyone
    .filter(who => not @model.gone.has(who))
    .map(who => (@residents[who].id, @model.minutes(who, true), @model.minutes(who, false)))
  standings = @residents[0].client.send(Server.history.standings())
  expect standings.map(it => (it.person.id, it.minutes_done, it.minutes_booked))
    == totals.sorted_by(((_, done, booked)) => done + booked)
}

// Everyone starts out free, and two of the jobs are confirmed, so that most actions have an effect.
fn run(needs: [Need], actions: [Action]) {
  play(() => {
    House { olga, ann, bo, cy } = move_in()
    wait(2m)  // so that a slot that has begun has also passed its first minute
    var trial = Trial { residents: [olga, ann, bo, cy] }
    for person in trial.residents {
      person.client.send(Server.free_times.offer([span_of(0, slots)]))
    }

    for which, need in needs {
      after = all_jobs.filter(it => need.follows_previous and it == which - 1)
      id = ann.list(trial.details(need, after))
      first_shown = trial.model.best_where(need, _ => true)
      trial.model.chores.push(Chore { id, need, after, first_shown })
    }

    for action in [Action.confirm(0), :confirm(1)] + actions {
      trial.act(action)
      trial.compare()
    }
  })
}

test "the server agrees with a plain model of the household" (needs: [Need; 4], actions: Actions) {
  set_time_limit(2m)
  run(needs, actions)
}

test "the server agrees with the model through a morning that has every kind of action" {
  short = Need { length: 1, hands: 2, required: none }
  needs = [short, Need { length: 3, hands: 3, required: 1 }, Need { ..short, length: 2 }, short]
  run(needs, [
    :confirm_stale(2), :withdraw(1, 0), :wait, :wait, :withdraw(1, 0), :move(1), :mark_done(0, 1),
    :toggle_after(1, 0),
    :mark_done(0, 0), :restart, :move(1), :offer(1, 2), :offer(1, 3), :offer(1, 4), :confirm(1),
    :drop_out(1, 2), :offer(2, 2), :offer(2, 3),
    :confirm(2), :call_off(2), :confirm(2), :change_time(2, 6), :mark_done(2, 3), :mark_done(2, 2),
    :confirm_stale(3),
  ])
}

test "the server agrees with the model on a chain that forks, joins and is listed out of order" {
  short = Need { length: 1, hands: 2, required: none }
  confirm_all = [Action.confirm(3), :confirm(2), :confirm(1), :confirm(0)]
  set_up: List<Action> = [
    :call_off(0), :call_off(1), :toggle_after(0, 1), :toggle_after(0, 2), :toggle_after(1, 3),
    :toggle_after(2, 3), :toggle_after(3, 0), :confirm_stale(0),
  ]
  ending: List<Action> = each(
    [:call_off(3)],
    [:drop_out(3, 1)],
    [:move(2)],
    [:mark_done(2, 2), :call_off(3)],
    [:wait, :wait, :wait, :drop_out(3, 1), :confirm(3), :call_off(2)],
  )
  needs = [short, Need { ..short, window: Window { from: 3, slack: 1 } }, short, short]
  run(needs, set_up + confirm_all + ending + confirm_all)
}

test "the server agrees with the model on every new time for each job of a chain, begun or not" {
  short = Need { length: 1, hands: 2, required: none }
  next = Need { ..short, follows_previous: true }
  needs = [
    short,
    Need { ..next, length: 2 },
    Need { ..next, window: Window { from: 2, slack: 4 } },
    short,
  ]
  var actions: List<Action> = [:confirm(2), :confirm(3), :withdraw(2, 5)]
  actions += each(List<Action>(), [:wait, :wait])
  for which in reverse 0..4 {
    for from in 0..slots { actions.push(:change_time(which, from)) }
  }

  run(needs, actions)
}
