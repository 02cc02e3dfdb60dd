// Runs generated actions on the real server and on a plain model of NOTES.md, and compares them
// after each. The model counts time in quarter hours from 09:15, and people in the order that they
// joined, so 0 is the organizer.
import calls { ExportCall, Seen }
import server/scenarios { kill, start, wait }
import ../share/job { Booking, Details }
import ../share/span { Span }
import ./account { signed_in }
import ./board
import ./crews { Proposal }
import ./free_times
import ./history
import ./house { at, House, move_in, Resident }
import ./main { play }
import ./people

with scenarios

const slots = 8
const everyone = [0, 1, 2, 3]

type Who = Int where 0 <= it <= 3
type Slot = Int where 0 <= it < slots
type Which = Int where 0 <= it <= 3
type Slots = Int where 1 <= it <= 3
type Hands = Int where 2 <= it <= 3

type Need { length: Slots, hands: Hands, required: Who? }

type Action =
  | offer(Who, Slot)
  | withdraw(Who, Slot)
  | confirm(Which)
  | confirm_stale(Which)
  | mark_done(Which, Who)
  | drop_out(Which, Who)
  | call_off(Which)
  | move(Who)
  | wait
  | restart

type Actions = List<Action> where it.size <= 20

// ## The model

type Shift { from: Int, until: Int, crew: List<Int> }

// `first_shown` is its first suggestion, as on a screen that was left open.
type Chore {
  id: Text,
  need: Need,
  first_shown: Shift?,
  shift: Shift? = none,
  is_done: Bool = false,
}

type Model {
  now: Int = -1,  // the slot that has begun
  withdrawn: Set<(Int, Int)> = Set(),
  gone: Set<Int> = Set(),
  chores: List<Chore> = [],
}

fn Chore.shift_for(self, who: Int) -> Shift? {
  if @shift is some(shift) and shift.crew.has(who) and not @is_done { shift } else { none }
}

fn Model.shift_at(self, who: Int, slot: Int) -> Shift? {
  @chores.filter_map(it => it.shift_for(who)).first_where(it => it.from <= slot < it.until)
}

fn Model.works(self, shift: Shift) -> Bool {
  for who in shift.crew {
    for slot in shift.from..shift.until {
      if @gone.has(who) or @withdrawn.has((who, slot)) or @shift_at(who, slot) is not none {
        return false
      }
    }
  }

  shift.from > @now and shift.until <= slots
}

fn Model.minutes(self, who: Int, is_done: Bool) -> Int {
  counted = @chores.filter(it => it.is_done == is_done and it.shift?.crew.has(who) == true)
  counted.sum(it => it.need.length * 15)
}

// Tries every crew at every time. A tie goes to whoever joined first.
fn Model.best(self, need: Need) -> Shift? {
  var found = List<Shift>()
  for from in 0..slots {
    for bits in 0..16 {
      crew = everyone.filter(who => (bits >> who) % 2 == 1)
      shift = Shift { from, until: from + need.length, crew }
      has_required = need.required.map(who => crew.has(who)) != false
      if crew.size == need.hands and has_required and @works(shift) { found.push(shift) }
    }
  }

  found.min_by(shift => {
    helped = shift.crew.sum(who => @minutes(who, true) + @minutes(who, false))
    (shift.from, helped, shift.crew.sum())
  })
}

// ## Both together

type Trial { residents: List<Resident>, model: Model = Model {} }

fn span_of(from: Int, until: Int) -> Span {
  Span { start: at(:mon, "09:15") + from * 15, end: at(:mon, "09:15") + until * 15 }
}

fn Trial.details(self, need: Need) -> Details {
  required = everyone.filter(who => need.required == who).map(who => @residents[who].id)
  Details { title: "A job", minutes: need.length * 15, crew_size: need.hands, required }
}

fn Trial.booking(self, shift: Shift) -> Booking {
  Booking {
    span: span_of(shift.from, shift.until),
    crew: shift.crew.map(who => @residents[who].id),
  }
}

fn Trial.seen(self, chore: Chore, shift: Shift) -> Seen<Proposal> {
  Seen.of(Proposal { job_id: chore.id, details: @details(chore.need), booking: @booking(shift) })
}

// Expects the server to accept the call just if the model allows it, and returns whether it did.
fn Trial.send(self, who: Int, call: ExportCall<()>, is_allowed: Bool) -> Bool {
  expect @residents[who].client.post_call(call).status() / 100 == if is_allowed { 2 } else { 4 }
  is_allowed
}

fn Trial.confirm(edit self, which: Which, proposed: Shift?) {
  (chore, shift) = (@model.chores[which], proposed else return)
  is_allowed = chore.shift is none and @model.works(shift)
  if @send(0, Server.crews.confirm(@seen(chore, shift)), is_allowed) {
    @model.chores[which].shift = shift
  }
}

fn Trial.move(edit self, who: Who) {
  id = @residents[who].id
  if @model.gone.has(who) {
    @residents[0].client.send(Server.people.move_back_in(id))
    @residents[who].client = signed_in(["admin", "Ann", "Bo", "Cy"][who])
    @model.gone.swap_remove(who)
    for slot in 0..slots { @model.withdrawn.add((who, slot)) }
  } else if @send(0, Server.people.move_out(id), who != 0) {
    @model.gone.add(who)
    for edit chore in @model.chores {
      if chore.shift_for(who) is some(shift) and shift.until > @model.now { chore.shift = none }
    }
  }
}

fn Trial.act(edit self, action: Action) {
  match action {
    :offer(who, slot) => {
      is_allowed = not @model.gone.has(who) and slot >= @model.now
      if @send(who, Server.free_times.offer([span_of(slot, slot + 1)]), is_allowed) {
        @model.withdrawn.swap_remove((who, slot))
      }
    }
    :withdraw(who, slot) => {
      is_due = @model.shift_at(who, slot) is some(shift) and shift.until > @model.now
      is_allowed = not @model.gone.has(who) and not is_due
      if @send(who, Server.free_times.withdraw([span_of(slot, slot + 1)]), is_allowed) {
        @model.withdrawn.add((who, slot))
      }
    }
    :confirm(which) => @confirm(which, @model.best(@model.chores[which].need))
    :confirm_stale(which) => @confirm(which, copy @model.chores[which].first_shown)
    :mark_done(which, who) => {
      chore = @model.chores[which]
      call = Server.crews.mark_done(@seen(chore, chore.shift else return))
      if @send(who, call, not @model.gone.has(who) and chore.shift_for(who) is not none) {
        @model.chores[which].is_done = true
      }
    }
    :drop_out(which, who) => {
      chore = @model.chores[which]
      shift = chore.shift else return
      call = Server.crews.drop_out(@seen(chore, shift))
      if @send(who, call, not @model.gone.has(who) and chore.shift_for(who) is not none) {
        for slot in shift.from..shift.until { @model.withdrawn.add((who, slot)) }
        @model.chores[which].shift = none
      }
    }
    :call_off(which) => {
      chore = @model.chores[which]
      call = Server.crews.call_off(@seen(chore, chore.shift else return))
      if @send(0, call, not chore.is_done) { @model.chores[which].shift = none }
    }
    :move(who) => @move(who)
    :wait => {
      wait(15m, jumps: 1)
      @model.now += 1
    }
    :restart => {
      kill()
      start([])
    }
  }
}

fn Trial.compare(self) {
  cards = @residents[0].client.send(Server.board.cards())
  listed = @model.chores.filter(chore => not chore.is_done)
  expect cards.size == listed.size
  for chore in listed {
    card = cards.first_where(it => it.id == chore.id) else panic("a job isn't on the board")
    best = @model.best(chore.need).map(shift => @booking(shift))
    match card.stage {
      :confirmed(booking) => expect chore.shift.map(shift => @booking(shift)) == booking
      :suggested(booking) => expect chore.shift is none
        and best == Booking { ..booking, crew: booking.crew.sorted() }
      :waiting(_) => expect chore.shift is none and best is none
    }
  }

  totals = everyone
    .filter(who => not @model.gone.has(who))
    .map(who => (@residents[who].id, @model.minutes(who, true), @model.minutes(who, false)))
  standings = @residents[0].client.send(Server.history.standings())
  expect standings.map(it => (it.person.id, it.minutes_done, it.minutes_booked))
    == totals.sorted_by(((_, done, booked)) => done + booked)
}

// Everyone starts out free, and two of the jobs are confirmed, so that most actions have an effect.
fn run(needs: [Need], actions: [Action]) {
  play(() => {
    House { olga, ann, bo, cy } = move_in()
    wait(2m)  // so that a slot that has begun has also passed its first minute
    var trial = Trial { residents: [olga, ann, bo, cy] }
    for person in trial.residents {
      person.client.send(Server.free_times.offer([span_of(0, slots)]))
    }

    for need in needs {
      id = ann.list(trial.details(need))
      trial.model.chores.push(Chore { id, need, first_shown: trial.model.best(need) })
    }

    for action in [Action.confirm(0), :confirm(1)] + actions {
      trial.act(action)
      trial.compare()
    }
  })
}

test "the server agrees with a plain model of the household" (needs: [Need; 4], actions: Actions) {
  set_time_limit(2m)
  run(needs, actions)
}

test "it agrees through a morning that has every kind of action" {
  short = Need { length: 1, hands: 2, required: none }
  needs = [short, Need { length: 3, hands: 3, required: 1 }, Need { ..short, length: 2 }, short]
  run(needs, [
    :confirm_stale(2), :withdraw(1, 0), :wait, :wait, :withdraw(1, 0), :move(1), :mark_done(0, 1),
    :mark_done(0, 0), :restart, :move(1), :offer(1, 2), :offer(1, 3), :offer(1, 4), :confirm(1),
    :drop_out(1, 2), :offer(2, 2), :offer(2, 3),
    :confirm(2), :call_off(2), :confirm(2), :mark_done(2, 3), :mark_done(2, 2), :confirm_stale(3),
  ])
}
