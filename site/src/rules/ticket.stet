// A ticket is its history. What it was like at any past minute is read back from that.
import ./teams { Team }

pub table Topic | label: Str {
  account       | "Account"
  app           | "App and firmware"
  payments      | "Payments"
  refunds       | "Refunds"
  deliveries    | "Deliveries"
  repairs       | "Repairs"
}

pub table Priority | label: Str {
  urgent           | "Urgent"
  high             | "High"
  normal           | "Normal"
}

pub data Request { customer: Text, subject: Text, topic: Topic, priority: Priority }

pub type Event =
  | arrived
  | replied
  | followed_up
  | paused
  | resumed
  | transferred(Team)
  | closed
  | reopened

// Each of these promises the customer a reply.
pub spec fn starts_promise(event: Event) -> Bool { event is :arrived | :followed_up | :reopened }

// After one of these, no reply is outstanding.
pub spec fn ends_promise(event: Event) -> Bool { event is :replied | :closed }

// `since` is when the customer was promised the reply that they haven't had yet. A ticket that's
// paused or answered is waiting on the customer.
pub type Status = owed(since: Int) | paused(since: Int) | answered | closed

pub fn Status.promised_at(self) -> Int? {
  match self {
    :owed(since) | :paused(since) => since
    :answered | :closed => none
  }
}

spec fn can_happen(event: Event, status: Status) -> Bool {
  match event {
    :arrived => false
    :replied | :paused => status is :owed(_)
    :resumed => status is :paused(_)
    :followed_up => status == :answered
    :transferred(_) | :closed => status != :closed
    :reopened => status == :closed
  }
}

// The status that an event leads to, or none if it can't happen now.
fn Status.after(self, event: Event, at: Int) -> Status? {
  claim (result is not none) == can_happen(event, self)
  claim if result is some(next) {
    match event {
      :arrived | :followed_up | :reopened => next == :owed(at)
      :replied => next == :answered
      :closed => next == :closed

      // None of these drops a promise, or starts its time afresh.
      :paused => next is :paused(since) and self == :owed(since)
      :resumed => next is :owed(since) and self == :paused(since)
      :transferred(_) => next == self
    }
  }

  // A reply or a pause hands the turn to the customer, and only the customer can hand it back.
  claim if event is :replied | :paused { result is not some(:owed(_)) }
  claim if self is not :owed(_) and result is some(:owed(_)) {
    event is :resumed | :followed_up | :reopened
  }

  match (self, event) {
    (:owed(_), :replied) => :answered
    (:owed(since), :paused) => :paused(since)
    (:paused(since), :resumed) => :owed(since)
    (:answered, :followed_up) | (:closed, :reopened) => :owed(at)
    (:closed, _) => none
    (_, :transferred(_)) => self
    (_, :closed) => :closed
    else => none
  }
}

// An event, with the status and the team that it left the ticket with.
pub data Step { at: Int, event: Event, status: Status, team: Team }

// Where a team is optional, none stands for all teams.
pub fn Step.is_with(self, team: Team?) -> Bool {
  claim result == (team is none or team == @team)

  if team is some(only) { @team == only } else { true }
}

// The positions in a history from `first` up to `end`, which is left out.
pub data Steps { first: Int, end: Int }

spec fn follows(before: Step, step: Step) -> Bool {
  holder = if step.event is :transferred(to) { to } else { before.team }
  before.at <= step.at
    and before.status.after(step.event, step.at) == step.status
    and step.team == holder
}

pub type Ticket {
  pub readonly id: Int,
  pub readonly request: Request,
  pub readonly history: List<Step>,
}
  // A history begins with an arrival, and each later step could have followed the one before it.
  claim @history.size > 0 and @history[0].event == :arrived
  claim @history[0].status == :owed(@history[0].at)
  claim every i in 1..@history.size { follows(@history[i - 1], @history[i]) }
  claim every step in @history {
    if step.status.promised_at() is some(since) { since <= step.at }
  }

pub type Refusal = out_of_order | impossible

pub fn Ticket.new(id: Int, take request: Request, team: Team, at: Int) -> Ticket {
  claim result.id == id and result.request == request
  claim result.history == [Step { at, event: :arrived, status: :owed(at), team }]

  Ticket { id, request, history: [Step { at, event: :arrived, status: :owed(at), team }] }
}

pub fn Ticket.arrived_at(self) -> Int { @history[0].at }

pub fn Ticket.latest(self) -> Step {
  claim @history.last() == result

  @history[@history.size - 1]
}

pub fn Ticket.record(edit self, event: Event, at: Int) {
  spec before = old @history
  spec last = before[before.size - 1]
  claim succeeds == (last.at <= at and can_happen(event, last.status))
  claim if fails { identical(self, old self) }

  // The event goes at the end, where the type's claims settle its status and its team.
  claim if succeeds {
    @history.size == before.size + 1
      and @history[..before.size] == before
      and @history[before.size].at == at
      and @history[before.size].event == event
  }

  claim @id == old @id and @request == old @request

  latest = @latest()
  if at < latest.at { fail Refusal.out_of_order }
  status = latest.status.after(event, at) else fail Refusal.impossible
  team = if event is :transferred(to) { to } else { latest.team }
  @history.push(Step { at, event, status, team })
}

// The step that's in force during a minute, which is none before the ticket has arrived. Events
// take effect at the start of their minute.
pub fn Ticket.step_at(self, minute: Int) -> Step? {
  claim (result is none) == (minute < @arrived_at())
  claim every i, step in @history {
    is_superseded = i + 1 < @history.size and @history[i + 1].at <= minute
    if step.at <= minute and not is_superseded { result == step }
  }

  @history.last_where(step => step.at <= minute)
}

pub fn Ticket.holder_at(self, minute: Int) -> Team? {
  claim if @step_at(minute) is some(step) { result == step.team } else { result is none }

  @step_at(minute)?.team
}

pub fn Ticket.is_held_by(self, team: Team?, minute: Int) -> Bool {
  team is none or @holder_at(minute) == team
}

// When the reply that's outstanding in a minute was promised.
pub spec fn Ticket.promised_at(self, minute: Int) -> Int? {
  match @step_at(minute)?.status {
    some(:owed(since)) | some(:paused(since)) => since
    else => none
  }
}

// A reply is promised at the first of these steps, and is still outstanding after each of them.
pub spec fn Ticket.is_outstanding(self, steps: Steps) -> Bool {
  0 <= steps.first < steps.end <= @history.size
    and starts_promise(@history[steps.first].event)
    and every i in steps.first..steps.end {
      @history[i].status.promised_at() == @history[steps.first].at
    }
}

pub fn Ticket.is_open_at(self, minute: Int) -> Bool {
  @step_at(minute) is some(step) and step.status != :closed
}

// The ticket is in this team's backlog, or in anyone's if the team is none.
pub fn Ticket.is_open_with(self, team: Team?, minute: Int) -> Bool {
  claim result == (@is_open_at(minute) and @is_held_by(team, minute))

  @step_at(minute) is some(step) and step.status != :closed and step.is_with(team)
}

// A reply is outstanding, but the team can't send it until the customer has come back.
pub fn Ticket.is_paused_at(self, minute: Int) -> Bool {
  @step_at(minute)?.status is some(:paused(_))
}

// When the next event happens, or `limit` if that's sooner.
pub fn Ticket.next_change(self, minute: Int, limit: Int) -> Int {
  require minute < limit
  claim minute < result <= limit
  claim every later in minute..result { @step_at(later) == @step_at(minute) }

  var next = limit
  for step in @history {
    if minute < step.at < next { next = step.at }
  }

  next
}
