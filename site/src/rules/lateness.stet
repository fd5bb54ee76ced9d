// The share of replies that were late, overall and for each team, and the list of misses.
import ./clock
import ./promises { Case, Ending, Miss, Promise }
import ./teams { Team }
import ./ticket { Request }
import ./timeline { Span, hour, weekday_of }

part proofs/lateness

pub data Score { replies: Int, late: Int } where 0 <= late <= replies

spec fn is_answered_in(promise: Promise, period: Span) -> Bool {
  promise.ending == :replied and period.from <= promise.span.to < period.to
}

spec fn answered_in(cases: [Case], period: Span) -> [Promise] {
  cases.flat_map(case => case.promises.filter(it => is_answered_in(it, period)))
}

spec fn count_replies(cases: [Case], period: Span, is_counted: fn(Case, Promise) -> Bool) -> Int {
  cases.sum(case => case.promises.count(it => is_answered_in(it, period) and is_counted(case, it)))
}

// The replies whose time ran out while this team held the ticket, whoever sent them.
spec fn count_missed(cases: [Case], period: Span, team: Team) -> Int {
  count_replies(cases, period, (case, it) => case.runs_out_with(team, it.span))
}

// The replies that this team sent in time.
spec fn count_kept(cases: [Case], period: Span, team: Team) -> Int {
  count_replies(cases, period, (case, it) => it.last_team == team and not case.overruns(it.span))
}

// The promises that ended with a reply during the period, whenever they were made.
pub fn replies_in(cases: [Case], period: Span) -> List<Promise> {
  claim result == answered_in(cases, period)

  // The figures that come from these replies are those that the histories and the clocks give.
  claim score(result).replies == count_replies(cases, period, (_, _) => true)
  claim score(result).late == count_replies(cases, period, (case, it) => case.overruns(it.span))
  claim every team: Team {
    own = team_score(result, team)
    own.late == count_missed(cases, period, team)
      and own.replies == own.late + count_kept(cases, period, team)
  }

  proof totals_follow_the_clocks(cases, period)
  prove every team: Team { is_scored_by_the_clocks(cases, period, team) } by {
    team_follows_the_clocks(cases, period, team)
  }

  cases.flat_map(
    case => case.promises.filter(it => it.ending == :replied and period.has(it.span.to))
  )
}

pub fn score(replies: [Promise]) -> Score {
  Score { replies: replies.size, late: replies.count(reply => reply.miss is not none) }
}

// A reply that's on time counts for the team that sent it, and a late one for the team that missed.
pub fn team_score(replies: [Promise], team: Team) -> Score {
  late = replies.count(reply => reply.miss?.team == team)
  on_time = replies.count(reply => reply.miss is none and reply.last_team == team)
  Score { replies: on_time + late, late }
}

// No reply is left out of the teams' scores, or counted in two of them.
pub proof fn teams_add_up(replies: [Promise]) {
  claim Team.all.sum(team => team_score(replies, team).late) == score(replies).late
  claim Team.all.sum(team => team_score(replies, team).replies) == replies.size
}

// How many late replies were sent by a team other than the one that missed.
pub fn count_passed_on(replies: [Promise]) -> Int {
  claim result == score(replies).late - replies.count(reply => reply.miss?.team == reply.last_team)

  replies.count(reply => reply.miss is some(miss) and miss.team != reply.last_team)
}

// A missed promise, as it stood at the end of a period. `late_by` is in working minutes, and only a
// promise that's still waiting can be paused.
pub data LateTicket {
  id: Int,
  request: Request,
  miss: Miss,
  ending: Ending,
  is_paused: Bool,
  replier: Team?,
  late_by: Int,
}

// The working minutes by which a promise was over its time, as of the period's last minute.
spec fn minutes_over(case: Case, promise: Promise, period: Span) -> Int {
  until = max(promise.span.from, min(promise.span.to, period.to - 1))
  clock.minutes_run(case.ticket, promise.span.from, until) - case.allowed
}

pub spec fn is_late_in(case: Case, promise: Promise, period: Span) -> Bool {
  promise.span.to >= period.from and minutes_over(case, promise, period) > 0
}

spec fn late_in(cases: [Case], period: Span) -> [(Case, Promise)] {
  cases.flat_map(case => late_among(case, case.promises, period))
}

spec fn late_among(case: Case, made: [Promise], period: Span) -> [(Case, Promise)] {
  made.filter(it => is_late_in(case, it, period)).map(it => (case, it))
}

spec fn reports(late: LateTicket, case: Case, promise: Promise, period: Span) -> Bool {
  ending = if promise.span.to < period.to { promise.ending } else { :still_waiting }
  last_status = case.ticket.step_at(period.to - 1)?.status
  late.id == case.ticket.id
    and late.request == case.ticket.request
    and late.miss == promise.miss
    and case.runs_out_with(late.miss.team, promise.span)
    and late.ending == ending
    and late.is_paused == (ending == :still_waiting and last_status is some(:paused(_)))
    and (if ending == :replied { late.replier == promise.last_team } else { late.replier is none })
    and late.late_by == minutes_over(case, promise, period)
}

spec fn reports_all(rows: [LateTicket], missed: [(Case, Promise)], period: Span) -> Bool {
  rows.size == missed.size
    and every i, late in rows { reports(late, missed[i].0, missed[i].1, period) }
}

// Nobody is listed for a reply that was in time, or for a deadline that passed while they were
// away.
spec fn is_deserved(late: LateTicket) -> Bool {
  last_minute = late.miss.ran_out_at.checked_sub(1) else return false
  late.late_by > 0 and late.miss.team.calendar.duty_at(last_minute) == :working
}

// The late tickets are the missed promises that ended during the period, and those still overdue in
// its last minute.
pub fn is_listed(promise: Promise, period: Span) -> Bool {
  promise.miss is not none and (period.has(promise.span.to) or promise.is_overdue_at(period.to - 1))
}

pub proof fn listed_when_late(case: Case, promise: Promise, period: Span) {
  require case.promises.has(promise)
  claim if is_listed(promise, period) returns answer { answer == is_late_in(case, promise, period) }

  overtime_follows_the_miss(case, promise, period)
}

pub fn late_tickets(cases: [Case], period: Span) -> List<LateTicket> {
  claim reports_all(result, late_in(cases, period), period)
  claim every late in result { is_deserved(late) }

  last_minute = period.to - 1
  var found = List<LateTicket>()
  for done, case in cases {
    for i, promise in case.promises {
      invariant reports_all(
        found,
        late_in(cases[..done], period) + late_among(case, case.promises[..i], period),
        period,
      )
      invariant every late in found { is_deserved(late) }

      proof overtime_follows_the_miss(case, promise, period)
      miss = promise.miss else continue
      if not is_listed(promise, period) { continue }
      ending = if period.has(promise.span.to) { promise.ending } else { :still_waiting }
      overtime = Span { from: miss.ran_out_at, to: min(promise.span.to, last_minute) }
      found.push(LateTicket {
        id: case.ticket.id,
        request: case.ticket.request,
        miss,
        ending,
        is_paused: ending == :still_waiting and case.ticket.is_paused_at(last_minute),
        replier: if ending == :replied { promise.last_team } else { none },
        late_by: clock.time_used(case.ticket, overtime),
      })
    }
  }

  found
}

// The late tickets that were closed unanswered, or were still waiting at the period's end.
pub fn unanswered(late: [LateTicket]) -> Int {
  claim result == late.count(it => it.ending is :closed_unanswered | :still_waiting)

  late.count(it => it.ending != :replied)
}

// Each counts against the team that missed it, whoever has held the ticket since.
pub fn team_unanswered(late: [LateTicket], team: Team) -> Int {
  late.count(it => it.ending != :replied and it.miss.team == team)
}

// The listed promises whose time ran out with this team, and that were answered or weren't.
spec fn count_listed(
  missed: [(Case, Promise)],
  period: Span,
  team: Team,
  is_answered: Bool,
) -> Int {
  missed.count(
    ((case, it)) => is_answered_in(it, period) == is_answered and case.runs_out_with(team, it.span)
  )
}

// Each row of the late tickets is a late reply or an unanswered miss, overall and for each team.
pub proof fn misses_add_up(cases: [Case], period: Span, team: Team) {
  require replies_in(cases, period) returns _ and late_tickets(cases, period) returns _

  spec replies = replies_in(cases, period)
  spec late = late_tickets(cases, period)
  claim score(replies).late + unanswered(late) == late.size
  claim team_score(replies, team).late + team_unanswered(late, team)
    == late.count(it => it.miss.team == team)
  claim Team.all.sum(it => team_unanswered(late, it)) == unanswered(late)

  // No team sheds an unanswered miss by passing the ticket on, or gains one by taking it.
  spec missed = late_in(cases, period)
  claim team_unanswered(late, team) == count_listed(missed, period, team, is_answered: false)

  listed_promises_were_made(cases, period)
  prove every pair in missed {
    (pair.1.miss?.team == team) == pair.0.runs_out_with(team, pair.1.span)
  } by {
    promises.misses_follow_the_clock(pair.0, team)
  }

  rows_agree(late, missed, period, team)
  late_replies_are_listed(cases, period, team)
}

// The score as it would be if each unanswered miss were a late reply.
pub fn Score.with_unanswered(self, misses: Int) -> Score {
  claim result.late == @late + misses and result.replies == @replies + misses

  Score { replies: @replies + misses, late: @late + misses }
}

spec fn ran_out_in(miss: Miss, weekday: Int, start_hour: Int) -> Bool {
  last_minute = miss.ran_out_at.checked_sub(1) else return false
  wall = miss.team.calendar.local_time(last_minute)
  weekday_of(wall.day) == weekday and 60 * start_hour <= wall.time < 60 * (start_hour + 1)
}

// A team's misses, counted by the local weekday and hour of the last minute that was allowed.
pub fn misses_by_hour(late: [LateTicket], team: Team) -> Map<(Int, Int), Int> {
  claim every weekday: Int {
    every start: Int {
      (result.get((weekday, start)) else 0)
        == late.count(it => it.miss.team == team and ran_out_in(it.miss, weekday, start))
    }
  }

  var counts = Map<(Int, Int), Int>()
  for ticket in late {
    if ticket.miss.team != team { continue }
    local = team.calendar.local_time(ticket.miss.ran_out_at - 1)
    counts.get_or_insert((weekday_of(local.day), local.time / hour), 0) += 1
  }

  counts
}
