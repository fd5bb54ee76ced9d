// The share of replies that were late, and the misses that had no reply, overall and for each team.
import ./late_list { LateTicket, late_among, late_in, late_tickets }
import ./promises { Case, Promise }
import ./teams { Team }
import ./timeline { Span }

part proofs/scores

pub data Score { replies: Int, late: Int } where 0 <= late <= replies

// The score as it would be if each unanswered miss were a late reply.
pub fn Score.with_unanswered(self, misses: Int) -> Score {
  claim result.late == @late + misses and result.replies == @replies + misses

  Score { replies: @replies + misses, late: @late + misses }
}

spec fn is_answered_in(promise: Promise, period: Span) -> Bool {
  promise.ending == :replied and period.from <= promise.span.to < period.to
}

spec fn answered_in(cases: [Case], period: Span) -> [Promise] {
  cases.flat_map(case => case.promises.filter(it => is_answered_in(it, period)))
}

spec fn count_replies(cases: [Case], period: Span, is_counted: fn(Case, Promise) -> Bool) -> Int {
  cases.sum(case => case.promises.count(it => is_answered_in(it, period) and is_counted(case, it)))
}

// The replies whose time ran out while this team held the ticket, whoever sent them.
spec fn count_missed(cases: [Case], period: Span, team: Team) -> Int {
  count_replies(cases, period, (case, it) => case.runs_out_with(team, it.span))
}

// The replies that this team sent in time.
spec fn count_kept(cases: [Case], period: Span, team: Team) -> Int {
  count_replies(cases, period, (case, it) => it.last_team == team and not case.overruns(it.span))
}

// The promises that ended with a reply during the period, whenever they were made.
pub fn replies_in(cases: [Case], period: Span) -> List<Promise> {
  claim result == answered_in(cases, period)

  // The figures that come from these replies are those that the histories and the clocks give.
  claim score(result).replies == count_replies(cases, period, (_, _) => true)
  claim score(result).late == count_replies(cases, period, (case, it) => case.overruns(it.span))
  claim every team: Team {
    own = team_score(result, team)
    own.late == count_missed(cases, period, team)
      and own.replies == own.late + count_kept(cases, period, team)
  }

  proof totals_follow_the_clocks(cases, period)
  prove every team: Team { is_scored_by_the_clocks(cases, period, team) } by {
    team_follows_the_clocks(cases, period, team)
  }

  cases.flat_map(
    case => case.promises.filter(it => it.ending == :replied and period.has(it.span.to))
  )
}

pub fn score(replies: [Promise]) -> Score {
  Score { replies: replies.size, late: replies.count(reply => reply.miss is not none) }
}

// A reply that's on time counts for the team that sent it, and a late one for the team that missed.
pub fn team_score(replies: [Promise], team: Team) -> Score {
  late = replies.count(reply => reply.miss?.team == team)
  on_time = replies.count(reply => reply.miss is none and reply.last_team == team)
  Score { replies: on_time + late, late }
}

// No reply is left out of the teams' scores, or counted in two of them.
pub proof fn teams_add_up(replies: [Promise]) {
  claim Team.all.sum(team => team_score(replies, team).late) == score(replies).late
  claim Team.all.sum(team => team_score(replies, team).replies) == replies.size
}

// How many late replies were sent by a team other than the one that missed.
pub fn count_passed_on(replies: [Promise]) -> Int {
  claim result == score(replies).late - replies.count(reply => reply.miss?.team == reply.last_team)

  replies.count(reply => reply.miss is some(miss) and miss.team != reply.last_team)
}

// The late tickets that were closed unanswered, or were still waiting at the period's end.
pub fn unanswered(late: [LateTicket]) -> Int {
  claim result == late.count(it => it.ending is :closed_unanswered | :still_waiting)

  late.count(it => it.ending != :replied)
}

// Each counts against the team that missed it, whoever has held the ticket since.
pub fn team_unanswered(late: [LateTicket], team: Team) -> Int {
  late.count(it => it.ending != :replied and it.miss.team == team)
}

// The listed promises whose time ran out with this team, and that were answered or weren't.
spec fn count_listed(
  missed: [(Case, Promise)],
  period: Span,
  team: Team,
  is_answered: Bool,
) -> Int {
  missed.count(
    ((case, it)) => is_answered_in(it, period) == is_answered and case.runs_out_with(team, it.span)
  )
}

// Each row of the late tickets is a late reply or an unanswered miss, overall and for each team.
pub proof fn misses_add_up(cases: [Case], period: Span, team: Team) {
  require replies_in(cases, period) returns _ and late_tickets(cases, period) returns _

  spec replies = replies_in(cases, period)
  spec late = late_tickets(cases, period)
  claim score(replies).late + unanswered(late) == late.size
  claim team_score(replies, team).late + team_unanswered(late, team)
    == late.count(it => it.miss.team == team)
  claim Team.all.sum(it => team_unanswered(late, it)) == unanswered(late)

  // No team sheds an unanswered miss by passing the ticket on, or gains one by taking it.
  spec missed = late_in(cases, period)
  claim team_unanswered(late, team) == count_listed(missed, period, team, is_answered: false)

  listed_promises_were_made(cases, period)
  prove every pair in missed {
    (pair.1.miss?.team == team) == pair.0.runs_out_with(team, pair.1.span)
  } by {
    promises.misses_follow_the_clock(pair.0, team)
  }

  rows_agree(late, missed, period, team)
  late_replies_are_listed(cases, period, team)
}
