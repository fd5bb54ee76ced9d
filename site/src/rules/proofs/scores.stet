// Counting the stored misses gives the same figures as asking the clocks.
part of scores

proof fn totals_follow_the_clocks(cases: [Case], period: Span) {
  spec replies = answered_in(cases, period)
  claim replies.size == count_replies(cases, period, (_, _) => true)
  claim replies.count(reply => reply.miss is not none)
    == count_replies(cases, period, (case, it) => case.overruns(it.span))

  counts_agree(cases, period, _ => true, (_, _) => true)
  counts_agree(cases, period, reply => reply.miss is not none, (case, it) => case.overruns(it.span))
}

spec fn is_scored_by_the_clocks(cases: [Case], period: Span, team: Team) -> Bool {
  replies = answered_in(cases, period)
  replies.count(reply => reply.miss?.team == team) == count_missed(cases, period, team)
    and replies.count(reply => reply.miss is none and reply.last_team == team)
      == count_kept(cases, period, team)
}

proof fn team_follows_the_clocks(cases: [Case], period: Span, team: Team) {
  claim is_scored_by_the_clocks(cases, period, team)

  prove every case in cases {
    every it in case.promises { (it.miss?.team == team) == case.runs_out_with(team, it.span) }
  } by {
    promises.misses_follow_the_clock(case, team)
  }

  counts_agree(
    cases,
    period,
    reply => reply.miss?.team == team,
    (case, it) => case.runs_out_with(team, it.span),
  )
  counts_agree(
    cases,
    period,
    reply => reply.miss is none and reply.last_team == team,
    (case, it) => it.last_team == team and not case.overruns(it.span),
  )
}

proof fn counts_agree(
  cases: [Case],
  period: Span,
  as_stored: fn(Promise) -> Bool,
  by_the_clock: fn(Case, Promise) -> Bool,
) {
  require every case in cases {
    every it in case.promises { as_stored(it) == by_the_clock(case, it) }
  }

  claim answered_in(cases, period).count(as_stored) == count_replies(cases, period, by_the_clock)

  if cases.last() is some(case) {
    counts_agree(cases[..cases.size - 1], period, as_stored, by_the_clock)
  }
}

// Counting the rows is the same as counting the promises that they report.
proof fn rows_agree(rows: [LateTicket], missed: [(Case, Promise)], period: Span, team: Team) {
  require rows.size == missed.size
  require every i, row in rows {
    (case, promise) = missed[i]
    (row.ending == :replied) == is_answered_in(promise, period)
      and (row.miss.team == team) == case.runs_out_with(team, promise.span)
  }

  claim rows.count(it => it.ending == :replied)
    == missed.count(((_, it)) => is_answered_in(it, period))
  claim rows.count(it => it.ending == :replied and it.miss.team == team)
    == count_listed(missed, period, team, is_answered: true)
  claim rows.count(it => it.ending != :replied and it.miss.team == team)
    == count_listed(missed, period, team, is_answered: false)

  if rows.size > 0 {
    rows_agree(rows[..rows.size - 1], missed[..rows.size - 1], period, team)
  }
}

// Each late reply is listed, under the team that its time ran out with.
proof fn late_replies_are_listed(cases: [Case], period: Span, team: Team) {
  spec missed = late_in(cases, period)
  claim missed.count(((_, it)) => is_answered_in(it, period))
    == count_replies(cases, period, (case, it) => case.overruns(it.span))
  claim count_listed(missed, period, team, is_answered: true) == count_missed(cases, period, team)

  if cases.last() is some(case) {
    late_replies_are_listed(cases[..cases.size - 1], period, team)
    case_lists_late_replies(case, case.promises, period, team)
  }
}

proof fn case_lists_late_replies(case: Case, made: [Promise], period: Span, team: Team) {
  spec missed = late_among(case, made, period)
  claim missed.count(((_, it)) => is_answered_in(it, period))
    == made.count(it => is_answered_in(it, period) and case.overruns(it.span))
  claim count_listed(missed, period, team, is_answered: true)
    == made.count(it => is_answered_in(it, period) and case.runs_out_with(team, it.span))

  if made.size > 0 {
    case_lists_late_replies(case, made[..made.size - 1], period, team)
  }
}

proof fn listed_promises_were_made(cases: [Case], period: Span) {
  claim every pair in late_in(cases, period) { pair.0.promises.has(pair.1) }
}
