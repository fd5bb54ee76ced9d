# Support Backlog and Clocks

A support dashboard that rebuilds the queue at any past minute, and measures promised replies in each team's own working hours. It shows an invented quarter at a maker of electric bikes, whose teams are in Dublin, Chicago, Bengaluru and Melbourne.

It runs in the browser, with no server, and saves nothing. It's written in Stet, whose pages are experimental, and it has only been tried in Chromium.

    stet run --watch                  # serves the page, and needs Node 22.15 or later
    stet prove --thorough             # proves the claims
    stet test --thorough --scripts    # runs the tests, some of them in Chromium

## Using it

- **Choose a period.** Drag across the arrivals, drag inside the period to slide it, or use the slider or an incident's name.
- **Click a topic** to narrow the rest of the page to it.
- **Choose a team,** in the Backlog panel, to narrow the backlog and the queue to the tickets that it held. The page opens on All teams. The choice stays as the period, the topic and the hours allowed change, and making it doesn't move the moment or stop a replay.
- **Go back in time.** Drag the line on the backlog, enter a day and a time, or press Replay. The queue is rebuilt for that minute. A time is on the 24-hour clock, as 21:30 or 2130, and the up and down arrows step it by a minute, within the period. They start from the time that the field shows, or from the queue's moment if what's typed isn't a time.
- **Choose a peak,** under the backlog, to see the queue when the most tickets were open or overdue. That stops a replay.
- **Abandon a drag** on either chart with Escape. That leaves the page as it was, and so does a touch that turns into a scroll, on a chart or on the slider. A replay waits while a finger is on the slider.
- **See who used the time,** in Handoffs. Each team's late tickets are counted by kind, and a bar splits their allowed time among the teams. The late tickets can be filtered by kind, and sorted by the time that others used. Their search doesn't read those two columns.
- **Choose a route** to list its handoffs, ten to a page. The list stays open, even if it's emptied, until you close it or choose its route again. It turns back to its first page when the route, the period or the topic changes, and narrows no other panel.
- **Open a ticket** from its dot, a route's list or the late tickets. Each of its promises has a strip that shows whose clock was running. Point at a piece, or Tab to it, for its times. A missed promise gives its kind and each team's part, and the history gives the time left at each handoff.
- **Change the hours allowed,** at the top, to measure the same histories against another promise.

## Limits

- Printing needs background graphics turned on.
- A piece's times need a mouse or a keyboard.
- A pinch on the arrivals drags a period, and doesn't zoom.
- Escape doesn't abandon a drag of the slider.
- At a few widths, the time controls can move as the day changes.

## The rules

1. The opening backlog plus arrivals and reopenings, minus closures, is exactly the closing backlog. One team's backlog also gains the tickets transferred in, and loses those transferred out.
2. The clock never runs outside the working hours of the team that holds the ticket, or while it's waiting on the customer.
3. A miss belongs to the team that held the ticket when time ran out.
4. For each team and overall, late replies plus unanswered misses equal the rows listed as late tickets.
5. No minute of the period has more open or overdue tickets than its peak says, and the queue at the peak's minute has exactly that many.
6. Each miss's parts add up to exactly its allowed time, and the team that missed it has at least a minute of them.
7. At most one handoff led to any miss, and its receiver is the team that missed it.
8. In any minute, the four teams' open tickets add up to those of All teams, and so do their overdue ones.
9. Choosing a team changes nothing outside the backlog and the queue.
10. A touch that turns into a scroll changes nothing that's been chosen.
11. The backlog's chart reaches each peak at its own minute and never passes it, and each of its points has the queue's counts for that minute.

The brief left these open, and the owner has settled them.

- An arrival, a follow-up and a reopening each start a new promise. A pause or a transfer keeps the time that's been used. Asking the customer for details is a pause, and not a reply.
- Closing a ticket ends its promise, with no miss if there was time left, and a reopening gets the whole time again.
- A transfer to a team that's away stops the clock until that team is back.
- A team can only reply to a ticket or pause it while a reply is owed, so a paused ticket has to be resumed before it's answered. A closed ticket can only be reopened. The page won't load real exports, so an impossible history may stop it from loading.
- A reply that uses exactly the time allowed is on time. If it uses more, the miss goes to the team that used the last allowed minute, even if the ticket had only a minute left when it came. So a handover just as time runs out is the sender's miss.
- A period is made of whole days in UTC. Hours and holidays are in each team's own time, and follow summer time.
- The share answered late is out of the replies sent in the period, whenever their tickets arrived. A reply that's on time counts for the team that sent it. A ticket that was missed twice is listed twice.
- The unanswered misses are the period's late tickets that were closed unanswered or are still waiting at its end, whether or not they're paused. Each counts against the team that missed it, whoever holds it now. They aren't in the share answered late. Where there are any, a second share counts them: late replies plus unanswered misses, out of replies plus unanswered misses.
- The backlog includes tickets that are waiting on the customer. An overdue ticket stays overdue in every count while it's paused, but the queue marks it as waiting on the customer. So do the late tickets, if it's paused in the period's last minute.
- The peaks are the most tickets open, and the most overdue, in any minute of the period, each with the earliest such minute. A peak of zero has no minute.
- A team's Opening and Closing are the open tickets that it held at the period's start and end. An arrival, a reopening or a closure counts for the team that held the ticket when it happened. The team's chart, peaks and queue have the tickets that it held in each minute, so an overdue ticket counts for its holder, whoever missed it.
- When a team had any transfers in the period, its sum has two more terms, Transferred in and Transferred out. They count every move between teams, even with no reply outstanding, so there can be more transfers than handoffs.
- The backlog's chart runs from the period's first minute to its last, and its scale fits the peak. So it can start above or below Opening, which is from just before the period.
- From 320 px up, no label on an axis of time touches another or is cut off. A narrow axis has fewer labels, and keeps a date where one fits near its start.
- In a light or a dark contrast theme, every mark shows, matches its key and differs from the other kinds. The marks then have stronger colors of the page's own, working hours are outlined, and a strip's holidays are hatched.
- A ticket's age is all the time since it first arrived, and a reopening doesn't restart it. An opened ticket shows its whole history, including what came after the chosen moment.
- A miss's allowed time is split among the teams whose clocks ran before it ran out. A team's part has all its spells, and nothing that ran afterward or on another promise. The miss is *Own* if no other team used any, *Inherited* if the others together used more than half, and otherwise *Shared*. Its kind never changes whose miss it is.
- A handoff is a transfer to another team while a reply is outstanding, even if it's paused. Its time left is the time allowed less what the clock had used by then, and never below zero. Its receiver was away if that minute was outside its hours or on one of its holidays.
- A handoff led to a miss if it's its promise's last before time ran out, and that promise is among the period's late tickets. Of several handoffs in one minute, the last is the last in the history.
- A route is a sender and a receiver, and its figures are for the handoffs made in the period. Its median time left counts those with none, and is the lower of two middle values. Routes go by most misses, then most handoffs, then the teams' usual order, sender first. A route's handoffs go by least time left, then the earliest, then the lowest ticket number.

## What's proved

These hold for any ticket history, unless the code panics or never finishes. They cover the calculations. What the page feeds into those, and how it shows their answers, is only tested.

- **Histories.** An event is accepted if it's in order and possible, and refused otherwise. Loading a ticket keeps all its events as they were given. After a reply or a pause, only the customer can make a reply owed again.
- **The backlog's sum.** For all teams, its five figures balance in every period. One team's figures balance once its transfers in and out are counted. Each figure is its own count of tickets or events, and an event counts for the team that held the ticket then. A ticket's arrival counts once, and each day's bar has the tickets that arrived on that day.
- **The clock.** It runs while a reply is owed and the team that holds the ticket is at work, and at no other time. At work means within the team's local hours, on one of its working days, and not on a holiday.
- **Promises.** There's exactly one for each arrival, follow-up and reopening. It lasts until the next reply or closure, or else until the records end, whatever pauses and transfers come between. It records how it ended, and who held the ticket then.
- **Misses.** The time that a promise used is the number of minutes in which its clock ran. It's missed if that's more than its priority allows, and not otherwise. The miss belongs to the team whose clock ran in the last allowed minute.
- **The share answered late.** It counts exactly the replies sent in the period. A late one counts against the team that held the ticket when time ran out, and any other for the team that sent it. The teams' figures add up to the overall ones.
- **Late tickets.** The list has exactly the promises that were over their time by the period's last minute, apart from those that ended before the period began. Each has the right team, outcome and time late. One that's still waiting is marked as paused if, and only if, its ticket is paused in that last minute. No team is listed for a deadline that passed while it was away. Hours and holidays counts each miss under its last allowed minute, in its team's own time.
- **Unanswered misses.** They're the late tickets that had no reply in the period, and each counts against the team that held the ticket when time ran out. Late replies plus unanswered misses equal the late tickets, overall and for each team. The second share counts each unanswered miss as one more late reply.
- **Who used the time.** A team's part of a miss is the number of minutes in which its clock ran, from the promise until time ran out. The parts add up to exactly the time allowed, and the team that missed has at least a minute. The time used by others is the rest. A miss is Own if the others used none, Inherited if they used more than half, and otherwise Shared. A team's Own, Shared and Inherited counts add up to its late tickets, and its bar's figures are the sums of those tickets' parts.
- **Handoffs.** Every transfer to another team while a promise is outstanding is one of its handoffs, and nothing else is. Each counts once, even if several share a minute. Each has the right minute, sender, receiver and time left, and says whether its receiver was away. A miss has at most one last handoff before time ran out. That one had time left, and its receiver is the team that missed.
- **Routes.** They count exactly the handoffs made in the period. Each of the period's late tickets is put down to its last handoff before time ran out, if it had one, and to no other. Where that handoff came before the period, the miss is counted separately. Each route that has a handoff has one row, with the right five figures, and its list has just its own handoffs. The rows and the lists are in the order given above.
- **The queue.** It has exactly the tickets that were open in that minute, each with the right team and age. One team's queue has exactly those that it held. A ticket is overdue if its outstanding reply has used more than the time allowed, and is then also marked if it's paused. Any other ticket is waiting on the customer if no reply is owed. If one is, it shows "Clock running" while its team is at work, and "Team away" otherwise. In any minute, the four teams' open tickets add up to those of all teams, and so do their overdue ones.
- **The backlog's curve.** Its points are in order and within the period, and each has the queue's counts for its minute, for all teams or for one. There's a point at each peak's minute, with exactly the peak's count, and no point has more. Where there's no peak, every point has none. The curve skips the minutes between its points.
- **The peaks.** For all teams or for one, no minute of the period has more open or overdue tickets than its peak says. The queue has exactly that many in the peak's minute, and fewer in each earlier one. A peak is left out only if every minute has none.
- **Strips.** A strip's pieces cover its promise with no gap or overlap. In every minute, the piece says who held the ticket and what its clock was doing. The pieces marked late are exactly those in which the clock ran after time had run out. The shifts and holidays behind a lane are exactly those in its team's calendar.
- **Dragging a period.** A drag across the arrivals chooses exactly the days that it spans. One that starts inside the period slides it instead and keeps its length, unless the period is the whole quarter.

## What's only tested

- **The four teams' hours, holidays and time zones, and which date and weekday a day is.** The proofs take those as given. Every minute from 21 September to 3 January is compared with a roster that was worked out separately, from the IANA time zones. The calendars only know that stretch's holidays and clock changes.
- **What the page feeds into the calculations.** That's the invented tickets, the chosen topic, team, period, moment and hours allowed, and when the records end. It includes finding the day under the pointer, reading a typed time, moving the queue to a peak, and picking out the tickets with handoffs for the routes.
- **The counting that the panels do themselves.** That's the totals in the queue's heading, lanes and age bands, the summary above the late tickets, each topic's arrivals, the time beside each lane of a strip, and turning counts into percentages. Whether a miss goes in its team's Own, Shared or Inherited count is only tested too.
- **How far apart the curve's points are,** which is at most five minutes for one day and six hours for the quarter, that they reach both ends of the period, and that the scale fits them.
- **That choosing a team changes no other panel,** and leaves the moment and a replay alone.
- **All drawing and wording,** including which lane a piece or a dot is put in, and the age bands' limits. Page tests read back the figures, ages, table, charts and strips for seven tickets that were worked out by hand, in `site/src/testing/sample.tests`, and three more in `site/src/testing/awkward.tests`. Each panel's tests also have the owner's figures for the invented quarter. Others try interrupted drags, scrolls that start on a chart or a control, each column's order, the keyboard, the replay, a phone's width, the axes' labels at many widths, and random use.
- **High contrast.** The scripts in `test/` force colors in Chromium, light and dark, and read the marks' pixels. Each needs a contrast of 3 to 1 with the page. The slider, the shading of missed hours, the outline of a team at work, and how marks look over each other were only checked by eye. Windows' own themes haven't been tried.

As a check on the claims themselves, generated histories are compared with a slow stopwatch, which also notes the parts and the handoffs, and every invented strip with a replay of its events against the rosters.

## What's checked as it runs

That the code never panics isn't proved. A ticket with an impossible history panics as it's loaded, and so does measuring an unanswered promise that starts after the records end. The invented tickets are tested to have neither. Asking for the most overdue in a period that outlasts the records panics too, as does asking for an empty period's curve, but no control can choose such a period.

## The code

| In `site/src` | |
|-|-|
| `rules/` | Calendars, histories, clocks, promises, kinds of miss, handoffs, routes, the ledger, the peaks and the curve, with their claims. It has no vars or views. The longer proofs are in `rules/proofs/`. |
| `invented/` | The tickets, made from a fixed seed. `records.stet` hands them to the page. |
| `dashboard.stet`, `playhead.stet` | What the person has chosen. |
| `drags.stet` | How a choice is put back when a drag is abandoned. |
| `views/` | The panels, each with its styles and page tests. |

The page uses Stet's look, data table, dialog, tooltips, range slider and icons. Stet has no part for charts, so those are drawn here. That includes the grids of ages and of working hours, and the teams' splits, which aren't data tables because they have no rows to sort, search or page. The routes and their lists are data tables with no toolbar, since their order is fixed. The day, the team and the hours allowed are plain selects rather than comboboxes or menus, since their choices are in order and need no search. The time is a text field, since the browser's own time field may have a 12-hour clock. The range slider can't be told how to speak its values, so the page sets dates on its thumbs. Everything is on one screen and nothing is saved, so there are no tabs, toasts or shortcuts.
