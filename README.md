# Support Backlog and Clocks

This page shows a support lead where promised replies are being missed. It rebuilds the queue at any past minute, and measures each promise in the working hours of the team that held the ticket. The tickets are an invented quarter at a maker of electric bikes, with teams in Dublin, Chicago, Bengaluru and Melbourne.

## Running it

The page runs in the browser, with no server, and saves nothing. It's written in Stet, whose pages are experimental, and it has only been tried in Chromium.

    stet run --watch                  # serves http://127.0.0.1:8080, and needs Node 22.15 or later
    stet prove --thorough             # proves the claims
    stet test --thorough --scripts    # runs the tests, some of them in Chromium

## Finding out who missed, and why

1. Open the page. It starts on Black Friday, 25 Nov to 2 Dec, and **Answered late** shows that 28.5% of the replies were late.
2. Read down that panel's teams. Billing missed most, with 105 of its 183 replies late and 34 more misses unanswered.
3. In **Late tickets**, press **Missed by**, tick **Billing**, and press Escape. That leaves 139 rows, with the worst first.
4. Click the first, **#3515 Card declined at checkout**. Its first strip shows that Front desk used 4h 21m of the 8h allowed, and then handed it over during Billing's holiday. Time ran out with Billing on Mon 30 Nov at 18:39, so the miss is Billing's, and its kind is Inherited.

From there, you can choose another period on the arrivals, click a topic, or go back in time on the backlog. To measure the same histories against another promise, change the hours allowed, at the top.

## Rules that must always hold

1. The opening backlog plus arrivals and reopenings, minus closures, is exactly the closing backlog. One team's backlog also gains the tickets transferred in, and loses those transferred out.
2. The clock never runs outside the working hours of the team that holds the ticket, or while it's waiting on the customer.
3. A miss belongs to the team that held the ticket when time ran out, which is the one that used the last allowed minute. That's so even if the ticket came with only a minute left, and a handover just as time runs out is the sender's miss.
4. For each team and overall, late replies plus unanswered misses equal the rows listed as late tickets.
5. No minute of the period has more open or overdue tickets than its peak says, and the queue at the peak's minute has exactly that many.
6. Each miss's parts add up to exactly its allowed time, and the team that missed it has at least a minute of them.
7. At most one handoff led to any miss, and its receiver is the team that missed it.
8. In any minute, the four teams' open tickets add up to those of All teams, and so do their overdue ones.
9. Choosing a team changes nothing outside the backlog and the queue.
10. A touch that turns into a scroll changes nothing that's been chosen.
11. The backlog's chart reaches each peak at its own minute and never passes it, and each of its points has the queue's counts for that minute.

## The other rules

### Promises and clocks

- An arrival, a follow-up and a reopening each start a new promise, with the whole time allowed. A reply or a closure ends it, and it's missed if it used more than that time. Using exactly the time allowed is on time.
- A pause or a transfer keeps the time that's been used, and a transfer to a team that's away stops the clock until it's back. Asking the customer for details is a pause, and not a reply.
- Hours and holidays are in each team's own time, and follow summer time.
- A team can only reply to a ticket or pause it while a reply is owed, so a paused ticket has to be resumed before it's answered. A closed ticket can only be reopened.

### The period and the topic

- A period is made of whole days in UTC. You can drag one out on the arrivals, drag inside it to slide it, or use the slider or an incident's name.
- Escape abandons a drag on either chart, and leaves the page as it was.
- A chosen topic narrows the rest of the page.
- The late tickets and a route's list turn back to their first page when the period or the topic changes.

### The backlog and the queue

- The backlog includes tickets that are waiting on the customer. An overdue ticket stays overdue in every count while it's paused, but the queue marks it as waiting on the customer. So do the late tickets, if it's paused in the period's last minute.
- A ticket's age is all the time since it first arrived, and a reopening doesn't restart it.
- The two peaks are the most tickets open and the most overdue. Each is at the earliest such minute, and a peak of zero has no minute.
- The chart runs from the period's first minute to its last, and its scale fits the peak. It can start above or below Opening, which is from just before the period.
- The page opens on All teams. A chosen team stays as the period, the topic and the hours allowed change, and choosing it doesn't move the moment or stop a replay.
- A team's Opening, Closing, chart, peaks and queue have the tickets that it held at the time, so an overdue ticket counts for its holder, whoever missed it. An arrival, a reopening or a closure counts for the team that held the ticket when it happened.
- A team's sum shows Transferred in and Transferred out if it had any transfers in the period. They count every move between teams, even with no reply outstanding, so there can be more transfers than handoffs.

### The moment

- The queue is rebuilt for one minute of the period. You can drag the line on the backlog, enter a day and a time, choose a peak, or press Replay.
- A time is on the 24-hour clock, as 21:30 or 2130. The up and down arrows step it by a minute, within the period. They start from the time that the field shows, or from the queue's moment if what's typed isn't a time.
- Choosing a peak stops a replay, and so does putting the focus on the day or the time. A replay waits while a finger is on the slider.

### Late replies and misses

- The share answered late is out of the replies sent in the period, whenever their tickets arrived. A reply that's on time counts for the team that sent it.
- The late tickets are the promises that were over their time by the period's last minute, apart from those that ended before it began. A ticket that was missed twice is listed twice.
- The unanswered misses are the late tickets that were closed unanswered or are still waiting at the period's end, paused or not. Each counts against the team that missed it, whoever holds it now. They aren't in the share answered late. Where there are any, a second share counts each as one more late reply.
- A miss's allowed time is split into parts, among the teams whose clocks ran before it ran out. A team's part has all its spells, and nothing that ran afterward or on another promise.
- A miss is *Own* if no other team used any of the time, *Inherited* if the others together used more than half, and otherwise *Shared*. Its kind never changes whose miss it is.
- The Handoffs panel counts each team's late tickets by kind, and splits their allowed time in a bar. The late tickets can be filtered by kind and sorted by the time that others used, but their search doesn't read those two columns.

### Handoffs and routes

- A handoff is a transfer to another team while a reply is outstanding, even if it's paused. Its time left is the time allowed less what the clock had used by then, and never below zero. Its receiver was away if that minute was outside its hours or on one of its holidays.
- A handoff led to a miss if it's its promise's last before time ran out, and that promise is among the late tickets. Of several handoffs in one minute, the last is the last in the history.
- A route is a sender and a receiver, and its figures are for the handoffs made in the period. Its median time left counts those with none, and is the lower of two middle values. Routes go by most misses, then most handoffs, then the teams' usual order, sender first.
- Choosing a route lists its handoffs from the first page, ten to a page, by least time left, then the earliest, then the lowest ticket number. The list narrows no other panel. It stays open, even if it's emptied, until you close it or choose its route again.

### An opened ticket

- A ticket opens from its dot, a route's list or the late tickets. It shows its whole history, including what came after the chosen moment, with the time left at each handoff.
- Each promise has a strip that shows whose clock was running, and a missed one gives its kind and each team's part. A piece of a strip shows its times when you point at it or Tab to it.

### Narrow screens and contrast themes

- From 320 px up, no label on an axis of time touches another or is cut off. A narrow axis has fewer labels, and keeps a date where one fits near its start.
- In a light or a dark contrast theme, every mark shows, matches its key and differs from the other kinds. The marks then have stronger colors of the page's own, working hours are outlined, and a strip's holidays are hatched.

## Limits

- The page won't load real exports, and an impossible history may stop it from loading.
- Printing needs background graphics turned on.
- A piece's times need a mouse or a keyboard.
- A pinch on the arrivals drags a period, and doesn't zoom.
- Escape doesn't abandon a drag of the slider.
- At a few widths, the time controls can move as the day changes.
- On a phone, a few strips have no label on their axis.
- The moment's line can cover a brief peak on the backlog's chart.
- At 320 px, the topics' meters are tiny.

## What's proved

The proofs cover the calculations, for any ticket history, unless the code panics or never finishes. They cover rules 1 to 8 and 11, and these as well.

- **Histories.** An event is accepted if it's in order and possible, and refused otherwise. Loading a ticket keeps all its events. After a reply or a pause, only the customer can make a reply owed again.
- **Clocks and promises.** The clock runs in every minute that a reply is owed and its holder is at work. Each promise starts, ends and is missed as the rules say, and the time that it used is the minutes that its clock ran.
- **The backlog.** Each figure in the sum is its own count of tickets or events, and each day's bar has that day's arrivals. Each peak is at its earliest minute, and the chart's points are in order and within the period.
- **The queue.** It has exactly the tickets that were open in that minute, for all teams or for one. Each has the right team and age, and says rightly whether it's overdue, paused, running, with a team that's away, or waiting on the customer.
- **The shares.** They count exactly the period's replies and unanswered misses, each for the right team, and the teams' figures add up to the overall ones.
- **The late tickets.** The list has exactly the promises that the rules give, each with the right team, outcome, time late and mark for a pause. No team is listed for a deadline that passed while it was away. Hours and holidays counts each under its last allowed minute, in its team's own time.
- **Parts and kinds.** Each miss has the parts and the kind that the rules give. A team's three counts add up to its late tickets, and its bar's figures are the sums of their parts.
- **Handoffs and routes.** Every handoff is found once, with the right minute, teams, time left and mark for a receiver that was away. Each route that was taken has one row, with the right figures, and a list of just its own handoffs, and both are in order. Misses that an earlier period's handoffs led to are counted separately.
- **Strips.** The pieces cover their promise with no gap or overlap. In every minute they say who held the ticket, what its clock was doing and whether it was running late. The shifts and holidays behind them are those in the team's calendar.
- **Dragging a period.** A drag chooses exactly the days that it spans. One that starts inside the period slides it and keeps its length, unless the period is the whole quarter.

That the code never panics isn't proved, so a few things are checked as it runs. It panics on an impossible history, or on an unanswered promise that starts after the records end, and the invented tickets are tested to have neither. It also panics if it's asked for an empty period's chart, or for the most overdue past the records' end, but no control can choose such a period.

## What's only tested

- **The controls** are only tested, including rules 9 and 10, abandoned drags, typed times, the replay, the tables' sorting and paging, and the keyboard.
- **The calendars** are taken as given by the proofs, as are each day's date and weekday. They only know the holidays and clock changes from 21 September to 3 January. Every minute of that is compared with a roster worked out separately from the IANA time zones.
- **What the page feeds into the calculations** is tested by reading the page back. That's the tickets, when their records end, everything that's been chosen, and picking out the tickets with handoffs for the routes.
- **The panels do some counting of their own.** That's the queue's totals, the summary above the late tickets, each topic's arrivals, the time beside each lane of a strip, and the percentages. Which of its team's three counts a miss goes in is only tested too.
- **The chart's points** are tested to reach both ends of the period and to fit the scale. They're at most five minutes apart for one day, and six hours for the quarter, and the chart skips the minutes between them.
- **All drawing and wording** is only tested, including the lane that a piece or a dot is in, the age bands' limits, the axes' labels and a phone's width.
- **Contrast themes** are tested in Chromium, where each mark needs a contrast of 3 to 1 with the page. The slider, the shading of missed hours, the outline of a team at work and overlapping marks were only checked by eye. Windows' own themes haven't been tried.

As a check on the claims themselves, generated histories are compared with a slow stopwatch, and every invented strip with a replay of its events against the rosters.

## The code

| In `site/src` | What's there |
|-|-|
| `rules/` | The calculations and their claims, with no vars or views. The longer proofs are in `rules/proofs/`. |
| `invented/`, `records.stet` | The tickets, and the fixed seed that they're made from. |
| `dashboard.stet`, `playhead.stet` | What the person has chosen. |
| `drags.stet` | How a choice is put back after a scroll or an abandoned drag. |
| `views/` | The panels and their parts, each with its own styles. |
| `testing/` | The page tests' helpers, and ten tickets that were worked out by hand. |

A file's tests are beside it, and each page test runs on a few hand-made tickets or on the invented quarter. `layout.tests` and `keyboard.tests` span the panels, `app.tests` follows the example above, and the scripts in the top-level `test/` check the contrast themes.

The page uses Stet's look, data table, dialog, tooltips, range slider and icons. The charts and grids are drawn here, since Stet has no charts and the grids have no rows to sort or page. The selects aren't comboboxes because their choices need no search, and the time is a text field because the browser's own may have a 12-hour clock.
