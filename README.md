# Support Backlog and Clocks

A support dashboard that rebuilds the queue at any past minute, and measures promised replies in each team's own working hours. It shows an invented quarter at a maker of electric bikes, whose teams are in Dublin, Chicago, Bengaluru and Melbourne.

It runs in the browser, with no server, and saves nothing. It's written in Stet, whose pages are experimental, and it has only been tried in Chromium.

    stet run --watch                  # serves the page, and needs Node 22.15 or later
    stet prove --thorough             # proves the claims
    stet test --thorough --scripts    # runs the tests, some of them in Chromium

## Using it

- **Choose a period.** Drag across the arrivals, drag inside the period to slide it, or use the slider or an incident's name. Escape abandons a drag.
- **Click a topic** to narrow the rest of the page to it.
- **Go back in time.** Drag the line on the backlog, enter a day and a time, or press Replay. The queue is rebuilt for that minute.
- **Open a ticket** from its dot or from the late tickets. Each of its promises has a strip that shows whose clock was running.
- **Change the hours allowed,** at the top, to measure the same histories against another promise.

## The rules

1. The opening backlog plus arrivals and reopenings, minus closures, is exactly the closing backlog.
2. The clock never runs outside the working hours of the team that holds the ticket, or while it's waiting on the customer.
3. A miss belongs to the team that held the ticket when time ran out.

The brief left these open, so they were decided here.

- An arrival, a follow-up and a reopening each start a new promise. A pause or a transfer keeps the time that's been used. Asking the customer for details is a pause, and not a reply.
- A reply that uses exactly the time allowed is on time. If it uses more, the miss goes to the team that used the last allowed minute, even if the ticket was handed over just then, or had only a minute left when it came.
- A period is made of whole days in UTC. Hours and holidays are in each team's own time, and follow summer time.
- The share answered late is out of the replies sent in the period, whenever their tickets arrived. A reply that's on time counts for the team that sent it. Misses that are still waiting, or were closed unanswered, are listed with the late tickets but aren't in the share. A ticket that was missed twice is listed twice.
- The backlog includes tickets that are waiting on the customer. An overdue ticket stays overdue while it's paused.
- A ticket's age is all the time since it first arrived. An opened ticket shows its whole history, including what came after the chosen moment.

## What's proved

These hold for any ticket history, in every call that returns. That the code never panics isn't proved.

- The five figures of the ledger balance for every period. Each is counted separately, and none is worked out from the others.
- The rebuilt queue has exactly the tickets that were open in that minute.
- The clock runs in a minute just when a reply is owed and the holder is within its local hours, on one of its weekdays and not on a holiday. After a reply or a pause, only the customer can make a reply owed again.
- The time that a promise used equals a count of those minutes, one by one. It's missed just when that's more than its priority allows, and the miss names the team whose clock ran in the last allowed minute. Finding where each promise starts and ends is only tested.
- The teams' replies and late replies add up to the overall figures.

## What's only tested

- Promises are compared with a slow stopwatch that replays generated histories minute by minute.
- The four teams' calendars are tried on a few edges of shifts, holidays and summer time.
- The backlog's curve is compared with a full count, and every invented promise's strip with its measured time. The curve is sampled, from every five minutes for one day to every six hours for the quarter, so it can miss a brief peak.
- Page tests read back the figures, ages, table, charts and strips for seven tickets that were worked out by hand, in `site/src/sample.tests`. That covers which tickets and replies belong to a topic or a period. Others try interrupted drags, the replay, a phone's width and random use.

## The code

| In `site/src` | |
|-|-|
| `rules/` | Calendars, histories, clocks, promises and the ledger, with their claims. It has no vars or views. |
| `invented/` | The tickets, made from a fixed seed. `records.stet` hands them to the page. |
| `dashboard.stet`, `playhead.stet` | What the person has chosen. |
| `views/` | The panels, each with its styles and page tests. |

The page uses Stet's look, data table, dialog, tooltips, range slider and icons. Stet has no part for charts, so those are drawn here. That includes the grids of ages and of working hours, which aren't data tables because they have no rows to sort, search or page. The day and the hours allowed are plain selects rather than comboboxes, since their choices are in order and need no search. Everything is on one screen and nothing is saved, so there are no tabs, toasts or shortcuts.
