# Reviews

## 8 January 2027, at 83e10c8

I found three small bugs, all in the controls or the drawing, and no wrong figure.

### What I tried

- **The figures.** I compared the built page, in Chromium set to Auckland's time, with a separate model that counts minute by minute from the IANA time zones. There were 200 mixes of period, topic, team, hours allowed and moment, including the quarter's first and last days, two clock changes and the holidays. The backlog's sum, the curve's open and overdue totals, the peaks, every dot, each team's replies and misses, the kinds and parts, the routes, the first 100 late tickets and the grids of hours all agreed.
- **The tickets.** I opened all 766 that are late in the quarter. Their verdicts and each team's running time agreed with the model.
- **The controls.** I tried odd typed times, drags interrupted by Escape, the wheel or a scroll, and changes during a replay. I changed the topic and the hours under a filter or a late page, searched the late tickets, and tried widths from 320 to 1400 px.

### Bugs, worst first

1. **On a phone, a scroll that starts on the period's slider changes the period.**
   - *Input:* On a touch screen 390 px wide, open the page. Put a finger on the slider's line under the arrivals, a tenth of the way along and well clear of both thumbs, and swipe straight up. In a page test, that's `finger_down(css(".days-slider"), 34.0, 12.0)`, `finger_move` to `34.0, -100.0`, and `finger_up()`.
   - *Right answer:* The page scrolls, and the period is still 25 Nov to 2 Dec. README.md says that a touch on a chart that turns into a scroll leaves the page as it was. That holds on the bars, just above the slider.
   - *What it did:* The page scrolled, and the period became 13 Oct to 2 Dec. Answered late went from 28.5% to 17.5%. The slider spans the screen, and three other places along it changed the period too.
2. **On a phone, the dates under a ticket's strip are printed over each other.**
   - *Input:* At 390 px wide, open the first late ticket on the opening screen, #2770.
   - *Right answer:* Each date can be read, since the axis is what says when each clock ran.
   - *What it did:* "Tue 10 Nov", "Sat 14 Nov" and "Wed 18 Nov" overlap by 11 and 9 px, and run together. On #3578, "Sun 29 Nov" covers the first digit of "12:00", which then looks like "2:00". Of the quarter's 766 late tickets, 236 have overlapping labels at 390 px, 360 do at 360 px, and none does at 1280 px.
3. **An arrow key throws away a time that has just been typed.**
   - *Input:* On the opening screen, replace the time with 21:30, and press the down arrow without pressing Enter first.
   - *Right answer:* 21:29. README.md says that the arrows step the time by a minute, and the field shows 21:30. "An hour earlier" does start from the typed time.
   - *What it did:* The field and the queue went to 23:58. After choosing the peak at 14:37, typing 21:30 and pressing the up arrow gave 14:38.

### For the owner to decide

- **Should the backlog's curve reach its peaks?** README.md says that it's sampled, and can miss a brief peak. Over the whole quarter, its overdue layer tops out at 64 where the peak is 79, and at 59 for Billing where the peak is 74. The peaks under the chart are right, but someone who reads only the chart sees a fifth too few. The ticket for one team's backlog says that the chart counts the tickets held "in each minute".
- **Should a team's sum show its transfers?** That's README.md's open question. On the opening screen, Billing's five figures alone would read 18 + 93 + 8 − 132 = 92. The sum balanced in every mix that I tried, with the transfers where there were any.

README.md's other gaps can't hurt anyone while the tickets are invented. An impossible history does panic as the page loads, but no control can supply one, or reach a minute outside the calendars or the records.
