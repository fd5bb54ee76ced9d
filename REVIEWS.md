# Reviews

## 8 January 2027, at 83e10c8

I found three small bugs, all in the controls or the drawing, and no wrong figure.

### What I tried

- **The figures.** I compared the built page, in Chromium set to Auckland's time, with a separate model that counts minute by minute from the IANA time zones. There were 200 mixes of period, topic, team, hours allowed and moment, including the quarter's first and last days, two clock changes and the holidays. The backlog's sum, the curve's open and overdue totals, the peaks, every dot, each team's replies and misses, the kinds and parts, the routes, the first 100 late tickets and the grids of hours all agreed.
- **The tickets.** I opened all 766 that are late in the quarter. Their verdicts and each team's running time agreed with the model.
- **The controls.** I tried odd typed times, drags interrupted by Escape, the wheel or a scroll, and changes during a replay. I changed the topic and the hours under a filter or a late page, searched the late tickets, and tried widths from 320 to 1400 px.

### Bugs, worst first

1. **On a phone, a scroll that starts on the period's slider changes the period.**
   - *Input:* On a touch screen 390 px wide, open the page. Put a finger on the slider's line under the arrivals, a tenth of the way along and well clear of both thumbs, and swipe straight up. In a page test, that's `finger_down(css(".days-slider"), 34.0, 12.0)`, `finger_move` to `34.0, -100.0`, and `finger_up()`.
   - *Right answer:* The page scrolls, and the period is still 25 Nov to 2 Dec. README.md says that a touch on a chart that turns into a scroll leaves the page as it was. That holds on the bars, just above the slider.
   - *What it did:* The page scrolled, and the period became 13 Oct to 2 Dec. Answered late went from 28.5% to 17.5%. The slider spans the screen, and three other places along it changed the period too.
2. **On a phone, the dates under a ticket's strip are printed over each other.**
   - *Input:* At 390 px wide, open the first late ticket on the opening screen, #2770.
   - *Right answer:* Each date can be read, since the axis is what says when each clock ran.
   - *What it did:* "Tue 10 Nov", "Sat 14 Nov" and "Wed 18 Nov" overlap by 11 and 9 px, and run together. On #3578, "Sun 29 Nov" covers the first digit of "12:00", which then looks like "2:00". Of the quarter's 766 late tickets, 236 have overlapping labels at 390 px, 360 do at 360 px, and none does at 1280 px.
3. **An arrow key throws away a time that has just been typed.**
   - *Input:* On the opening screen, replace the time with 21:30, and press the down arrow without pressing Enter first.
   - *Right answer:* 21:29. README.md says that the arrows step the time by a minute, and the field shows 21:30. "An hour earlier" does start from the typed time.
   - *What it did:* The field and the queue went to 23:58. After choosing the peak at 14:37, typing 21:30 and pressing the up arrow gave 14:38.

### For the owner to decide

- **Should the backlog's curve reach its peaks?** README.md says that it's sampled, and can miss a brief peak. Over the whole quarter, its overdue layer tops out at 64 where the peak is 79, and at 59 for Billing where the peak is 74. The peaks under the chart are right, but someone who reads only the chart sees a fifth too few. The ticket for one team's backlog says that the chart counts the tickets held "in each minute".
- **Should a team's sum show its transfers?** That's README.md's open question. On the opening screen, Billing's five figures alone would read 18 + 93 + 8 − 132 = 92. The sum balanced in every mix that I tried, with the transfers where there were any.

README.md's other gaps can't hurt anyone while the tickets are invented. An impossible history does panic as the page loads, but no control can supply one, or reach a minute outside the calendars or the records.

## 8 January 2027, again, at 3bd2f9e

I looked where the review above didn't, and found two more small bugs in the drawing, and no wrong figure. The code hasn't changed, so its three bugs are still open.

### What I tried

All of this was on the built page in Chromium, with touch and high contrast emulated.

- **Every ticket, late or not.** I opened 3,626 tickets from their dots, with the usual hours and with 1h for every priority, and compared them with a separate model that replays the listed history minute by minute. Each verdict, part, local time and handoff's time left agreed, as did the words, lane and place of each piece of a strip. That included replies that used exactly the time allowed, and deadlines at the very end of a shift. I read the one other, #5005, by hand.
- **The routes' lists, the topics and the bars.** In 40 mixes of period, topic and hours, every page of every route's list agreed with the model, which made 5,873 rows. So did the misses from earlier handoffs, each topic's figures and each day's bar.
- **The late tickets.** Sorting the quarter's 808 rows by each column, both ways, kept every row and put them in order. I also tried hiding columns, and the largest list, of 3,624 rows. Changing the hours over the whole quarter took under 0.2 s.
- **The browser.** I tried the slider by keyboard and with its thumbs together or at either end, the focus after a button is disabled, a double click, a right click during a drag, Back, dark mode, high contrast, printing, pinching, and whole replays at twelve widths.

### Bugs, worst first

1. **In high-contrast mode, the strips and the arrivals chart are blank.**
   - *Input:* Turn on forced colors, as Windows' contrast themes do. In Chromium's DevTools, that's Rendering, and then `forced-colors: active`. Open the page, and then the first late ticket, #2770.
   - *Right answer:* The bars and the strip can be seen. SPEC.md says that each late ticket opens into a strip showing whose clock was running.
   - *What it did:* The strip was an empty box, and the arrivals had gridlines and no bars. In the queue, 26 overdue tickets looked just like the 122 that weren't overdue. The backlog's curve kept its colors, but its key had none, and its line for the moment was gone. The written figures were all there.
2. **At some widths, the time controls jump away while they're being used.**
   - *Input:* In a desktop window 768 px wide, open the page, and keep clicking "An hour earlier" without moving the mouse. Or press Replay, and go to pause it.
   - *Right answer:* The buttons stay where they are, so 27 clicks reach Tue 1 Dec, 20:59.
   - *What it did:* On the 24th click, the controls moved 366 px to the right. The next three clicks hit nothing, and the queue stayed on Tue 1 Dec, 23:59. In one replay, Pause jumped that far four times. The controls jumped sideways from 766 to 778 px wide, with a scroll bar. On a 430 px phone with Billing and Payments chosen, they moved up by 27 px, but the taps still landed.

### For the owner to decide

- **Should the page print?** Nothing promises that it does. With Chromium's default of no background graphics, the opening screen prints with no arrivals bars and no colors in the backlog's key. The queue has only the rings of its overdue, paused tickets, so Billing's 92 look like 8. With background graphics on, those all print.
- **Should a phone be able to read a piece's times?** README.md says to point at a piece or Tab to it. On #3515, neither a tap nor a long press showed them. A pinch on the arrivals doesn't zoom in either, but drags out a new period: 25 Nov to 2 Dec became 20 Oct to 13 Nov.
- **Should Escape abandon a drag of the slider too?** README.md promises that for "either chart". After dragging the first day's thumb from 25 Nov to 25 Oct, Escape left it on 25 Oct.
