# Reviews

The three bugs below have since been fixed, and the owner has settled every question. The dialog for colors now warns before it drops a change, and a reload keeps a newly chosen field. The rest stay as they are.

## January 8, 2027, at 3fc2fa6

I tried the released page in Chromium, by mouse, touch and keyboard, at five screen sizes. I found two small bugs, and each puts a bunch in the wrong field. No count was lost, and no proved rule was broken.

- 520 random taps, answers, reasons, Undos and moves, with twelve colors and with eight, agreed with a model of my own on the day's four counts, the weeks offered and the saved harvests. They included 69 moves and 63 questions.
- I tried double clicks, repeated Escapes, Caps Lock, a move across a change of week, odd field names, and numbers typed in Ecuadorian Spanish.
- I restored a backup after a move, one that was cut short and one with an invented last bunch. I filled the storage with two tabs open, and killed the browser.
- With 4 MB of records (20 fields, 185 weeks), every screen opened within three seconds, and closing 173 ribbons took under two.

Below, the farm has the fields Norte, Sur and Loma, the usual twelve colors and export at 9 to 11 weeks. Norte and Sur each have 10 White (11 weeks old) and 10 Blue (10 weeks old) hanging.

### Bugs

**1. After a crash, the page goes back to the field before, and counts there.**
- Input: tap Norte and White, and wait eight seconds. Tap Sur, White, White and Blue. Kill the browser with SIGKILL, start it again, open the page, wait three seconds and tap White.
- Right answer: that bunch is Sur's, since Sur was the chosen field and has the last bunch. An ordinary reload does come back on Sur. Having to choose a field again would be safe too.
- What it did: all four bunches came back, and the last one read "Sur, 10 weeks old". But Norte was chosen, with no warning, and the tap was counted as "Norte, 11 weeks old". It happened in all four tries, with the kill from half a second to 20 seconds after the last tap.

**2. On a phone, two messages hide the field buttons and swallow a tap on them.**
- Input: on a 390 by 800 touch screen, tap Norte, White, Blue, Undo and Undo. Within four seconds, tap Sur and White.
- Right answer: the bunch is Sur's. The fields should stay in reach, since choosing one is the natural step after undoing.
- What it did: the second "Took back one bunch" lay over all three field buttons for about 4.5 seconds. The tap on Sur did nothing, and the bunch was counted as "Norte, 11 weeks old". A move and one Undo do the same. One message alone covers no button, and on a tablet four Undos covered none.

### For the owner to decide

I saw each of these, and each may be meant.

1. **Should taking back an old mistake in the Log leave the latest bunches alone?** Tap Norte and White by mistake, then 30 bunches in Sur, and then Norte, Blue and White. Take back 1 of Norte's 2 White in the Log. The totals are right, but it's the new White that goes: Wrong field lists only the Blue, and Scarred rejects the Blue. The Log doesn't ask which bunch was meant.
2. **Should a move point out unfound fruit in the right field?** Give Sur 2 unfound White in a closed ribbon that's 23 weeks old. Tap Norte, White and Blue, and move both to Sur. Nothing is asked, and the White stays in the order. Tapping it in Sur would have offered Found late, which now takes undoing the Blue first.
3. **Should a bunch that turns up after a write-off get Found late too?** Write off Norte's 2 White that are 23 weeks old, and tap Norte and White. It counts for export, with no question and no Found late. You accepted this before there was such a button, and it's still a way for overage fruit to reach the order.
4. **Should the dialog for colors say when it drops a planned change?** Drop Green from next week. Open Change colors again, and press Save without touching anything. The planned change is gone, with no warning.
5. **Should a slip of the finger be able to undo a rejection, or change the field?** A double click on Scarred leaves the bunch for export. X and then 7, which is no reason's number, rejects nothing and chooses the seventh field.
6. **Should a tab say when it can never save again?** With storage full, count in one tab, and Undo in another. The first then can't save, even once there's room, as README.md says. It goes on counting under the usual notice of a failed save, which doesn't say that it's for good.

## January 8, 2027, second review, at 0d2f334

I tried the released page in Chromium, mostly away from the shed's taps and moves, which the first review covered. I found one bug, in the forecast. No proved rule was broken.

- 40 random farms, with 4 to 12 colors, up to three changes of colors, export ages from 0 to 26 and closed ribbons, agreed with a model of my own. It checked 240 taps and 67 questions, the day's counts and boxes, Recovery's percentages and order, and the totals of the cutting plan, Search, the Ledger and the Log. The forecast's chart and table agreed with each other.
- I tried the tagging sheet with odd figures, over several weeks and while another tab counted, the Ledger's and the Log's filters with names that resemble each other, and printing Search in dark mode.
- I tried keys under open dialogs, held keys, double taps on answers, midnight on a Sunday, week 53, and losing the network.
- A backup that was restored over an empty farm, restored twice, or saved again with a byte order mark and Windows line ends, gave the same seven screens. One with a line twice was refused.
- A farm that had just replaced another survived a killed browser. After such a crash the page shows older counts for 0.1 to 0.3 seconds, and a tap in that moment is lost without warning. Only a script was quick enough, so I don't count it as a bug.

### Bugs

**1. Raising the export ages makes most or all of the hanging fruit vanish from the forecast.**
- Input: on the sample, go to Farm, change the export ages from 9 to 11 weeks to 11 to 13, and open Forecast.
- Right answer: the same fruit, a week or two later. The farm cut 97% of its fruit at the ages that were then in force, and a change of ages loses no bunch. The fourth to tenth weeks had 1,323 to 1,523 bunches each before the change, and ages of 12 to 14 give them 967 to 1,564.
- What it did: it gave those weeks 409 to 511 bunches each, and said that "32% was cut at export age". Ages of 10 to 12 lose about a fifth. The dialog for the ages says nothing of the forecast.
- At its worst: one field has tagged 200 a week for 23 weeks, and has cut 40, 100 and 60 of them at 9, 10 and 11 weeks. Just one bunch, of the ribbon that's now 16 weeks old, was cut at 12 weeks and not 11. Change the ages to 12 to 14. Forecast says "No tagged fruit is due in the next 10 weeks", though 2,220 bunches hang and 1,620 of them reach export age in that time. Three weeks on, with nothing more recorded, it says the same while the shed lists 334 of them to cut that day. Without that one late bunch, it forecasts 200 a week.

### For the owner to decide

I saw each of these, and each may be meant.

1. **Should a new farm's forecast learn from the leftovers that it began with?** The tagging sheet says to give what was still hanging of a week that was partly cut. On a Friday, enter 200 for each week up to 8 weeks old, 160 and 60 for the next two, and 5 each for 11 to 14 weeks old. Count the 5 that are 11 weeks old, and close the three overage ribbons. On Monday the forecast falls from 200 a week to 50, on the strength of 20 bunches. It says that "25% was cut at export age", but not of how few.
2. **Should a reload keep a field that was chosen but has no bunch yet?** Tap Norte, White and Sur, reload, and tap White. The page has gone back to Norte with no warning, and counts the bunch there. It's like the first review's bug 1, but needs no crash.
3. **Should a reason that's typed under a question be kept?** Where Blue asks, type B, X and 4 without looking up, and then answer with the export week. The X and 4 are dropped, and the scarred bunch counts for export.
4. **Should a question that's left open overnight count toward the next day's order?** Tap a color that asks on Friday evening, and answer on Saturday. The bunch is harvested on Saturday and fills Saturday's order. Wrong field and Found late both refuse once the day has ended.
