# Reviews

## January 8, 2027, at 3fc2fa6

I tried the released page in Chromium, by mouse, touch and keyboard, at five screen sizes. I found two small bugs, and each puts a bunch in the wrong field. No count was lost, and no proved rule was broken.

- 520 random taps, answers, reasons, Undos and moves, with twelve colors and with eight, agreed with a model of my own on the day's four counts, the weeks offered and the saved harvests. They included 69 moves and 63 questions.
- I tried double clicks, repeated Escapes, Caps Lock, a move across a change of week, odd field names, and numbers typed in Ecuadorian Spanish.
- I restored a backup after a move, one that was cut short and one with an invented last bunch. I filled the storage with two tabs open, and killed the browser.
- With 4 MB of records (20 fields, 185 weeks), every screen opened within three seconds, and closing 173 ribbons took under two.

Below, the farm has the fields Norte, Sur and Loma, the usual twelve colors and export at 9 to 11 weeks. Norte and Sur each have 10 White (11 weeks old) and 10 Blue (10 weeks old) hanging.

### Bugs

**1. After a crash, the page goes back to the field before, and counts there.**
- Input: tap Norte and White, and wait eight seconds. Tap Sur, White, White and Blue. Kill the browser with SIGKILL, start it again, open the page, wait three seconds and tap White.
- Right answer: that bunch is Sur's, since Sur was the chosen field and has the last bunch. An ordinary reload does come back on Sur. Having to choose a field again would be safe too.
- What it did: all four bunches came back, and the last one read "Sur, 10 weeks old". But Norte was chosen, with no warning, and the tap was counted as "Norte, 11 weeks old". It happened in all four tries, with the kill from half a second to 20 seconds after the last tap.

**2. On a phone, two messages hide the field buttons and swallow a tap on them.**
- Input: on a 390 by 800 touch screen, tap Norte, White, Blue, Undo and Undo. Within four seconds, tap Sur and White.
- Right answer: the bunch is Sur's. The fields should stay in reach, since choosing one is the natural step after undoing.
- What it did: the second "Took back one bunch" lay over all three field buttons for about 4.5 seconds. The tap on Sur did nothing, and the bunch was counted as "Norte, 11 weeks old". A move and one Undo do the same. One message alone covers no button, and on a tablet four Undos covered none.

### For the owner to decide

I saw each of these, and each may be meant.

1. **Should taking back an old mistake in the Log leave the latest bunches alone?** Tap Norte and White by mistake, then 30 bunches in Sur, and then Norte, Blue and White. Take back 1 of Norte's 2 White in the Log. The totals are right, but it's the new White that goes: Wrong field lists only the Blue, and Scarred rejects the Blue. The Log doesn't ask which bunch was meant.
2. **Should a move point out unfound fruit in the right field?** Give Sur 2 unfound White in a closed ribbon that's 23 weeks old. Tap Norte, White and Blue, and move both to Sur. Nothing is asked, and the White stays in the order. Tapping it in Sur would have offered Found late, which now takes undoing the Blue first.
3. **Should a bunch that turns up after a write-off get Found late too?** Write off Norte's 2 White that are 23 weeks old, and tap Norte and White. It counts for export, with no question and no Found late. You accepted this before there was such a button, and it's still a way for overage fruit to reach the order.
4. **Should the dialog for colors say when it drops a planned change?** Drop Green from next week. Open Change colors again, and press Save without touching anything. The planned change is gone, with no warning.
5. **Should a slip of the finger be able to undo a rejection, or change the field?** A double click on Scarred leaves the bunch for export. X and then 7, which is no reason's number, rejects nothing and chooses the seventh field.
6. **Should a tab say when it can never save again?** With storage full, count in one tab, and Undo in another. The first then can't save, even once there's room, as README.md says. It goes on counting under the usual notice of a failed save, which doesn't say that it's for good.
