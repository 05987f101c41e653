# Banana Ribbon Count

This page is a tally for a banana packing shed. On the plantation, each young bunch gets a ribbon in the color of its week, and the colors repeat. As the bunches come in, a clerk taps each one's field and color. The page works out the week, takes the bunch off those that were tagged, and shows how today's order stands, where fruit is overdue and what the coming weeks should bring.

## Running it

The page has no server, and is in English only. It's written in Stet, whose pages are experimental, and it has been tried only in Chromium.

    stet run --watch    # serves it at http://127.0.0.1:8080
    stet test
    stet prove
    stet release        # writes site/dist, for a host that answers every path with index.html

## The words that it uses

- A **ribbon** is one week's tagging, in every field. Its **age** is in weeks, and goes up on Mondays by the device's clock.
- Fruit is cut for export at the **export ages**, which start as 9 to 11 weeks. Older fruit is **overage**, and overage fruit that's still in the field is **overdue**.
- A bunch is **harvested** once it reaches the shed, even if it's rejected there. It's **hanging** until it's harvested or reported lost, and a field's week is **unfinished** while any of it hangs.
- An **excess** is the number of bunches that were harvested or lost beyond those that were tagged.
- A ribbon is **closed** when the search for its fruit is over. What would still hang is then **unfound**, and counts as lost.
- A farm can **rule out** fruit under some age, as too young ever to reach the shed.

## Counting a day's bunches

A first visit opens a sample farm, halfway through a packing day. If you've been here before, press Load the sample on the Farm screen, which replaces your records. Its colors depend on the date, so these steps go by the age on each button.

| Do this | You'll see | For export | Rejected | Overage |
|-|-|-|-|-|
| Open the page. | La Ceiba is chosen, and 358 of 540 boxes are packed. | 287 | 10 | 1 |
| Tap the ribbon marked 11 wk. | It goes from 53 hanging to 52, and 360 boxes are packed. | 288 | 10 | 1 |
| Tap Scarred. | That bunch is rejected, which leaves 358 boxes. | 287 | 11 | 1 |
| Tap La Loma, and then 10 wk. | The page asks whether the bunch is 22 or 10 weeks old. | 287 | 11 | 1 |
| Choose 22 weeks old. | La Loma's overdue fruit goes from 2 to 1. | 287 | 11 | 2 |
| Tap La Ceiba, and then 9 wk. | Found late appears, since older fruit of that color is unfound. | 288 | 11 | 2 |
| Press Found late, and choose 21 weeks old. | The bunch is now overage. | 287 | 11 | 3 |
| Press Undo. | The bunch is taken back. | 287 | 11 | 2 |

All of that happens on **Shed**, where Wrong field moves the latest bunches to another field, and Count by keyboard lists the keys. There are six more screens:
- **Search** lists each field's overdue fruit, to print for the cutters or to write off as lost.
- **Forecast** shows the bunches and boxes that are likely in each of ten weeks.
- **Ledger** has the account of every field and week, and records tagging and losses.
- **Log** lists each day's harvest and losses, and takes back mistakes that Undo can't reach.
- **Recovery** closes and reopens ribbons, and shows which fields lose fruit.
- **Farm** sets the fields, colors and ages, and downloads or restores a backup.

For a real farm, press **Start your own**, add the fields, match the colors, and record the tagging of the weeks that are now hanging.

## What's proved, and what's only tested

The brief's three rules are proved:
1. **For every field and week, the bunches tagged equal those harvested, lost and still hanging, with any excess flagged.**
2. **A color that could mean two unfinished weeks prompts a question.**
3. **Overage bunches never count toward the export order.** This goes by the week that a bunch is counted for. An old bunch whose week is closed or written off prompts no question, so it can still be counted for a week of export age. If written-off fruit turns up, take back the write-off first.

Each subject below lists what else is proved. Whatever isn't in such a list is at most tested. The proofs cover the rules and not the page around them, so these are only tested too:
- The screens hand the rules what the clerk chose, and show the results and their own totals correctly.
- The list of recent bunches, which Undo, the reasons, Found late and Wrong field work from, stays in order and loses those that are taken back.
- Records are saved, backups are written and the date stays right. Tests imitate a crash with older storage, and sleep with a fake calendar.

The limits on ages, colors and typed numbers are checked as the page runs. No proof covers a step that fails, as on a count that overflows, and the page then undoes that step.

## The rules, by subject

The rules in bold must always hold.

### Taps and questions

These are proved, across any changes of colors:
- A button stands for its color's week that's nearest the middle of the export ages and isn't ruled out. In a tie, an overage week beats one that's too young, and the younger of two export ages wins.
- A tap asks just when the field has another unfinished week of that color that isn't ruled out. Nothing is counted yet, and the question offers just those weeks and the button's own, even if that's finished or closed. So while overage fruit of a color hangs there, a tap alone adds nothing to the order.
- Any other tap, or an answer, adds one harvested bunch, even as an excess. A tap is ignored only if its field or its color's button has just gone.
- A reason for rejection regrades only the last bunch, and changes no figure of the Ledger. Undo takes that bunch back.

Undo reaches the day's last 30 bunches. An answer counts on the day that it's given, and keys that are typed under a question are dropped. A second tap on a reason withdraws it. X waits for a reason's number until the next key or tap, and there are six reasons, so X and then 7 chooses the seventh field.

No age is ruled out at first. A farm with few colors may want to rule some out, or nearly every tap will ask.

### The order

These are proved:
- For export is exactly the day's unrejected bunches of export age, and Rejected is all its rejected ones, overage or not.
- Boxes are estimated from the order's boxes per bunch, and rounded down. The bunches that it needs are rounded up.
- The list of what to cut takes hanging fruit of export age, oldest first, with no field's week twice. It asks for just what's wanted, or for all that there is.

An order lasts for one day. When the page asks for a rejected bunch's week, a choice of export age says that it isn't for the order.

### The chosen field

**After a reload or a crash, no bunch is counted in a field that the clerk had left for another.** That's tested, and not proved.
- Each tab has its own field, and keeps it across a reload of up to 30 seconds.
- A new tab starts with no field, and so does the page after a crash.
- A first visit finds the sample on La Ceiba, until a field is chosen or counted in, in any tab.
- A tab that restores a backup or loads the sample starts on the field of its last bunch, if that came today.

### Wrong field

These are proved:
- Wrong field offers just the recent bunches that came in a row today from the last bunch's field.
- **A move never changes how many bunches reached the shed that day, or how many were rejected. It changes no other field's account, and no tagging or reported loss.**
- All the chosen bunches move, or none does. Each keeps its day, color, reason for rejection and place in the order of arrival.
- A move asks, in order, about each bunch that a tap in the right field would ask about, or that wasn't counted for its button's week. It offers the weeks that a tap would, and the one that the bunch had. A week that one bunch finishes prompts no question for the next.
- Nothing moves until every question is answered, and a move that asks none leaves For export as it was.
- A move is refused if the latest bunches or the day have changed, the right field is gone or is the same one, or an answer has another color than its bunch. Otherwise it's refused only if a listed bunch is missing from the records, and never for an excess.

It's only tested that ordinary use never lists a missing bunch, and that one more bunch just like the others is noticed as a change.

The button is disabled until there's a last bunch and another field. The dialog starts at one bunch, with no field chosen. Going back from a question forgets the answers so far, but an answer stands if another tab finishes its week. The right field becomes the chosen one, and Undo then takes back one bunch and not the move. A move doesn't offer Found late, which only the last bunch gets.

### Found late

These are proved:
- Found late offers just the field's other closed weeks of the last bunch's color that have unfound fruit and are at most 26 weeks old, oldest first.
- The bunch goes to the chosen week with any reason for rejection, makes no excess there, and is still the last bunch.
- Nothing changes if meanwhile the last bunch changes, the day ends, or the week is reopened or runs out of unfound fruit.

The button shows whenever there's such a week, whether or not the bunch was for export.

### The Ledger, the Log and Search

These are proved:
- The Ledger has one row for each field and week with records, whose figures are the sums of those records.
- Tagging replaces one figure, and a loss is added in full, even beyond what's hanging.
- The Log takes back just as many bunches as it's asked to, unless their row has fewer.
- Search's overdue fruit is just the overage weeks with fruit hanging, once each and oldest first.

The Log's Take back removes the newest such bunch from Undo's reach, whichever one was meant.

### Closing a ribbon, and Recovery

These are proved:
- **Nothing hangs in a closed ribbon, and closing never makes or hides an excess.** Just what would hang is unfound, so that figure follows every later change.
- **Reopening leaves every figure as if the ribbon had stayed open,** since neither step changes a record or another ribbon.
- Of the chosen weeks, just those that are overage, open and have records are closed, and their hanging bunches are counted correctly. One that's already closed keeps its day.
- Recovery's figures are the Ledger's sums. Its percentage is harvested over tagged, rounded down to a tenth of a percent, with no field's week counting for more than was tagged. It lists each field once, worst first, and those with nothing tagged last. Its latest ribbons go by week of tagging.

A ribbon is closed alone or with all older ones, and the page asks first. Reopening doesn't ask, and closing again gives a new day. Nothing closes or reopens by itself, even when ages or colors change, and a closed ribbon's bunches are judged by age like any others.

Write-offs that were made by hand stay reported losses. The Log shows unfound bunches under the day of closing, with no Take back. The Ledger marks closed rows and sorts them last, and they're under its Excess or Finished filter. The tagging and loss dialogs say when their week is closed.

Recovery covers one closed ribbon, or the latest 4, 13 or 52, and goes back to 4 if its one ribbon is reopened. Ties are in Farm's order.

### Changing the colors

These are proved:
- **A change never alters the color of a week before its first, nor any count.** From that week on, the weeks follow the new list in order.
- **No saved change is removed or altered without a warning.** Saving is refused just when there's one that wasn't warned of. The dialog is given just the changes that would go, whether each would be removed or altered, and the right count of hanging bunches that would change color.
- A color has a button if it has a week that isn't ruled out, and that week is at most 26 weeks old, has fruit hanging, or isn't followed by a change that drops the color.
- A color that the latest change leaves out loses its button once its last week is over 26 weeks old and none of it hangs.

A farm starts with twelve colors, and needs at least four. A change's first week can be from 26 weeks back to next week, and it replaces any other change from that week on. Choosing "Every week" makes it a correction, which recolors the past too. That's the default while nothing is tagged, and otherwise the default is this week.

If another first week is chosen, the list moves on to that week's color and keeps its ticks, unless it was put in order by hand. A list that only goes on as before isn't kept as a change. The dialog stays open to warn of another tab's change, and starts over when a new week begins. A color that's added or brought back gets a button once it has a week that has begun and isn't ruled out.

### The forecast and the export ages

These are proved:
- The forecast promises no more of a field's week than is hanging, and only at export age. If it supposes that nothing is missed, it promises all that hangs of each week whose last export age is in the next ten.
- What it counts as missed is just the lost, the unfound and the fruit that was cut outside export age, in the ribbons that it learns from.
- **It never holds it against a ribbon that it was cut under earlier export ages.** A change of those ages excludes, for good, just the ribbons that aren't younger than both the old and the new youngest age. Saving the same ages, or changing only what's ruled out, excludes nothing.

It learns from the eight ribbons that last passed the export age, less any that are excluded, and says how many that is. Until one of them has had a bunch cut in time, it supposes an even cut and no more losses or rejections, and says why. A change of ages applies to today's bunches too, and fruit that it makes overage leaves the forecast for Search.

The forecast has limits:
- It knows nothing of weather, or of fruit that's yet to be tagged. Missing fruit lowers it only once it's written off or unfound.
- A new farm's leftovers can lower it, since it takes the last few bunches of a partly cut week for that whole ribbon.
- An even cut may run high. After a change from 9 to 11 weeks to 10 to 12, that lasts five weeks, and it takes seven more to reach eight ribbons.
- A change of ages that's made by mistake excludes ribbons even if it's changed back, and only an earlier backup undoes that. On a new farm, it also excludes past weeks that are entered afterward.

### Keeping the records

These are proved:
- **Records that can't be read are never replaced without the owner's agreeing,** by a backup, the sample or an empty farm. That no other change saves over them is only tested.
- **Nothing is replaced if the records change while the page is asking.** For records that can't be read, that's only tested.
- **The records hang together:** no two fields share an account, every record has a field, and tagging is dated its week's Monday. An empty farm does, and counting, moving, tagging, losses, taking back and editing fields keep it so. The sample is only tested, and a farm that's already saved isn't checked.
- A readable backup is accepted just when it hangs together but for missing fields, and its field ids are under a billion. It comes back unchanged, but for gaining those fields, with names such as "Removed field 2".
- A new field never gets the id of another, unless that one was removed before the page kept track.

The records stay in one browser, which allows about 5 MB. That lasts twenty fields of 200 bunches a week three to five years, and the only way to make room is to download a backup and start an empty farm. A backup keeps everything, with up to 4,294,967,295 bunches on a line. Older saves and backups open with the colors that they had, and nothing closed or excluded.

If a save fails, the page says so, and asks before it's closed or reloaded until a later change has saved everything. A phone may close a tab without asking. If another tab saves meanwhile, this one can never save again, and only a backup keeps its counts. It shows only the usual notice of a failed save.

If the records can't be read, the page shows no farm and counts nothing. It offers the text as a download, exactly as saved. Once that's replaced, the browser keeps a copy if there's room, which the page doesn't offer and which counts toward the 5 MB.

If another tab replaces the farm, even with its own backup, a field has to be chosen again, and nothing that was meant for the old farm is recorded. A tab with unsaved changes keeps them for a backup, and takes no more until it's reloaded.

### Dialogs and messages

- Once something has been entered in a dialog, Escape, Back and a reload ask before they drop it, but Cancel doesn't. A tagging sheet stays on its week while a figure there doesn't read.
- A tap's question and Found late are still there after the browser's Back, but Wrong field isn't.
- **No message covers a field, a ribbon, a reason or the last bunch's buttons.** On a phone or a narrow tablet, messages lie on the top bar, where they may hide the last link. One shows at a time, which is the latest refusal, or else the latest of all.
- On a phone, a list of more than six fields scrolls by itself if it would push the last bunch's buttons off the screen.

## Finding your way in the code

The rules and their claims are in site/src/rules, and the screens are in site/src/views. Between them is site/src/state, where store.stet has the saved farm, clock.stet the date, chosen.stet the chosen field, station.stet the commands and outcome.stet their refusals. Tests sit beside what they test, and share the farms in rules/helpers.tests and the steps in views/pages.tests.

Of Stet's parts, the page uses the look, data_table, sortable, uploads, icons, dialog, toasts, menus, tooltips and shortcuts. It leaves out tabs, since each screen has its own address; combobox, since fields and colors are few enough to show at once; and extra/undo, which keeps whole copies of a document and could erase another tab's counts. There's no part for charts, so the drawings are its own.
