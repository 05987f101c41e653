# Banana Ribbon Count

A tally for a banana packing shed. Each young bunch gets a ribbon in the color of its week. As the bunches come in, this page turns each color back into a week, takes the bunch off those that were tagged, and shows which fields still hide overdue fruit.

It's written in Stet, whose pages are experimental, and it has been tried only in Chromium.

    stet run --watch    # serves it at http://127.0.0.1:8080
    stet test
    stet prove
    stet release        # writes site/dist, for a host that answers every path with index.html

## Using it

The page opens on a sample farm, halfway through a packing day. To see it ask a question, choose La Loma and tap the ribbon that's 10 weeks old. For Found late, choose La Ceiba and tap the one that's 9.

- **Shed.** Tap the field, and then a ribbon for each bunch. To reject that bunch, tap a reason next. If the last few were put down to the wrong field, press Wrong field. The truck fills with today's order, above a list of what to cut for the rest. The keyboard works too.
- **Search.** See each field's overdue ribbons, print them for the cutters, and write off what they can't find.
- **Forecast.** See the bunches and boxes that are likely in each of ten weeks.
- **Ledger.** See the account of every field and week, record tagging, and report a loss from a row's menu.
- **Log.** See each day's harvest and losses, and take back a mistake that Undo can't reach.
- **Recovery.** Close and reopen ribbons, and see or print which fields lose fruit.
- **Farm.** Set the fields, the colors and the export ages, see the coming colors, and download or restore a backup.

For a real farm, press **Start your own**, add the fields, match the colors, and record the tagging of the weeks that are now hanging.

## The chosen field

One rule always holds: **after a reload or a crash, no bunch is counted in a field that the clerk had left for another.**
- Each tab has its own field, and keeps it across a reload, even before its first bunch. Another tab's counting never switches it to a different one.
- After a crash, no field is chosen. Nor is one in a new tab, which the page can't tell from the first tab after a crash, or after a reload that takes over 30 seconds.
- A first visit finds the sample on La Ceiba, until a field is chosen or counted in, in any tab. A tab that restores a backup or loads the sample starts on the field of its last bunch, if that came today.

## Moving bunches to the right field

**Wrong field**, or the key M, can be used whenever there's a last bunch and the farm has another field. It lists the latest bunches that came in a row from the last bunch's field, as far back as Undo reaches. The clerk chooses how many of the latest to move, starting at 1, and the right field. Two rules always hold:
- A move never changes how many bunches reached the shed that day, or how many were rejected.
- A move changes no other field's account, and no tagging or reported loss.

The bunches leave the wrong field as if they had never been counted there, and are harvested today in the right one, which becomes the chosen field.
- Each keeps its color, any reason for rejection and its place in the order of arrival. An excess is flagged, and never refused. Undo then takes back one bunch, and not the move.
- **The move asks for a bunch's week wherever a tap of its color in the right field would.** It goes through them in the order that they came, so a week that one of them finishes prompts no question for the next. Nothing moves until every question is answered.
- **It also asks about a bunch that wasn't counted for its button's week,** as after a question or Found late, and offers the week that it had too. The right field may have no such fruit, but the clerk has seen how old the bunch looks. So no bunch changes its week unasked, and an overage one never slips into the order.
- If meanwhile the latest bunches change, the day ends, or another tab removes the right field or replaces the farm, nothing moves, and the page says so.

## Closing a ribbon

A ribbon is one week's tagging in every field. Three rules always hold:
- Nothing hangs in a closed ribbon, and closing never makes or hides an excess.
- Reopening leaves every figure as if the same records had been made with the ribbon open.
- Closed or open, every field and week balances, and an overage bunch never counts toward the order.

**Closing.** Any overage week with records can be closed, alone or with all older such weeks. The page asks first, and gives the ribbons and hanging bunches that this covers. Nothing closes by itself, and changing ages or colors reopens nothing.
- Whatever would hang in a field is then **unfound**, and counts as lost, in the forecast too. That figure follows every later change, and an excess begins only once it's zero. Write-offs made by hand stay reported losses.
- A closed ribbon's bunches are judged by age like any others.
- The Log shows each field's unfound bunches under the day of closing, with no Take back. The Ledger marks closed rows and sorts them last, with any excess still flagged. The tagging and loss dialogs say when their week is closed.
- Any closed ribbon can be reopened, and its unfound bunches hang again.
- Backups keep the closings. Older saves and backups open with nothing closed.

**Found late.** The last bunch gets this button, and the key F, whenever its field has unfound fruit in another closed week of its color that's at most 26 weeks old. It offers those weeks, oldest first. Choosing one moves the bunch there with any reason for rejection, and reasons and Undo then apply to it there.

**Recovery** covers one closed ribbon, or the latest 4, 13 or 52 by week of tagging. It's harvested over tagged, rounded down to a tenth of a percent. Rejected and overage bunches are harvested, and no field's week counts for more than was tagged there. The worst field comes first, by the figure shown, with ties in Farm's order. One with nothing tagged comes last, with a dash.

## Changing the colors

- A change has a first week, from 26 weeks back to next week, and its list begins with that week's color. Earlier weeks keep their colors. It replaces any other change from that week on.
- **Every week** is a correction: it recolors past weeks too, and replaces all changes. It's the default only while nothing is tagged. Otherwise the default is this week.
- Before it's saved, the dialog says how many hanging bunches would change color, if any.
- **No saved change is removed without the dialog saying so first.** It gives the first week of each one that saving would remove or alter. If another tab has saved one that it hadn't shown, nothing is saved, and it stays open with the new warning.
- A dropped color keeps its button until its last week is over 26 weeks old and none of its fruit hangs, in any field. An added color gets one once it has a week that has begun and isn't ruled out. One that's brought back after losing its button waits in the same way.
- If another first week is chosen, the list moves on to that week's color and keeps its ticks. An order that was set by hand stays as it is. A list that only goes on as before isn't kept as a change.
- Backups keep the changes, and older saves and backups open with the colors that they had.

## Changing the export ages

One rule always holds: **the forecast never holds it against a ribbon that it was cut under earlier export ages.**
- After the youngest or oldest export age changes, the forecast learns only from ribbons that were then younger than both the old and the new youngest age. A later change never brings an excluded ribbon back.
- Until one of those has passed the export age with a bunch cut in time, it supposes an even cut and no more losses, and says that the ages were changed. It says the same whenever it later has no ribbon to learn from. The dialog for the ages mentions this beforehand.
- Saving the same export ages, or changing only what's ruled out, excludes nothing. Backups keep the exclusion.

The rule has limits:
- An even cut allows for no more losses or rejections, so it may run high. After a change from 9 to 11 weeks to 10 to 12, that lasts five weeks. The forecast then rests on one ribbon, and takes seven more weeks to reach eight. It says how many it goes by.
- A change that was made by mistake excludes ribbons too, even if it's changed back at once. So does one on a new farm, for any past weeks that are entered afterward. Only an earlier backup undoes it.
- Fruit that lower ages make overage leaves the forecast, and is listed in Search.
- The week of the change is taken from the device's clock.
- Older saves and backups have no record of a change, so they exclude nothing.

## Keeping the records

- **They stay in one browser, which allows about 5 MB.** Twenty fields of 200 bunches a week use 1 to 1.5 MB a year, so that lasts them three to five years. Closing a ribbon keeps all its records, and the only way to make room is to download a backup and start an empty farm.
- **If a save fails,** the page says so, and closing or reloading it asks first until a later change has saved everything. Moving between screens doesn't ask. A phone may close a tab without asking. If another tab saves meanwhile, this one can't save again, and only a backup keeps its counts.
- **If the records can't be read,** the page shows no farm and counts nothing. It offers the text as a download, exactly as saved, and replaces it with a backup or an empty farm only once that's agreed. If there's room, the browser then keeps a copy, which the page doesn't offer and which counts toward the 5 MB.
- **If another tab replaces the farm,** even with its own backup, a field has to be chosen again. A tap, an answer, an open dialog or any other change that was meant for the old farm records nothing. A tab with unsaved changes keeps them for a backup, and takes no more until it's reloaded.
- Nothing is replaced if the records change while the page is asking whether to replace them.
- A backup's records whose field is missing are restored under a field such as "Removed field 2". No backup is refused for the size of its counts, up to 4,294,967,295 on a line.

## The rules, and what's proved

The rules are in site/src/rules, the state is in site/src/station.stet, and the screens are in site/src/views.

**The proofs cover the rules, and not the page around them.** These gaps apply to everything below, and are only tested:
- That the screens and dialogs hand the rules what the clerk saw and chose, such as the answer to a question, and show the results correctly. That includes any totals that a screen adds up itself.
- Keeping the list of the latest 30 bunches, which Undo, the reasons, Found late and Wrong field work from. It's proved that a newly counted bunch comes last, but not that earlier ones stay in order, or that one that's taken back leaves the list.
- Which field the page comes back on. The tests imitate a crash by opening the page on older storage.
- Saving, writing a backup, and keeping today's date and week right, past midnight or after the device has slept. Sleep is tested only with a fake calendar.

The limits on ages, colors and typed numbers are checked as the page runs. No proof covers a step that fails, as on a count that overflows, and the page then undoes that step.

**For every field and week, the bunches tagged equal those harvested, lost and still hanging, with any excess flagged.** It's proved that the Ledger has one row for each field and week with records, and that its figures are the sums of those records, with the unfound among the lost. Each row balances, and says Excess just when more has gone than was tagged. These changes are proved to move only what they should:
- A counted tap or an answer adds one harvested bunch, and Undo takes back the last one.
- Rejecting a bunch, or passing it after all, regrades that one bunch and changes no figure of the Ledger.
- Found late moves the last bunch to the chosen week, with any reason for rejection, and makes no excess there.
- Tagging sets one figure, and a loss is added in full, even beyond what's hanging.
- The Log takes back just as many bunches as it's asked to, and refuses only if their row has fewer.

**A color that could mean two unfinished weeks prompts a question.** These are proved, across any changes of colors:
- A button stands for the week of its color that's nearest the middle of the export ages, leaving out weeks that are ruled out as too young.
- A tap asks, and counts nothing, just when the field has another unfinished week of that color that isn't ruled out. It offers those weeks and the button's own, and no other. A closed week is never unfinished.
- A move takes its bunches in order, and asks about each that a tap in the right field would ask about, or that wasn't counted for its button's week. It offers the weeks that a tap would and the one that the bunch had, and nothing moves until all are answered.
- A color has a button if it has a week that isn't ruled out, and that week is at most 26 weeks old, has fruit hanging, or isn't followed by a change that drops the color.
- A color that the latest change leaves out loses its button once its last week is over 26 weeks old and none of it hangs.

Whether a color has a button in other cases, as when it's brought back, is only tested.

**Overage bunches never count toward the export order.** What's proved goes by the week that a bunch is counted for, and by the colors and ages that the farm has set. An old bunch whose week is closed, written off or otherwise finished prompts no question, so it can still be counted for a week of export age.
- The export count is exactly the day's unrejected bunches of export age. Its boxes are rounded down, and the bunches that an order needs are rounded up.
- Counting a bunch for an overage week, or finding it late in one, never raises that count.
- While overage fruit of a color hangs in a field, a tap of that color there adds nothing to it without the clerk's answer.
- A move that asks no question leaves it as it was.

The day's counts of overage and young bunches are only tested.

**A move never changes how many bunches reached the shed that day, or how many were rejected. It changes no other field's account, no tagging and no reported loss.** All of that is proved, and so are these:
- Wrong field offers just the latest bunches that came in a row from one field today.
- All the chosen bunches move, or none does. Each keeps its day, color, any reason for rejection and its place in the order of arrival.
- A move is refused if the latest bunches have changed, the right field is gone or is the same one, or an answer has another color than its bunch. Otherwise it's refused only if a listed bunch is missing from the records, and never for an excess.

It's only tested that ordinary use never lists such a missing bunch, that one more bunch just like the others is noticed as a change, and that the right field becomes the chosen one.

**Nothing hangs in a closed ribbon, and closing never makes or hides an excess.** Both are proved, and so are these:
- In a closed ribbon, just what would hang is unfound.
- Of the chosen weeks, just those that are overage, open and have records are closed. The count of their hanging bunches is right.
- Closing and reopening change no record and no other ribbon, so a reopened one has the figures that its records give.

Which weeks "with all older" chooses, that the page asks first, that a change of ages reopens nothing, the Log's unfound rows and the Ledger's order are only tested.

**A change of colors never alters the color of a week before its first, nor any count.** That's proved. So is that the weeks from the first on follow the new list in order, that nothing else in the farm changes, and the count of hanging bunches that would change color.

**No saved change of colors is removed without the dialog saying so first.** It's proved that a change of colors removes or alters no saved one but those that were warned of, that it's refused only for that reason, and that the list to warn of is just right. That the dialog shows that list, and whether it says "removed" or "altered", is only tested. Replacing the whole farm has its own question.

**The forecast never holds it against a ribbon that it was cut under earlier export ages.** These are proved:
- A change of export ages excludes just the ribbons that aren't younger than both youngest ages, and brings none back. Any other change of ages excludes nothing.
- What the forecast counts as missed is just the lost, the unfound and the fruit that was cut outside export age, in the ribbons that it learns from. None of those is an excluded one.

It's only tested that a farm that always cuts on time is promised all its fruit across any changes of ages, and that the forecast learns from the latest eight ribbons that are left.

**Records that can't be read are never replaced without the owner's agreeing.** It's proved that a backup, the sample or an empty farm takes their place only after someone has confirmed. That no other change saves over them is only tested, for each way of changing the farm.

**Nothing is replaced if the records change while the page is asking.** That's proved of a farm that can be read. It's only tested that the page asks before unsaved changes are dropped, and that no change reaches a farm that it wasn't meant for.

**The records hang together:** no two fields share an account, every record belongs to a field, and tagging is dated its week's Monday, so that it can be corrected.
- It's proved that an empty farm does, and that counting, moving, tagging, losses, taking back, and adding, renaming or removing a field keep it so.
- It's proved that a readable backup is accepted just when it hangs together, or lacks only some records' fields, and its field ids are under a billion. It comes back unchanged but for gaining those fields.
- It's proved that a new field never gets the id of another, even a removed one or one of a farm that was replaced. That leaves out fields that were removed before the page kept track of them.
- That the sample hangs together is only tested. The farm that's already saved in the browser isn't checked.

These are proved as well:
- **Search** has every overage week with fruit hanging, once each and oldest first, and no other is called overdue. Its "Cut by Sunday" rows and the order of its fields are only tested.
- **The cutting plan** names a field's week at most once, and never asks for more than is hanging or for fruit of the wrong age. It takes the oldest first, and asks for just what's wanted, or else for all that there is.
- **The forecast** promises no more of a field's week than is hanging, and only at export age. If it supposes that no fruit is missed, as for a new farm, it promises all that's hanging of each week whose last export age is in the next ten. Its other figures and its boxes are only tested, as are the shares that it learns for each age.
- **Found late** offers just the field's other closed weeks of that color that have unfound fruit and are at most 26 weeks old, oldest first.
- **Recovery** finds the latest closed ribbons by week of tagging. Its figures are the Ledger's sums, with no field's week recovering more than was tagged, and the percentage is rounded down. Each field is listed once, worst first, and those with nothing tagged last. The order of ties is only tested.

## Where the brief was silent

- **A written-off week is finished, and prompts no question.** If its fruit turns up, take back the write-off in the Log first. Otherwise the bunch is counted for the button's week, which may be of export age.
- A button's own week is offered in a question even when it's closed, if another week of its color is unfinished.
- Closing covers only the ribbons that were asked about, less any that another tab has since closed or made of export age. A ribbon that's already closed keeps its day. Reopening doesn't ask, and closing again gives a new day.
- Any last bunch can be found late, and not only one for export. Nothing moves if, while the page asks, the last bunch changes, the day ends, or the week is reopened or runs out of unfound fruit.
- Wrong field is disabled, and not hidden, while it can't be used. No field is chosen in advance. Going back from one of its questions forgets the answers so far.
- An answer stands even if another tab finishes that week before the move is made. Nothing moves if the week no longer has the bunch's color.
- The Ledger's Excess filter includes closed rows, and its Finished filter has the other closed ones.
- Recovery goes back to the latest 4 if the one ribbon that it shows is reopened.
- **No message covers a field, a ribbon, a reason or the last bunch's buttons.** On a wide screen, messages are listed over the order's column. On a phone or a narrow tablet they lie on the top bar, where they may hide a tablet's last link, and one shows at a time. That's the latest to say that something was refused, for as long as it lasts, and otherwise the latest of all.
- On a phone, a list of more than six fields scrolls by itself if it would push the last bunch's buttons off the screen.
- Fruit that's never found lowers the forecast only once it's written off, or its ribbon is closed.
- **How young a bunch could a color mean?** By default, any age. With a short cycle, such as eight colors, nearly every tap would then ask, so a farm can rule out fruit under an age that it chooses.
- **Which week wins a tie?** Between an overage week and one that's too young, the overage one: with the defaults, a button stands for 16 weeks and not 4. Two export ages can tie only if a farm has more of those than colors, and then the younger wins.
- The button's own week is offered even when it's finished. Otherwise one overage bunch too many would be put down, unasked, to a young week. An excess is always counted and flagged, and never refused.
- A farm starts with twelve colors, and exports at 9 to 11 weeks. Ages go up on Mondays, by the device's clock. Fruit that's too young doesn't count toward the order either. A change of ages applies to today's bunches too, as its dialog says.
- A rejected bunch counts as harvested. One that's also overage is tallied as rejected. When a move or Found late asks for its week, a choice of export age says that it's rejected, and so isn't for the order.
- Boxes are estimated from the boxes per bunch that are given with the order. An order lasts for one day, and Undo reaches that day's last 30 bunches.
- A tap counts nothing if another tab has just removed its field or its color.
- Once something has been entered in a dialog, Escape, Back and a reload ask before they drop it. Cancel doesn't. A tagging sheet stays on its week while a figure there doesn't read.
- On the keyboard, X waits for the reason's number until the next key or tap, however long that takes.
- If the dialog for the colors is open when a new week begins, it starts over.
- The forecast follows the eight weeks that last passed the export age, less any that a change of ages has excluded. It knows nothing of weather, or of fruit that's yet to be tagged.
- The page is in English only.

## Stet's parts

It uses the look, data_table, sortable, uploads, icons, dialog, toasts, menus, tooltips and shortcuts. It leaves out tabs, since each screen has its own address; combobox, since fields and colors are few enough to show all at once, a tap away; and extra/undo, which keeps whole copies of a document and could erase another tab's counts. There's no part for charts, so the drawings are its own.
