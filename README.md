# Banana Ribbon Count

A tally for a banana packing shed. Each young bunch gets a ribbon in the color of its week. As the bunches come in, this page turns each color back into a week, takes the bunch off those that were tagged, and shows which fields still hide overdue fruit.

It's written in Stet, whose pages are experimental, and it has been tried only in Chromium.

    stet run --watch    # serves it at http://127.0.0.1:8080
    stet test
    stet prove
    stet release        # writes site/dist, for a host that answers every path with index.html

## Using it

The page opens on a sample farm, halfway through a packing day. To see it ask a question, choose La Loma and tap the ribbon that's 10 weeks old.

- **Shed.** Tap the field, and then a ribbon for each bunch. To reject that bunch, tap a reason next. The truck fills with today's order, above a list of what to cut for the rest. The keyboard works too.
- **Search.** See each field's overdue ribbons, print them for the cutters, and write off what they can't find.
- **Forecast.** See the bunches and boxes that are likely in each of ten weeks.
- **Ledger.** See the account of every field and week, record tagging, and report a loss from a row's menu.
- **Log.** See each day's harvest and losses, and take back a mistake that Undo can't reach.
- **Farm.** Set the fields, the colors and the export ages, and download or restore a backup.

For a real farm, press **Start your own**, add the fields, match the colors, and record the tagging of the weeks that are now hanging.

## The rules, and what's proved

The rules are in site/src/rules, the state is in site/src/station.stet, and the screens are in site/src/views.

**For every field and week, the bunches tagged equal those harvested, lost and still hanging, with any excess flagged.** It's proved that the ledger's figures are the sums of what was recorded, that they balance, and that a row has the status Excess just when more has gone than was tagged. It's proved that a counted tap adds one bunch and Undo takes back one, with no other count changed. That rejecting a bunch keeps the count is only tested.

**A color that could mean two unfinished weeks prompts a question.** Each button stands for its color's week that's nearest to cutting age. It's proved that a tap asks, and counts nothing, just when the field has another unfinished week of that color that isn't ruled out as too young, and that every such week is offered. Choosing each button's week is only tested.

**Overage bunches never count toward the export order.** It's proved that the export count is exactly the day's unrejected bunches of export age, that its boxes are rounded down, and that the bunches an order needs are rounded up.

These are proved as well:
- The search list has every overage week with fruit hanging, and no other.
- No line of the cutting plan asks for more than is hanging or for fruit of the wrong age, and together they ask for no more than is wanted. That it asks for enough, oldest first, is only tested.
- For each field and week of tagging, the forecast promises no more than is hanging, and only at export age. The figures within those limits are only tested.
- The step that swaps in another farm runs only after the person has confirmed.

What the screens draw, the forms, saving, backups and the turning of dates into weeks are only tested.

## Where the brief was silent

- **How young a bunch could a color mean?** By default, any age. With a short cycle, such as eight colors, nearly every tap would then ask, so a farm can rule out fruit under an age that it chooses.
- The button's own week is offered even when it's finished. Otherwise one overage bunch too many would be put down, unasked, to a young week. An excess is always counted and flagged, and never refused.
- A farm starts with twelve colors, and exports at 9 to 11 weeks. Ages go up on Mondays, by the device's clock. Fruit that's too young doesn't count toward the order either. A change of ages applies to today's bunches too.
- A rejected bunch counts as harvested. One that's also overage is tallied as rejected.
- Boxes are estimated from the boxes per bunch that are given with the order. An order lasts for one day, and Undo reaches that day's last 30 bunches.
- The forecast follows the eight weeks that last passed the export age. It knows nothing of weather, or of fruit that's yet to be tagged.
- Records stay in one browser, which allows about 5 MB. Twenty fields would use roughly 0.7 MB a year. The page says so if a save fails.
- The page is in English only.

## Stet's parts

It uses the look, data_table, sortable, uploads, icons, dialog, toasts, menus, tooltips and shortcuts. It leaves out tabs, since each screen has its own address; combobox, since fields and colors are few enough to show all at once, a tap away; and extra/undo, which keeps whole copies of a document and could erase another tab's counts. There's no part for charts, so the drawings are its own.
