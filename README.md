# Planting by the Waterline

This drill teaches a new wetland crew leader to look at a bank and a record of its water levels, and know where each plant will live. She marks a band for each of three plants, and watches the water rise and fall. If plants die, the drill names the habit behind the miss, and builds her next site so that the habit fails.

The plants are invented, and are labeled as practice species. The sites are invented too, and the model is simple: outside a hollow, the water table is level with the river.

It's a web page with no server, written in Stet, and it keeps her progress in the browser. Stet's pages are experimental, and this one has only been tried in Chromium.

## Work your first site

Run this in the project's folder, and open the address that it prints.

    stet run --watch

The page shows a water record and a cross section on one gauge, and a card for each plant. Your first site is random, but these steps work at any first site.

1. Point at the record to see that week's water on the bank. You can also tap it, slide a finger along it, or tab to it and use the arrow keys.
2. Press "Take a hint". The coach says "Hint: Look past the average".
3. Press "More help" twice. Each plant has a lane under the bank, and boxes there now show where it can live.
4. In each lane, drag from one end of the widest box to the other. That marks the plant's band. You can also choose a plant's card, and then drag along the bank, or use the arrow keys or the buttons by the drawing.
5. Press "Run the season", and watch the names on the slope. The coach then says "Every name held", and ends with "With a hint, it doesn’t count yet. The next site has none."
6. Press "Next site", and try it without the boxes.

To find a band yourself, read its two edges from the record. Say that a plant survives 4 weeks of flood and 10 of drought, and its roots reach 60 cm down. If the river stands at 110 cm for 8 weeks of spring, the plant needs ground at 110 cm or more. If the river then stays at 60 cm for 14 weeks, the roots have to reach that, so it needs ground at 120 cm or less.

## The rules

### Marking

- A week is a flood if the water is above a plant's ground, and a drought if it's below the tips of its roots. A plant dies if either goes on for more weeks in a row than its card allows. A hollow has its own record, which is always shown.
- A band holds if it covers what its card asks and every plant in it lives, and a site is held if all three bands do. Bands may overlap.
- Two cards ask for a width, and their bands can't be drawn narrower. The other asks for "all of its widest ground". Its band has to lie in the plant's widest stretch of living ground, and leave out at most 0.5 m at each end. That band can be drawn as narrow as 1 m, and nothing gives the stretch's length before the third hint or a run.
- That stretch is at least 3 m, and at least 1 m wider than any other. The site's habit gets it wrong: marking the widest stretch that the habit trusts loses two plants or more.

### Habits

Avoiding each of these six habits is a skill. The first four misread each year, and a hollow's record, by its own figures.

| Habit | How it sees the water |
|-|-|
| Trusting the average level | It's at its mean all season. |
| Overlooking the spring flood | No week before June is above June's lowest reading. |
| Missing the summer low | No week after June is below June's lowest reading. |
| Fearing the highest water | It's at its peak all season. |
| Forgetting that a hollow stays wet | A hollow follows the river's record. |
| Trusting the latest year | There's only year 3, so this explains nothing at a one-year site. |

A habit explains a band that lost two or more plants, and would have lost none if the water had been as that habit sees it. But on any card, a band that loses only its first and last plants, with at least one alive between them, is a slip. No habit explains a slip, or a band that lives but falls short. The drill names a habit that explains the most bands, and names none if no habit explains any.

### Skills and hints

- Her first run at a site is her first try, and later runs there are practice. Holding a site on her first try, with no hint, earns a credit for the skill that it was built for, up to two. A skill with two credits is learned, and she's ready for planting season once all six are learned.
- A skill goes back to nothing just when its habit is named for a first try, and either explains more bands than any other or is the one that the site was built for. Even if it keeps its credits, the notebook, the next site and its hint follow the named habit.
- The drill stays with a skill until a site is held unaided or another habit shows, and otherwise the unlearned skills take turns. A site can't be skipped, and no river record repeats another in the drill.
- Hints have three levels: where to look, a count of the band's hard weeks, and the living ground itself. She can ask for more at any time. After a habit is caught, its next site opens with at least the second, and each success takes one level away.

### Three-year sites

- A site for "Plan for wet and dry years" has one bank and three years of 30 weeks, with a tab for each. Every other site has one year. A hollow has a record for each year.
- Living ground is where a plant survives all three years, and winter ends any flood or drought. A card counts each plant once, by its first death, in order of year, drowned before dried out. A hint's count gives its year, which is the earliest on a tie and none for zero weeks, and its weeks are numbered only on that year's record.
- No one year is enough. For the plant that needs all of its widest ground, marking the widest stretch that any single year allows loses two plants or more, and no plan that holds would also hold on one year alone.
- Any year may be the wettest or the driest, and at least one has a new shape: the river's highest four weeks in a row start after May, or its lowest four end before June.
- "Run the seasons" plays all 90 weeks within 15 seconds, and the record and the date follow. After that, choosing a year goes to the same week of it, so the plants always agree with them.

### Looking, drawing and resetting

- A site opens on its first plant, at week 1 of its latest year. Looking at another week or year is no hint, and moves no band.
- Before the run, a tap or a slide on the record shows the week under her finger, on the record and on the bank. That week stays until she picks another, runs, resets or moves on.
- While she plants, a stroke that starts within 16 px of the ground's line draws, however steeply it goes. A swipe up or down from well clear of that line, or on the record, scrolls the page and changes no band or week. A pinch always zooms.
- For half a second after a run ends by itself, the coach's buttons take no click or tap, since they appear where "Skip to the end" was. There's no wait for the keys, or after she skips, though a double click on that button only skips.
- "Reset site" is there while she plants and once the verdict shows, and doesn't ask first. It puts the site back as it opened, with no bands or verdict and just the hint that it opened with. Further hints come one at a time from there.
- A reset never changes the site, her skills or her notebook, and doesn't make the site fresh. After a hint it still earns no credit, and after a run it's still practice and "Next site" stays. The coach's last line says so.
- A reset takes the bands, the verdict and the hints from her other tabs too. Each keeps its own plant, year and week, except that one which showed the verdict may go to week 1 of the latest year.

### When the browser can't save

If the browser holds an earlier save, even one that can't be read, a hint or a run that can't be saved doesn't happen. The page says that they're paused until saving works, even after a reset, and then the same buttons work again. Meanwhile she can draw bands, reset and go to the next site. A browser with no save at all goes on, with a notice. A reload goes back to the last save.

If a tab couldn't save, and what the browser holds then changes, this table says which drill the tab goes on with.

| The browser now holds | The tab's drill has been saved before | It was never saved |
|-|-|-|
| A drill with work in it | The browser's | The browser's |
| A drill at site 1 with no band, hint or run | The browser's | Its own |
| Nothing, since the storage was cleared | A new one | Its own |
| A save that can't be read | Its own | Its own |

A drill that wins is saved, and every tab shows it. If there's no room yet for one that was never saved, its tab tries again each second while it's in view. A tab whose work gives way says "Work that couldn’t be saved has been lost." until her next step there.

### Opening a saved drill

- A saved drill is checked on every load, for a workable answer, for ground to fill that's plainly the widest, for a habit that loses two plants of a band there, and for the years that its skill calls for, with no one of three being enough. If it's refused, the page says so and offers a new drill. Once she begins that, the old text is kept under `waterline.unread`.
- Older saves open as they were. A site with three widths keeps them, and is marked by them. A drill with five skills keeps those, its notebook, site, bands, hint and next site's skill, and starts the sixth at nothing. A try that an older page marked keeps its notebook entry, its credits and its next site, and if its debrief now differs, the coach says so.

## Limits

- One edge and a guessed length can still hold a site for the spring flood or the summer low, and earn a credit. The best guess, 3 m, filled the ground at about 3 in 10 of those sites.
- The wrong habit is sometimes named, and can cost that habit's skill: of 177 misses by simulated learners with one known habit, 5 were put down to another, and 2 of those wiped its skill.
- The coach can say that a band "would have held" when its plants would have lived, but it would still have fallen short of its card.
- The third hint gives a screen reader nothing new, since no words say where the living ground is.
- Tablets and sideways phones, from 736 to 844 px wide, get lanes of 11 or 12 px and labels of about 8 px, so a tap can land in the next lane and replace that plant's band.
- From 736 to 750 px wide, a three-year site spills out of its panel once it's run.
- On an upright phone, a run and a new site both open with the water record off the screen.
- Choosing enough "Rows per page" to show the whole notebook takes that control away until a reload.
- If a tab is partway through a run and next hears of another site that already has three bands, as a frozen tab can, it chooses the first plant that would miss there.

## What's proved

The proofs are about the rules. That the page hands them the right band, year and week, draws their answers and saves them is only tested.

**Marking**

- Every site has a plan that holds, and a plan holds exactly when the rules above say so, by that site's own records. Ground to fill has the length and the lead that they give, and its band can be as narrow as 1 m.
- The living ground is exactly where a plant survives, and a whole band lives just when it lies inside one stretch of it. A band is said to leave ground bare just when it should fill the widest stretch, and lives but doesn't.
- The plants that have faded by a given week are exactly those in the band that have died by then.
- A count is of the longest flood or drought that any plant in the band meets, from the earliest year on a tie. The whole band lives just when both counts are within their limits.

**Diagnosis**

- Each habit sees the water as the table says, and explains a band exactly by the rule below it. A habit is named exactly when one explains a band, and no other explains more.
- A plan in which every plant lives is never blamed on a habit. Nobody is blamed for a hollow that she didn't plant in, or for trusting the latest year at a one-year site.

**Skills and hints**

- A skill gains a credit, is learned and goes back to nothing exactly by the rules above, and the drill is complete just when all six are learned. No skill falls if every band either lives whole, or would with half a meter off each end.
- Every first try is counted in her skills, her opening hints, her notebook and the choice of her next site. Nothing else changes those, so a replay doesn't.
- Each success on a first try lowers that skill's opening hint by a level, down to none, and asking for help raises the hint by one, up to the third. After a habit is caught, the next site is built for it, and opens with at least the second hint. After an unaided success, the drill goes to another unlearned skill if there is one, and after a hinted one or a miss that no habit explains, it stays.
- A save with five skills keeps each one's credits and hint, and starts the sixth with neither.

**New sites.** These hold because the builder checks each random site as it runs, and tries another until one passes.

- No river record repeats another at its site, or at an earlier site in the drill.
- Planting as the site's habit would loses plants, and is put down to that habit. No plan that holds would also hold with the water as the habit sees it.
- Exactly one card asks for all of its widest ground, and the habit gets that ground wrong. A site has three years just when it's for the sixth skill, and then no one year is enough.
- Against the average, the highest water or the hollow, every plan that holds has a band that the habit says would die. The proof asks the code which habits those are, so it wouldn't notice if one were left out.

**Working at a site**

- Each site that she moves on to opens with no bands. While she's there, the site and its skill stay the same, and its hints and runs are never forgotten. She can't leave before a run, and always can after one.
- No drag or nudge makes a band narrower than its card allows. Placing a band keeps it as given and changes nothing else, unless it's too narrow or a verdict is showing, when nothing changes. Only placing and resetting change the bands, and neither they nor the hint can change while a verdict shows.
- A reset leaves no band and no verdict, shows the hint that the site opened with, and changes nothing else.
- "Start over" erases nothing until it's confirmed.

### Where the proofs stop

- A fresh record differs in at least one reading. Nothing says how different a site looks, or that its answer lies elsewhere. "Start over" forgets the earlier records, and an older save may know only those from its current site on.
- It's proved that only nine functions of `session.stet` can write to the browser's storage, but not what they write.
- The rules for skills and for staying on a site bind every method of `Drill`, including any that's added later. They don't bind code that replaces the whole drill, or a plain function added to `drill.stet`.
- The proofs take what's saved on trust. Someone who edits the browser's storage can read a site's answer or change her own skills.

## What's only tested

- The builder's search ends on generated seeds, and at least a tenth of its tries pass for each habit. Its sites have room to spare, and no ground that's exactly level with a reading. Each year is the wettest, and the driest, at a fifth of the sites or more. What counts as a new shape is tested too.
- The drawings, boxes, fading plants, cards, counts and words show the values that the rules give. No help, nor the length of the ground to fill, shows before its hint or a run. Every year's records can be seen with no hint, and looking changes nothing.
- Which habit is named when several explain equally many bands is tried on plans worked by hand and on simulated learners, but not on real ones.
- Tests cover the order in which unlearned skills take turns, the count of learned skills, and when the page calls a run practice or says that a skill stands.
- The rules for a browser that can't save are tried on random sessions in two tabs. No button but "Start over" wipes her progress, and opening the page never writes over a saved drill. The sites that follow a lost save are new to her, since each one's seed is drawn when she moves on.
- Older saves open as they were, and a reset finds their opening hint from the notebook. A first site has no bands, and a reset puts back the chosen plant, the year, the week and the focus.
- The roots' label is off the records' lines, the counted weeks' numbers and the ground's label, and stays on its own line where there's room. A card's lines break only between counts.
- Tests cover the six steps above, dragging, touch, keys, playback, a late skip, reloads, two tabs, damaged storage, fitting a phone, and the size and spacing of labels. Touch is emulated, and hasn't been tried on a real screen. That a pinch zooms, the contrast of faded names and the color of the notebook's table were only checked by hand.

## The code

    stet prove      # proves the claims
    stet test       # runs the tests, some of which need Chromium
    stet release    # writes the site to site/dist

| In `site/src` | What's there |
|-|-|
| `rules/` | The rules and their claims, with no vars or views. Start at `drill.stet`. |
| `session.stet` | The saved drill, which the tabs share. `rules/saving.stet` says whose work wins. |
| `pencil.stet`, `preview.stet`, `help.stet` | The band that she's drawing, the week that she's looking at, and the help on show. |
| `season.stet`, `late_skip.stet` | Playback, and the wait after it. |
| `views/` | What's drawn. `scale.stet` has the measurements, and `labels.stet` keeps labels apart. |
| `driver.tests`, `rules/samples.tests` | The steps, sites and plans that the tests share. |

The page uses Stet's look, icons, dialog, data table and, for the years, tabs. It leaves out `widgets/range_slider`, because a band can be absent, has a least width, slides as a whole and is drawn on the slope itself. It leaves out `widgets/tabs` for choosing a plant, because the three cards are meant to be compared side by side.

Two kinds of change can cost a learner her drill.

- A saved site is checked against its species' tolerances and its habit. So changing a tolerance, what a habit sees or a check in `traps.stet` can make it unreadable, and `stet check` stops that until it's accepted. To get another tolerance, add a species.
- Rolling back to a page with five skills starts every drill over, and once she has worked there, this page neither restores her drill from `waterline.unread` nor mentions it. A page with six skills but no reset can read today's saves, but shows any hint that a reset had put away.
