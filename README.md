# Planting by the Waterline

An adaptive drill that teaches wetland crew leaders to place plants on a slope by reading a season of water levels. It's a web page with no server, written in Stet. Stet's pages are experimental, and this one has only been tried in Chromium.

    stet run --watch    # serves the page, and prints its address
    stet prove          # proves the claims
    stet test           # runs the tests, some of which need Chromium
    stet release        # writes the site to site/dist

## Using it

Each site has a water record and a cross section, drawn on one gauge, and three plants. Two cards ask for a width, and one for all of its plant's widest ground. Choose a plant, and drag along the bank to mark its band. The arrow keys and the buttons by the drawing do the same. To see a week's water on the bank, point at the record, tap it or slide a finger along it, or tab to it and use the arrow keys. Then run the season, and watch the names hold or fade. Some sites have three years of records, and a tab for each. "Reset site" takes every band off, for a clean sheet at the same site.

If plants die, the drill names the habit that best explains it, and builds the next site so that the habit fails. It knows six: trusting the average level, overlooking the spring flood, missing the summer low, fearing the highest water, forgetting that a hollow stays wet, and trusting the latest year. Avoiding each one is a skill. Progress is kept in the browser.

The plants are invented, and are labeled as practice species. The sites are invented too, and the model is simple: outside a hollow, the water table is level with the river.

## The rules

- **Marking.** A week is a flood if the water is above a plant's ground, and a drought if it's below the tips of its roots. A plant dies if either goes on for more weeks in a row than its card allows. A hollow has its own record, which is always shown. A site is held if all three bands hold, and a band holds if it covers what its card asks and every plant in it lives. Bands may overlap, and can't be drawn narrower than a card's width.
- **Both edges.** On every new site, one card asks for "all of its widest ground" in place of a width. That plant's widest stretch of living ground is at least 3 m, and at least 1 m wider than any other. Its band has to lie in that stretch, and leave out at most 0.5 m at each end. It can be drawn as narrow as 1 m, and nothing gives the stretch's length before the third hint or a run. It's a plant whose ground the site's habit misjudges: marking the widest stretch that the habit trusts loses two plants or more. One edge and a guessed length can still hold. A site that was saved with three widths keeps them, and is marked by them.
- **Three years.** A site for "Plan for wet and dry years" has one bank and three years of 30 weeks, and every other site has one year. A hollow has a record for each. A plant has to survive all three, and winter ends any flood or drought. Living ground and the cards go by that. A card counts each plant once, by its first death, in order of year, drowned before dried out.
- **No one year is enough.** For the plant that needs all of its widest ground, marking the widest stretch that any single year allows loses two plants or more, and no plan that holds would also hold on one of the years alone. At least one year has a new shape: the river's highest four weeks in a row start after May, or its lowest four end before June. Any of the three may be the wettest or the driest, and no year's river record repeats another in the drill.
- **The year on show.** A site opens on year 3. Looking at another is no hint, and moves no band. "Run the seasons" plays all 90 weeks within 15 seconds, and the record and the date follow. Once they've been run, choosing a year goes to the same week of that year, so the record, the date and the plants always agree.
- **Diagnosis.** A habit explains a band that lost two or more plants, and would have lost none if the water had been as that habit sees it. But on any card, a band that loses only its first and last plants, with at least one alive between them, is a slip that no habit explains. The drill names a habit that explains the most bands. A miss that no habit explains isn't pinned on one, and no habit explains a band that lives but falls short. A try that an older page marked keeps its notebook entry, its credits and its next site, and if its debrief now differs, the coach says so.
- **Habits.** Trusting the average sees the water at its mean all season, and fearing the highest water sees it at its peak. Overlooking the spring flood sees no week before June above June's lowest reading, and missing the summer low sees no week after June below it. These four misread each year, and a hollow's record, by its own figures. Forgetting the hollow sees the river's record there. Trusting the latest year sees only year 3, so it explains nothing at a one-year site.
- **Hints** have three levels: where to look, a count of the band's hard weeks, and the living ground itself. At a three-year site, each count gives its year, which is the earliest on a tie and none for zero weeks, and its weeks are numbered only on that year's record. After a habit is caught, its next site opens with at least the second. Each success takes one level away. She can ask for more at any time.
- **Skills.** A skill is learned after two fresh sites that were built for it are held with no hint. It goes back to nothing if its habit is named for a later first try, and either explains more bands than any other or is the one that the site was built for. Otherwise it keeps its credits, though the notebook, the next site and its hint still follow the named habit. A habit that isn't named never loses its skill. The drill stays with a skill until a site is held unaided or another habit shows, and otherwise the unlearned skills take turns. A site can't be skipped. She's ready for planting season once all six are learned.
- **Touch.** While she plants, a stroke that starts within 16 px of the ground's line draws, however steeply it goes. From well clear of that line, a swipe up or down scrolls the page and changes no band. A pinch always zooms. Before the run, a tap or a slide on the record shows the week under the finger, on the record and on the bank, and is no hint. That week stays until she picks another, runs, resets or moves on, and a swipe up or down scrolls without picking one.
- **A late skip.** For half a second after a run ends by itself, the coach's buttons take no click or tap, since they appear where "Skip to the end" was. There's no such wait for the keys, or after she skips, though a double click on that button only skips.
- **Resetting.** "Reset site" is there while she plants and once the verdict shows, and doesn't ask first. It takes off the bands and the verdict, chooses the first plant, goes to week 1 of the latest year, where every site opens, and shows just the hint that the site opened with. Further hints come one at a time from there. It never changes the site, her skills or her notebook. Her other tabs lose the bands, the verdict and the hints too, and keep their own plant. One that showed the verdict may go to week 1 of the latest year, and the rest keep their year and week.
- **A reset doesn't make a site fresh.** She can't unsee a hint or a run, so after a hint the site still earns no credit, and after a run it's still practice and "Next site" stays. The coach's last line says so, where on her arrival it may have called the site fresh. A notice that hints and runs are paused stays until saving works.
- **Saving.** While the browser holds an earlier save, even one that can't be read, a hint or a run that can't be saved doesn't happen, and the page says so. She can still draw bands, reset the site and go to the next site, and the same buttons work as soon as saving does. A browser with no save at all goes on, with a notice. A drill that was saved with five skills keeps them, with its notebook, site, bands, hint and next site's skill, and starts the sixth at nothing.
- **Work that couldn't be saved** gives way if another tab saves, or the storage is cleared. The tab that held it then says "Work that couldn’t be saved has been lost." until her next step there. But a drill that was never saved doesn't give way to cleared storage, or to a drill that's at site 1 with no band, hint or run. It's saved in that one's place, and every tab shows it. If there's no room for it yet, its tab tries again each second while it's in view.

## Limits

- The wrong habit is sometimes named, and can cost that habit's skill: of 177 misses by simulated learners with one known habit, 5 were put down to another, and 2 of those wiped its skill.
- The coach can say that a band "would have held" when its plants would have lived, but it would still have fallen short of its card.
- The third hint gives a screen reader nothing new, since no words say where the living ground is.
- Tablets and sideways phones, from 736 to 844 px wide, get lanes of 11 or 12 px and labels of about 8 px, so a tap can land in the next lane and replace that plant's band.
- From 736 to 750 px wide, a three-year site spills out of its panel once it's run.
- On an upright phone, a run and a new site both open with the water record off the screen.
- Choosing enough "Rows per page" to show the whole notebook takes that control away until a reload.

## What's proved

The proofs are about the rules. That the page hands them the right band, year and week, draws their answers and saves them is only tested. The other gaps are under "Where the proofs stop".

**Marking** (`bank.stet`, `site.stet`, `strain.stet`)

- Every site has a plan that the marking accepts.
- A plan is accepted exactly when each band is wide enough, and all of its plants survive every year of that site's own records by the rule above. A band for all of the widest ground also has to reach to within 0.5 m of each end of that stretch.
- Ground that she's asked to fill is at least 3 m, and at least 1 m wider than the plant's other stretches. Its band can be as narrow as 1 m.
- A band is said to leave ground bare just when it should fill the widest stretch, and lives but doesn't.
- The living ground is exactly the ground where a plant survives. A whole band lives just when it lies inside one stretch of it.
- The plants that have faded by a given week are exactly those in the band that have died by then, in that year or an earlier one. None fades in a band that holds, and by the last week every dead one has.
- A count of hard weeks is of the longest flood or drought that any plant in the band meets in any year, and is from the earliest year on a tie. The whole band lives just when both counts are within their limits.

**Diagnosis** (`habit.stet`, `diagnosis.stet`)

- A habit explains a band exactly when the band lost two or more plants, they weren't just its first and last with living ones between, and it would have lost none on the same ground with the water as that habit sees it.
- A habit is named exactly when one explains a band, and no other habit explains more bands than the one that's named.
- A plan in which every plant lives is never blamed on a habit, and nobody is blamed for a hollow that she didn't plant in, or for trusting the latest year at a one-year site.

**Skills and hints** (`drill.stet`, `progress.stet`). A first try is her first run at a site, and a credit is one of the two successes that a skill takes.

- A skill gains a credit only when she holds a site built for it on her first try, with no hint. Then it always does, up to two.
- A skill is learned just when it has two credits, and the drill is complete just when all six are learned.
- A skill falls only when its own habit is named for a first try, and either explains more bands than any other or is the one that the site was built for. Then it always goes to nothing.
- No skill falls if every band either lives whole, or would with half a meter taken off each end.
- Every first try is counted, in her skills, her opening hints, her notebook and the choice of her next site. Nothing else changes those, so a replay doesn't.
- Each success on a first try lowers that skill's opening hint by a level, down to none. After a habit is caught, the next site is built for it, and opens with at least the second hint.
- After a hinted success or a miss that no habit explains, the drill stays with the skill. After an unaided success, it goes to another unlearned skill if there is one.
- A site where a hint has shown earns no credit. Asking for more help raises the hint by one level, up to the third.
- A drill that was saved with five skills keeps each one's credits and hint, and starts the sixth with neither.

**New sites** (`builder.stet`, `years.stet`, `drill.stet`). These hold because the builder checks each site, and tries another until one passes.

- Each of a site's river records differs from its others, and from those of every earlier site in the drill.
- The habit that a site is built against fails there. Planting as that habit would loses plants that it explains, and is put down to it. No plan that holds would also hold with the water as the habit sees it.
- Exactly one card asks for all of its widest ground. Marking the widest stretch that the habit trusts for that plant loses two plants or more.
- At a site that's built against the average, the highest water or the hollow, every plan that holds has a band that the habit says would die. The proof asks the code which habits those are, so it wouldn't notice if one of the three were left out.
- A site has three years just when it's for the sixth skill. There, the widest stretch that any single year allows loses two or more of the plant that has to fill its ground, and no plan that holds would also hold if one year were the whole record.

**Working at a site** (`drill.stet`, `gesture.stet`, `app.stet`)

- Each site that she moves on to opens with no bands. For a drill's first site, that's only tested.
- While she's on a site, the site and the skill that it tests stay the same, and its hints and runs are never forgotten. She can't leave before a run, and always can after one.
- No drag or nudge makes a band narrower than its card allows.
- Placing a band keeps it as given and changes nothing else, unless it's too narrow or a verdict is showing, when nothing changes. Only placing and resetting change a site's bands, and neither the bands nor the hint can change while a verdict shows.
- A reset leaves no band and no verdict, and shows the hint that the site opened with. It changes nothing else, so the site, her skills and her notebook stay, and a site where she has seen a hint or a run can't raise a skill. For a site that she reached before resets existed, finding that hint is only tested.
- "Start over" erases nothing until it's confirmed.

### Where the proofs stop

- A fresh record differs in at least one reading. Nothing says how different a site looks, or that its answer lies elsewhere. "Start over" forgets the earlier records, and a drill that was saved before they were kept knows only those from its current site on.
- A site for the spring flood or the summer low can still be held, and earn a credit, by someone who reads one edge and guesses the length. The best guess, 3 m, filled the ground at about 3 in 10 of 300 sites of each kind.
- That no button but "Start over" wipes her progress is only tested, and so is that opening the page never writes over a saved drill. It's proved that only nine functions of `session.stet` can write to the browser's storage, but not what they write.
- The rules for skills and for staying on a site bind every method of `Drill`, including any that's added later. They don't bind code that replaces the whole drill, or a plain function added to `drill.stet`.
- The proofs take what's saved on trust. Someone who edits the browser's storage can read a site's answer or change her own skills. If the browser can't save, a reload goes back to the last save.

## What's checked at run time

- The builder proposes random sites, and checks each for a workable answer, a stretch that's plainly the widest to fill, the habit's failure and an unseen record. For the average, the highest water and the hollow, it also checks for a plant that the habit can't place even by luck. For three years, it checks that no one of them is enough, and that one has a new shape.
- A saved drill is checked as it loads, for a workable answer, for ground to fill that's plainly the widest, for a site where its habit loses two plants of a band, and for the years that its skill calls for, with no one of three being enough. If it's refused, the page says so and offers a new drill. Once she begins that, the old text is kept under `waterline.unread`.

## What's only tested

- That the builder's search ends. It does on generated seeds, and for each habit at least a tenth of the tries pass.
- That the drawings, boxes, fading plants, cards, counts and words show the values that the rules give, and that no help, nor the length of the ground to fill, shows before its hint or a run.
- Which habit is named when several explain equally many bands. It's tried on plans worked by hand and on simulated learners, and hasn't been tried on real ones.
- That a drill which was saved with three widths, or with five skills and one year to a site, opens as it was.
- That a reset finds an older save's opening hint from its notebook, and puts back the chosen plant, the year, the week and the focus.
- That the roots' label is off the records' lines, the counted weeks' numbers and the ground's label, and that a card's lines break only between counts. The label stays on its own line where there's room, and at 1,800 sites it was never more than 32 cm from it.
- What counts as a new shape, and that each year is the wettest, and the driest, at a fifth of the sites or more. In 500 sites, each share was between 26% and 47%.
- That every year's records can be seen with no hint, and that looking changes nothing.
- That a site has room to spare, and has no ground exactly level with a reading.
- That a hint or a run which can't be saved is refused, so that a reload can't make its site fresh again. It's tried on random sessions in two tabs.
- That a drill which was never saved outlasts an empty one and is saved once there's room, and that a tab says so just when its work is lost. That's tried on random sessions in two tabs too.
- That the sites which follow a lost save are new to her. Each is built from a seed that's drawn when she moves on.
- The order in which unlearned skills take turns, the count of learned skills, and when the page calls a run practice or says that a skill stands.
- Dragging, touch, keys, playback, a late skip, reloads, two tabs, damaged or full storage, fitting a phone, and the size and spacing of labels. Touch is emulated, and hasn't been tried on a real screen. That a pinch zooms, the contrast of faded names and the color of the notebook's table were only checked by hand.

## The code

`site/src/rules` has the rules, with no vars or views. `session.stet`, `pencil.stet`, `season.stet` and `help.stet` hold the page's state, and `site/src/views` draws it.

The page uses Stet's look, icons, dialog, data table and, for the years, tabs. It leaves out `widgets/range_slider`, because a band can be absent, has a least width, slides as a whole and is drawn on the slope itself. It leaves out `widgets/tabs` for choosing a plant, because the three cards are meant to be compared side by side.

A saved site names its species, and is checked against their tolerances as it loads. So changing a tolerance in `species.stet` can make a saved drill unreadable, which starts it over. Add a new species instead. The site is also checked against its habit, so the same goes for a change to what a habit sees or to `Habit.fails_at`, which `stet check` stops until it's accepted. The page from before the sixth skill can't read what this one saves, so rolling back to it would start every drill over, and once she has worked there, this page neither brings her drill back from `waterline.unread` nor mentions it. The page from before resets can read it, and shows any hint that a reset had put away.
