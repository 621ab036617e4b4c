# Reviews

## 2027-01-08, of b289f63

One small bug. I found no wrong marking, no unearned credit and no panic.

### What I tried

All of it was on the built page, in Chromium.

- 677 sites, played by pointer in two tabs with hints, resets, replays and reloads. A model that I wrote apart agreed on every verdict, card, count, fading plant, credit, opening hint and next skill. Each named habit explained the most bands, and each reset put the drawings and cards back as they were on arrival.
- Storage that was really full, damaged saves, a frozen tab, and going back to a page that was out of date.
- 50 saves from the page before resets, which opened as they were and reset to their opening hints. Saves from the page with five skills, and a rollback to it.
- Double clicks and taps wherever one of the coach's buttons takes another's place, a held Enter, a drag out of the drawing, and "Start over" from a later page of the notebook.
- The labels of 240 bands at 1280 and 390 px, none of which touched a record's line. A drill of 5,000 sites, which opened in under a second.

### Bugs

**1. A finger can't show a week's water before the run.** This is minor, and doesn't affect the marking.

- Input: on a touch screen (emulated, at 390 and 1024 px), open any site. Tap or hold the record in August, or slide a finger along it from April to August.
- Right answer: that week's reading shows, and its water is on the bank. README.md says "To see a week's water on the bank, point at the record". A mouse at the same place shows week 24 or 25, and a phone has no arrow keys.
- What happened: a tap or a hold left it on week 1. A slide showed weeks 6 and 7, and then jumped back to week 1 and stayed there, with the finger still moving along the record.

### For the owner to decide

These break no rule in README.md, but each could hurt a learner.

1. **Half a meter too far at each end can wipe a learned skill.** I drew the right plan, but with the band for "all of its widest ground" one plant too long at each end. At 100 sites that weren't built against the average, that took a learned skill to nothing 71 times, and 65 of those were "Look past the average". The same band half a meter short at each end holds. Should one plant lost at each end be a slip?
2. **The wrong habit is sometimes named.** Of 177 misses by learners with one known habit, 5 were put down to another, and 2 of those wiped the other skill.
3. **A guess can still earn a credit.** Reading one edge and guessing the length filled the ground at 26 of 139 spring flood sites, and 23 of 85 summer low sites. Sites keep coming, so she could learn either skill without reading the edge that it's about.
4. **Opening a second tab can erase a drill that was never saved.** With storage full from the start, I played three sites, freed the space and opened another tab. The first tab went to a new site 1 with an empty notebook, and its notice went away. Nothing said that her work had gone.
5. **A rollback to the page with five skills loses the drill.** That page warns her, and keeps the old text under `waterline.unread`. But once she has drawn a band there, today's page doesn't bring her drill back, or say that a copy exists.
6. **A late click on "Skip to the end" can leave the site.** At 1280 px, "Next site" appears over a quarter of that button when the season ends. A click there a quarter of a second late opened the next site, and the debrief can't be seen again. Double clicks are safe.

## 2027-01-08, of f0a5005

Four small bugs, none of which touches the marking or her progress. I found no lost work and no panic. The code hasn't changed since the review above, so its findings stand, and I didn't try them again.

### What I tried

All of it was on the released page, in Chromium. Touch and screen sizes were emulated.

- A finger that traces the slope, pinches, pans, scrolls from a lane or lifts outside the drawing. The tab order, focus after each hint and run, and what a screen reader is given.
- 70 sites at nine widths from 320 to 1920 px, for labels that are cut off or overlap, and gauges out of line. Tablets, and phones on their side.
- Storage that the browser blocks, an unreadable save in full storage, and two unreadable saves in a row. Both old texts were kept.
- A reset under another tab's verdict, "Start over" under its playback, and putting the erased save back. Two first visits at once, and a stroke that's held while another tab moves on.
- 20 sites passed back and forth with the page from before resets. Each opened, and reset to the right hint.
- Sorting and paging the notebook. Three years of the widest bands, which played in 12.5 s, in 13.3 s on a processor slowed 6 times, and in 38 s on one slowed 20 times.
- 600 sites in ten drills, each of which held with its own answer, on the page and by a model that I wrote apart.
- README.md's gap on how different a fresh site is, at those sites. No two sites in a drill had river records that differed in fewer than 12 of 30 readings. Planting each species where it usually goes for that skill, without reading the record, held 10 sites, 6 of them hollows.

### Bugs

**1. A reset moves another tab's year and week, if that tab shows the verdict.**

- Input: run a three-year site, and open it in a second tab. There, slide "Week" to year 1, week 11. Press "Reset site" in the first tab.
- Right answer: the second tab stays on year 1, week 11. README.md says "Her other tabs lose the bands, the verdict and the hints too, and keep their own plant, year and week".
- What happened: it went to year 3, week 1. After choosing "Year 1" and sliding to year 2, week 16, it went to year 1, week 1. At a one-year site, week 16 became week 1. The plant was kept.

**2. A finger that drags along a steep bank draws no band.**

- Input: on a touch screen, choose a plant and trace the ground's line, starting where it rises by more than about 8 cm in half a meter. At one site, Levee Thorn's right band was 25.5–27.5 m, on ground at 116, 124, 132 and 142 cm.
- Right answer: the band is drawn, since the coach and README.md both say to "drag along the bank".
- What happened: no band was drawn, from either end. Where I watched for it, the page scrolled instead. Of 600 sites, 11 had a right band with such an end, and at 390 px each failed from that end. I also saw it at 1024 px. A level drag works.

**3. Choosing more rows takes away the notebook's "Rows per page".**

- Input: with 30 sites in the notebook, change "Rows per page" from 25 to 50.
- Right answer: all 30 show, and she can choose 25 or 10 again.
- What happened: all 30 showed, and the control vanished, dropping the keyboard's focus. A reload brought it back. It's the same with 26 and 45 sites.

**4. On a small tablet, a three-year site spills out of its panel once it's run.**

- Input: run a three-year site on a touch screen that's 736 to 750 px wide. An upright iPad mini is 744.
- Right answer: the cross section and the date stay inside the panel, as they do at 667 and 768 px.
- What happened: the cross section stuck out by 12 to 26 px, and at 744 px the panel's border ran through it and through "September". At 736 px the page was wider than the screen. It can all still be read.

### For the owner to decide

1. **The third hint gives a screen reader nothing new.** It adds only that "the boxes under the bank show the living ground", and no words say where they are. The figures and the second hint's counts are given in words. Should the living ground be too?
2. **"Would have held" can be said of a band that would still have missed.** I gave Mudspade 1 m, where year 3 alone would have asked it to fill 8.5 m. The coach said "Mudspade would have held if every year had been like year 3". Its plants would have lived, but README.md says that a band holds only if it also covers what its card asks.
3. **Tablets, and phones on their side, get the smallest drawings.** From 736 to 844 px, a lane is 11 or 12 px tall and the labels are about 8 px. A test asks for lanes of 24 px on an upright phone. A tap that lands in the next lane chooses that plant, and can replace its band with no undo.
4. **On an upright phone, the record is off the screen when it's needed.** At 390 by 664 px, "Run the seasons" and "Next site" both scroll the cross section to the top, with all of the record above it. So a new site opens without its name, its years' tabs or its water record in view.
