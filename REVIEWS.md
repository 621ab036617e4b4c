# Reviews

## 2027-01-08, of b289f63

One small bug. I found no wrong marking, no unearned credit and no panic.

### What I tried

All of it was on the built page, in Chromium.

- 677 sites, played by pointer in two tabs with hints, resets, replays and reloads. A model that I wrote apart agreed on every verdict, card, count, fading plant, credit, opening hint and next skill. Each named habit explained the most bands, and each reset put the drawings and cards back as they were on arrival.
- Storage that was really full, damaged saves, a frozen tab, and going back to a page that was out of date.
- 50 saves from the page before resets, which opened as they were and reset to their opening hints. Saves from the page with five skills, and a rollback to it.
- Double clicks and taps wherever one of the coach's buttons takes another's place, a held Enter, a drag out of the drawing, and "Start over" from a later page of the notebook.
- The labels of 240 bands at 1280 and 390 px, none of which touched a record's line. A drill of 5,000 sites, which opened in under a second.

### Bugs

**1. A finger can't show a week's water before the run.** This is minor, and doesn't affect the marking.

- Input: on a touch screen (emulated, at 390 and 1024 px), open any site. Tap or hold the record in August, or slide a finger along it from April to August.
- Right answer: that week's reading shows, and its water is on the bank. README.md says "To see a week's water on the bank, point at the record". A mouse at the same place shows week 24 or 25, and a phone has no arrow keys.
- What happened: a tap or a hold left it on week 1. A slide showed weeks 6 and 7, and then jumped back to week 1 and stayed there, with the finger still moving along the record.

### For the owner to decide

These break no rule in README.md, but each could hurt a learner.

1. **Half a meter too far at each end can wipe a learned skill.** I drew the right plan, but with the band for "all of its widest ground" one plant too long at each end. At 100 sites that weren't built against the average, that took a learned skill to nothing 71 times, and 65 of those were "Look past the average". The same band half a meter short at each end holds. Should one plant lost at each end be a slip?
2. **The wrong habit is sometimes named.** Of 177 misses by learners with one known habit, 5 were put down to another, and 2 of those wiped the other skill.
3. **A guess can still earn a credit.** Reading one edge and guessing the length filled the ground at 26 of 139 spring flood sites, and 23 of 85 summer low sites. Sites keep coming, so she could learn either skill without reading the edge that it's about.
4. **Opening a second tab can erase a drill that was never saved.** With storage full from the start, I played three sites, freed the space and opened another tab. The first tab went to a new site 1 with an empty notebook, and its notice went away. Nothing said that her work had gone.
5. **A rollback to the page with five skills loses the drill.** That page warns her, and keeps the old text under `waterline.unread`. But once she has drawn a band there, today's page doesn't bring her drill back, or say that a copy exists.
6. **A late click on "Skip to the end" can leave the site.** At 1280 px, "Next site" appears over a quarter of that button when the season ends. A click there a quarter of a second late opened the next site, and the debrief can't be seen again. Double clicks are safe.
