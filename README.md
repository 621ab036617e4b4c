# Planting by the Waterline

An adaptive drill that teaches wetland crew leaders to place plants on a slope by reading a season of water levels. It's a web page with no server, written in Stet. Stet's pages are experimental, and this one has only been tried in Chromium.

    stet run --watch    # serves the page, and prints its address
    stet prove          # proves the claims
    stet test           # runs the tests, some of which need Chromium
    stet release        # writes the site to site/dist

## Using it

Each site has a water record and a cross section, drawn on one gauge, and three plants. Choose a plant, and drag along the bank to mark its band. The arrow keys and the buttons by the drawing do the same. Then run the season, and watch the names hold or fade.

If plants die, the drill names the habit that best explains it, and builds the next site so that the habit fails. It knows five: trusting the average level, overlooking the spring flood, missing the summer low, fearing the highest water, and forgetting that a hollow stays wet. Avoiding each one is a skill. Progress is kept in the browser.

The plants are invented, and are labeled as practice species. The sites are invented too, and the model is simple: outside a hollow, the water table is level with the river.

## The rules

- **Marking.** A week is a flood if the water is above a plant's ground, and a drought if it's below the tips of its roots. A plant dies if either goes on for more weeks in a row than its card allows. A hollow has its own record, which is always shown. A site is held if every plant in all three bands lives. Bands may overlap, and can't be drawn narrower than the card asks.
- **Diagnosis.** A habit explains a band that lost two or more plants, and would have lost none if the water had been as that habit sees it. The drill names a habit that explains the most bands. A miss that no habit explains isn't pinned on one.
- **Hints** have three levels: where to look, a count of the band's hard weeks, and the living ground itself. After a habit is caught, its next site opens with at least the second. Each success takes one level away. She can ask for more at any time.
- **Skills.** A skill is learned after two fresh sites that were built for it are held with no hint. It goes back to nothing if its habit is the one named for a later first try. Another habit that also explains that miss keeps its skill. The drill stays with a skill until a site is held unaided or another habit shows, and otherwise the unlearned skills take turns. A site can't be skipped.

## What's proved

- Every site has a plan that the marking accepts (`site.stet`).
- A plan is accepted exactly when each band is wide enough and all of its plants survive by the rule above, on that site's own record and tolerances (`bank.stet`, `site.stet`).
- A skill rises only when the first run at a site built for it is accepted with no hint. Such a run is always counted, a replay changes no skill, and a site's hints and runs are never forgotten while she's on it (`drill.stet`).
- A plan that works is never blamed on a habit, and nobody is blamed for a hollow that isn't there (`diagnosis.stet`).
- After a habit is caught on a first try, the next site comes with a hint, and refuses the plan that the drill's model of that habit would make (`drill.stet`, `builder.stet`). That plan takes the middle of the ground that the habit thinks is best, so a real person with the habit could still get lucky.
- Each success on a first try lowers that skill's opening hint by a level, down to none (`drill.stet`).
- "Start over" erases nothing until it's confirmed (`app.stet`).

The builder proposes random sites, and the workable answer and the habit's failure are checked on every one. That its search ends is only tested: for each habit, at least a tenth of the tries pass.

## What's only tested

- That the drawings, cards, counts and words show the same figures that the marking uses, and that no help shows without a saved hint.
- That the diagnosis picks the right habit among several. It's tried on plans worked by hand and on simulated learners, and hasn't been tried on real ones.
- That a new site differs from the last, has room to spare, and has no ground exactly level with a reading.
- The order of the skills, dragging, touch, keys, playback, reloads, two tabs, damaged or full storage, and fitting a phone.

Someone who edits the browser's storage can read a site's answer or change her own skills.

## The code

`site/src/rules` has the rules, with no vars or views. `session.stet`, `pencil.stet`, `season.stet` and `help.stet` hold the page's state, and `site/src/views` draws it.

The page uses Stet's look, icons, dialog and data table. It leaves out `widgets/range_slider`, because a band can be absent, has a least width, slides as a whole and is drawn on the slope itself. It leaves out `widgets/tabs` for choosing a plant, because the three cards are meant to be compared side by side.

A saved site names its species, and is checked against their tolerances as it loads. So changing a tolerance in `species.stet` can make a saved drill unreadable, which starts it over. Add a new species instead.
