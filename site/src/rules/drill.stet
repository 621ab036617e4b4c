// The whole state of the drill. Only the methods here can change it, and the claims on the type
// bind every one of them, including any that's added later.
import json { Json }
import ./bank { Band, Record, is_nearly_right }
import ./builder { build_site }
import ./diagnosis { bands_explained, diagnose, has_rival }
import ./habit { Habit }
import ./progress { Hint, Outcome, Progress, stronger, takes_in }
import ./site { Plan, Site, Slot, order_count }
import ./traps { suits_a_saved_site }
import ./years { needs_every_year }

// A band for each order that has been given one so far.
pub type Draft = List<Band?> where it.size == order_count

// A line of the notebook, for the first try at a site.
pub data Entry { key number: Int, site_name: Text, focus: Habit, outcome: Outcome }

pub type Drill {
  // What this site was built from.
  seed: Int,
  pub readonly number: Int,
  pub readonly site: Site,
  pub readonly focus: Habit,
  // Her credit goes by the strongest hint that she has had here. What she sees is `hint_on_show()`,
  // which is the same unless a reset has left a weaker one on show.
  pub readonly strongest_hint: Hint,
  weaker_on_show: Hint? = none,
  // The hint that a reset goes back to. An older save has none, so read `opening_hint()`.
  opened_with: Hint? = none,
  pub readonly bands: Draft = [none, none, none],
  // How many times the season has been run at this site, and whether that's so of these bands.
  pub readonly runs: Size = 0,
  pub readonly is_marked: Bool = false,
  pub readonly progress: Progress,
  pub readonly next_focus: Habit,
  pub readonly notebook: List<Entry> = [],
  // The river's records at each site that she has left, so that none is set again.
  past_rivers: List<Record> = [],
}
  claim if @is_marked { @runs > 0 }
  claim if @weaker_on_show is some(weaker) { weaker.level < @strongest_hint.level }
  claim suits_a_saved_site(@focus, @site)
  claim @site.bank.has_three_years() == (@focus == :latest)
  claim if @site.bank.has_three_years() { needs_every_year(@site) }
  claim every method { credit_is_earned(old self, self) }
  claim every method { credit_is_lost_fairly(old self, self) }
  claim every method { near_miss_costs_nothing(old self, self) }
  claim every method {
    if old @runs == 0 and @runs > 0 {
      is_counted(old self, self)
    } else {
      counts_for_nothing(old self, self)
    }
  }
  claim every method {
    stays_on_site(old self, self) or moves_to_fresh_site(old self, self)
  }
  claim every method except [place, reset] {
    if @number == old @number { @bands == old @bands }
  }
  claim every method { verdict_stands(old self, self) }

pub Drill is Json {
  is_saved = true
  strongest_hint as "hint"
  weaker_on_show as "lesser_hint"
}

// A skill rises only by one, when the first run at a site built for it holds with no hint.
spec fn credit_is_earned(was: Drill, now: Drill) -> Bool {
  every habit: Habit {
    if now.progress.skill(habit).credits > was.progress.skill(habit).credits {
      now.progress.skill(habit).credits == was.progress.skill(habit).credits + 1
        and habit == was.focus
        and was.strongest_hint == :unaided
        and was.runs == 0
        and now.runs == 1
        and was.plan() is some(plan)
        and was.site.accepts(plan)
    }
  }
}

// A skill falls only when its habit is named for a first try, and either explains more bands than
// any other or is the one that the site was built for.
spec fn credit_is_lost_fairly(was: Drill, now: Drill) -> Bool {
  every habit: Habit {
    if now.progress.skill(habit).credits < was.progress.skill(habit).credits {
      was.runs == 0
        and now.runs == 1
        and was.plan() is some(plan)
        and not was.site.accepts(plan)
        and diagnose(was.site, plan) == habit
        and bands_explained(habit, was.site, plan) > 0
        and (habit == was.focus or every other: Habit {
          other == habit
            or bands_explained(other, was.site, plan) < bands_explained(habit, was.site, plan)
        })
    }
  }
}

// Someone who read the water to within half a meter at the ends of every band keeps her credits.
spec fn near_miss_costs_nothing(was: Drill, now: Drill) -> Bool {
  plan = was.plan() else return true
  is_near_miss = every slot in 0..order_count {
    was.site.bank.holds(was.site.orders[slot].species, plan[slot])
      or is_nearly_right(was.site.bank, was.site.orders[slot].species, plan[slot])
  }

  if is_near_miss {
    every habit: Habit {
      now.progress.skill(habit).credits >= was.progress.skill(habit).credits
    }
  }
}

// The outcome that she's shown for a first try is the one that her skills, her notebook and her
// next site go by.
spec fn is_counted(was: Drill, now: Drill) -> Bool {
  outcome = now.outcome() else return false
  plan = now.plan() else return false
  entry = Entry { number: was.number, site_name: was.site.name, focus: was.focus, outcome }
  now.notebook == was.notebook + [entry]
    and now.next_focus == now.progress.next_focus(was.focus, outcome)
    and takes_in(
      was.progress,
      now.progress,
      was.focus,
      outcome,
      is_doubtful(outcome, was.site, plan),
    )
}

spec fn counts_for_nothing(was: Drill, now: Drill) -> Bool {
  identical(now.progress, was.progress)
    and now.notebook == was.notebook
    and now.next_focus == was.next_focus
}

// A site can't be made fresh again, since its focus, hints and runs stay with it.
spec fn stays_on_site(was: Drill, now: Drill) -> Bool {
  now.number == was.number
    and identical(now.site, was.site)
    and now.focus == was.focus
    and now.past_rivers == was.past_rivers
    and now.runs >= was.runs
    and now.strongest_hint.level >= was.strongest_hint.level
    and now.opening_hint() == was.opening_hint()
}

// She leaves a site only after a run, and only for seasons that this drill has never shown her.
spec fn moves_to_fresh_site(was: Drill, now: Drill) -> Bool {
  was.runs > 0
    and now.number == was.number + 1
    and now.past_rivers == was.past_rivers + was.site.bank.rivers
    and (every river in now.site.bank.rivers { not now.past_rivers.has(river) })
    and now.focus == was.next_focus
    and identical(now.site, build_site(now.seed, now.number, now.focus, seen: now.past_rivers))
    and now.strongest_hint == now.progress.skill(now.focus).hint
    and now.hint_on_show() == now.strongest_hint
    and now.opening_hint() == now.strongest_hint
    and now.runs == 0
    and every band in now.bands { band is none }
}

// A verdict is only shown for a run that was counted, and what it's about can't change under it.
spec fn verdict_stands(was: Drill, now: Drill) -> Bool {
  if now.is_marked {
    now.bands == was.bands
      and now.strongest_hint == was.strongest_hint
      and now.hint_on_show() == was.hint_on_show()
      and now.runs == was.runs + if was.is_marked { 0 } else { 1 }
  }
}

pub fn Drill.new(seed: Int) -> Drill {
  claim every habit: Habit { result.progress.skill(habit).credits == 0 }
  claim identical(result.site, build_site(seed, 1, result.focus))
  claim result.hint_on_show() == :unaided and result.opening_hint() == :unaided

  focus = Habit.average
  site = build_site(seed, 1, focus)
  Drill {
    seed,
    number: 1,
    site,
    focus,
    strongest_hint: :unaided,
    opened_with: Hint.unaided,
    progress: Progress(),
    next_focus: focus,
  }
}

// This is none until every order has a band.
pub fn Drill.plan(self) -> Plan? {
  claim (result is none) == any slot in 0..order_count { @bands[slot] is none }
  claim if result is some(plan) {
    every slot in 0..order_count { @bands[slot] == plan[slot] }
  }

  [some(first), some(second), some(third)] = @bands else return none
  Plan.of([first, second, third])
}

// Whether nothing has been done in this drill, or only bands were drawn and a reset took them off.
pub fn Drill.is_untouched(self) -> Bool {
  @number == 1 and @runs == 0 and @strongest_hint == :unaided and @bands.all(band => band is none)
}

// Whether the bands were drawn after she'd seen this site's season run.
pub fn Drill.is_replay(self) -> Bool {
  @runs > if @is_marked { 1 } else { 0 }
}

pub fn Drill.hint_on_show(self) -> Hint {
  // She's never shown help that her credit doesn't take into account.
  claim result.level <= @strongest_hint.level

  @weaker_on_show else @strongest_hint
}

// The hint that was on show when she arrived. In an older save, a run may since have changed her
// skill's hint, so it's worked out again from the earlier sites in the notebook.
fn Drill.opening_hint(self) -> Hint {
  @opened_with else hint_after(@notebook.filter(entry => entry.number < @number), @focus)
}

fn hint_after(entries: [Entry], habit: Habit) -> Hint {
  var progress = Progress()
  for entry in entries { progress.record(entry.focus, entry.outcome) }
  progress.skill(habit).hint
}

// How the bands did, once they've been marked.
pub fn Drill.outcome(self) -> Outcome? {
  claim if not @is_marked { result is none }
  claim if @is_marked and @plan() is some(plan) { result == judge(@site, plan, @strongest_hint) }

  if @is_marked { judge(@site, try @plan(), @strongest_hint) } else { none }
}

fn judge(site: Site, plan: Plan, hint: Hint) -> Outcome {
  claim (result is :unaided | :hinted) == site.accepts(plan)
  claim (result == :unaided) == (site.accepts(plan) and hint == :unaided)
  claim every habit: Habit {
    (result == :missed(habit)) == (diagnose(site, plan) == habit)
  }

  if site.accepts(plan) {
    return if hint == :unaided { :unaided } else { :hinted }
  }

  if diagnose(site, plan) is some(habit) { :missed(habit) } else { :slipped }
}

fn is_doubtful(outcome: Outcome, site: Site, plan: Plan) -> Bool {
  outcome is :missed(habit) and has_rival(habit, site, plan)
}

// Does nothing if the band is narrower than its order, or the season has been run.
pub fn Drill.place(edit self, slot: Slot, band: Band) {
  spec is_allowed =
    not old @is_marked and band.last - band.first + 1 >= old @site.orders[slot].width
  claim @bands[slot] == if is_allowed { some(band) } else { old @bands[slot] }
  claim every other in 0..order_count { other == slot or @bands[other] == old @bands[other] }
  claim identical(self, Drill { ..old self, bands: @bands })

  if @is_marked or band.width() < @site.orders[slot].width { return }
  @bands[slot] = band
}

pub fn Drill.take_hint(edit self) {
  claim if not @is_marked {
    @hint_on_show().level == min(old @hint_on_show().level + 1, 3)
  }

  claim @strongest_hint.level == max(old @strongest_hint.level, @hint_on_show().level)
  claim identical(self, Drill {
    ..old self,
    strongest_hint: @strongest_hint,
    weaker_on_show: @weaker_on_show,
  })

  if @is_marked { return }
  next = stronger(@hint_on_show())
  if next.level > @strongest_hint.level { @strongest_hint = next }
  @weaker_on_show = if next == @strongest_hint { none } else { next }
}

pub fn Drill.run_season(edit self) {
  claim if old @plan() is none { identical(self, old self) } else { @is_marked }

  // `is_counted` says the rest of what a first try does, but takes `is_doubtful` at its word.
  claim if old @runs == 0 and @plan() is some(plan) and diagnose(@site, plan) is some(habit) {
    @progress.skill(habit).credits
      == if habit != @focus and has_rival(habit, @site, plan) {
        old @progress.skill(habit).credits
      } else {
        0
      }
  }

  plan = @plan() else return
  if @is_marked { return }
  if @runs == 0 {
    outcome = judge(@site, plan, @strongest_hint)
    @progress.record(@focus, outcome, is_doubtful: is_doubtful(outcome, @site, plan))
    @next_focus = @progress.next_focus(@focus, outcome)
    @notebook.push(Entry { number: @number, site_name: @site.name, focus: @focus, outcome })
  }

  @runs += 1
  @is_marked = true
}

// Lets her move her bands and run the same season again, for practice.
pub fn Drill.replant(edit self) {
  claim identical(self, Drill { ..old self, is_marked: false })

  @is_marked = false
}

// Gives her a clean sheet. Her hints and runs stay on record, so the site doesn't become fresh.
pub fn Drill.reset(edit self) {
  claim not @is_marked and every band in @bands { band is none }
  claim @hint_on_show().level == min(@opening_hint().level, @strongest_hint.level)
  claim identical(self, Drill {
    ..old self,
    bands: @bands,
    is_marked: false,
    weaker_on_show: @weaker_on_show,
  })

  // A skill rises only with no hint and no run, so clearing away what she saw can't earn her one.
  claim if old @hint_on_show() != :unaided or old @is_marked {
    @strongest_hint != :unaided or @runs > 0
  }

  opening = @opening_hint()
  @weaker_on_show = if opening.level < @strongest_hint.level { opening } else { none }
  @bands = [none, none, none]
  @is_marked = false
}

// A site can't be skipped, or she could wait for an easy one. Each takes a new seed, so that a
// drill which falls back to an older save doesn't set the same sites again.
pub fn Drill.move_on(edit self, seed: Int) {
  claim if old @runs == 0 { identical(self, old self) }
  claim if old @runs > 0 { @number == old @number + 1 and @seed == seed }

  if @runs == 0 { return }
  @seed = seed
  @number += 1
  @focus = @next_focus
  @past_rivers.extend(@site.bank.rivers)
  @site = build_site(@seed, @number, @focus, seen: @past_rivers)
  @strongest_hint = @progress.skill(@focus).hint
  @weaker_on_show = none
  @opened_with = @strongest_hint
  @bands = [none, none, none]
  @runs = 0
  @is_marked = false
}
