// Follows one message from frame to frame. Each job has a module of its own, and this one puts them
// in order and decides whether the message still has a stable period.

import ./baseline { Baseline }
import ./benefit
import ./can { Id }
import ./change { Change }
import ./counter { Counter, Step, follows }
import ./cycle { Cycle }
import ./declaration { Declaration }
import ./diary { Entry }
import ./doubt { Doubt, settling_frames }
import ./drafts { Drafts, Incident }
import ./episode { Episode, Finding, Irregular, delays_in, irregulars_in, longest_stall, lost_in }
import ./history { History, learning_frames }
import ./learner { Learner }
import ./rhythm { PartsPerMillion, Percent }
import ./tracker { Tracker }
import ./verdict { Plan, Previous, Verdict }
import ./waking
import ./wire { Time, Wait, Wire }

pub data Limits { tolerance_percent: Percent, drift_ppm: PartsPerMillion }

pub type Message {
  pub readonly limits: Limits,
  pub readonly declaration: Declaration?,
  pub readonly history: History,    // What has been heard of it.
  pub readonly previous: Previous,  // What the next verdict needs to know of the last frame.
  learner: Learner = Learner(),     // Finds its period.
  tracker: Tracker? = none,         // Its schedule, while it has a period.
  doubt: Doubt = Doubt(),           // How well it has kept that lately.
  baseline: Baseline = Baseline(),  // Finds drift.
  cycle: Cycle = Cycle(),           // Finds a wrong cycle, and follows a change of mode.
  pub readonly drafts: Drafts,      // Its episodes that aren't ready yet.
}
  claim if @tracker is none { @drafts.has_no_delay() and @doubt.frames == 0 }
  claim @drafts.entries.last() is some(entry) and entry.counter == @history.last_counter
  claim @history.recent.last()?.slot == 0
    and diary.are_frames_of(@history.recent, @drafts.entries, @drafts.entries.size)
  claim if diary.counts_normally(@drafts.entries) { @drafts.has_no_loss() }
  claim @tracker is none or @learner.evidence is not none
  claim @tracker is none or @declaration is not some(:event_driven)
  claim @learner.evidence is none
    or diary.shows_period(@drafts.entries, @learner.evidence, @limits.tolerance_percent)

// What the message turns out to have done, which settles what was held back in doubt.
type Ruling =
  | kept_schedule
  | found_schedule(Tracker)
  | changed_mode  // It took up a cycle time, and was given another before that was learned.
  | became_event_driven
  | stopped  // The run ended in a long silence. Its last period still counts what's missing.
  | lost_period

pub fn Message.new(
  id: Id,
  limits: Limits,
  declaration: Declaration?,
  stamp: Time,
  wait: Wait,
  reading: Counter?,
  wire: Wire,
) -> Message {
  Message {
    limits,
    declaration,
    history: History(stamp, wait, reading),
    previous: Previous(wait),
    drafts: Drafts(
      id,
      proof_only(Entry { position: wire.log.size - 1, wait, counter: reading, delay: none }),
    ),
  }
}

pub fn Message.period(self) -> Int? { @tracker?.schedule.period.length }

// Replaces any declaration that it has at the time `now`, and adds the episodes that end then to
// `out`.
pub fn Message.declare(
  edit self,
  expected: Declaration,
  now: Time,
  wire: Wire,
  edit out: List<Episode>,
) {
  claim @declaration == expected and @carries_on_from(old self)
  claim @limits == old @limits and @has_shown_period() == (old self).has_shown_period()
  claim if expected is :cyclic(_) {
    @period() == old @period() and out == old out
  } else {
    @period() is none
  }

  claim @drafts.accounts_for(old out, out) and @owns_up_to(old @period(), old out, out)
  claim if old @period() is none { delays_in(out) == delays_in(old out) }
  claim every episode in out {
    (old out).has(episode) or match episode.finding {
      :delay(_) => @has_shown_period()
      :loss(_) => not diary.counts_normally(@drafts.entries)
      else => true
    }
  }

  was_event_driven = @declaration is some(:event_driven)
  match expected {
    :event_driven => if not was_event_driven { @forget_period(now, wire, edit out) }
    :cyclic(cyclic) => {
      // Its bursts say nothing about a period that it keeps later.
      if was_event_driven { @learner.start_after(@history) }
      if cyclic.cycle_time != @declaration?.cycle_time() {
        @change_mode(cyclic.cycle_time, now, wire)
      }

      @cycle.note_late_declaration()
    }
  }

  @declaration = expected
}

// Takes the frame that was last added to `wire`, and adds the episodes that it ends to `out`.
pub fn Message.observe(
  edit self,
  stamp: Time,
  wait: Wait,
  reading: Counter?,
  wire: Wire,
  edit out: List<Episode>,
) {
  claim @drafts.id == old @drafts.id and @drafts.accounts_for(old out, out)
  claim @drafts.entries.last() is some(entry)
    and @drafts.entries == old @drafts.entries + [entry]
    and entry.position == wire.log.size - 1
    and entry.wait == wait
    and entry.counter == reading
    and if entry.delay is some(delay) { verdict.follows_from(delay, wait) }

  claim @limits == old @limits and (@has_shown_period() or not (old self).has_shown_period())
  claim every episode in out {
    if episode.finding is :loss(_) and diary.counts_normally(@drafts.entries) {
      (old out).has(episode)
    }
  }

  claim every episode in out {
    if episode.finding is :delay(_) { (old out).has(episode) or @has_shown_period() }
  }

  claim @history.last_stamp == stamp
    and @history.last_counter == reading
    and @declaration == old @declaration
  claim if follows(old @history.last_counter, reading) {
    @drafts.lost() + lost_in(out) <= old (@drafts.lost() + lost_in(out))
  }

  claim if old @period() is none or @period() is none { delays_in(out) == delays_in(old out) }
  claim @owns_up_to(old @period(), old out, out)

  period = @period()
  step = counter.step(@history.last_counter, reading)

  // The last frame may turn out to have begun the schedule that this one has to be judged by.
  if edit @tracker is some(known) {
    waking.before_frame(edit known, edit @previous, wait, step, edit @drafts)
  }

  found = @judge(wait, step)

  // This goes by the frames before the sleep, so it comes before this one is taken.
  if found.ends_mode { @excuse_change() }
  @take_frame(stamp, wait, reading, step, found, wire)
  @review(wire)

  // The review may have confirmed drafts or changed the period, so the episodes come last.
  @drafts.end_frame(edit out)
  @check_cycle(wire, edit out)
  @report_if_lost(period, wire, edit out)
}

// Ends the run at `end`, and adds the message's last episodes to `out`. A silence is only counted
// up to `heard_until`.
pub fn Message.finish(edit self, end: Int, heard_until: Int, wire: Wire, edit out: List<Episode>) {
  proved require heard_until <= end
  claim @limits == old @limits and (@has_shown_period() or not (old self).has_shown_period())
  claim @drafts.has_frames_of(old @drafts) and @drafts.accounts_for(old out, out)
  claim if old @period() is none or @period() is none { delays_in(out) == delays_in(old out) }
  claim old @period() is not none or @period() is none
  claim @declaration == old @declaration and @history.last_stamp == old @history.last_stamp
  claim @owns_up_to(old @period(), old out, out)
  claim every episode in out { (old out).has(episode) or @may_end_with(episode, end) }

  period = @period()
  asked = @open_change()  // Settling the doubt may close it.

  // Settling the doubt confirms delays, so any that waking explains have to go first.
  waking.at_end(@previous, edit @drafts)
  if @doubt.frames > 0 { @settle_at_end(heard_until, wire) }

  // The silence is measured by the period that's left. A sender that may still be changing its
  // cycle time is only silent by the longest that it may have.
  longest = if @cycle.pending_change() is none { none } else { asked?.longest }
  wait = wire.wait_so_far(@drafts.id)
  if @tracker is some(known)
      and verdict.judge_silence(known.schedule, @previous, wait, heard_until, longest)
        is some(loss) {
    from = @gap_from()
    @drafts.add(Incident { finding: :loss(loss), from, to: end, frames: loss.missing }, wire)
    @drafts.confirm()
  }

  @drafts.end_all(edit out)
  @check_cycle(wire, edit out)
  @report_if_lost(period, wire, edit out)
}

// The message is given a new cycle time at `now`.
fn Message.change_mode(edit self, cycle_time: Int, now: Time, wire: Wire) {
  claim @is_review_of(old self) and @carries_on_from(old self) and @period() == old @period()

  last = @open_change()  // Settling the doubt may close it.
  if @change_behind_doubt() is not none { @settle(:changed_mode, wire) }
  former = @declaration?.cycle_time()
  @cycle.begin_change(cycle_time, now, former, last, @period(), @history, @limits.tolerance_percent)
}

// The message becomes event-driven at `now`. Its episodes that have been confirmed are ready.
fn Message.forget_period(edit self, now: Time, wire: Wire, edit out: List<Episode>) {
  if @tracker is not none { @settle(:became_event_driven, wire) }
  @drafts.confirm()
  @drafts.end_all(edit out)
  @baseline = Baseline()
  @cycle = Cycle()
  schedule = @tracker?.schedule else return
  out.push(@irregular(schedule.period.length, @doubt.left_at else schedule.due(1), now, wire))
  @tracker = none
  @doubt.abandon()
}

fn Message.judge(self, wait: Wait, step: Step) -> Verdict {
  known = @tracker else return verdict.judge_unscheduled(@previous, wait, step)
  plan = Plan {
    expected_from: @declaration?.expected_from(),
    change: @cycle.pending_change(),
    is_open: @open_change() is not none,
  }

  verdict.judge(known.schedule, @previous, wait, step, plan)
}

// Moves every part on to a frame that has this verdict.
fn Message.take_frame(
  edit self,
  stamp: Time,
  wait: Wait,
  reading: Counter?,
  step: Step,
  found: Verdict,
  wire: Wire,
) {
  proved require step == counter.step(@history.last_counter, reading)
  proved require found.delay is none or @tracker is not none
  proved require found.loss is none or step is not :next

  record(edit @drafts, found, @gap_from(), wait, reading, wire)
  @history.add(stamp, wait, reading, step)
  edit known = @tracker else {
    @previous = Previous(wait)
    return
  }

  // These two go by the schedule that the frame was judged by, so the tracker moves on last.
  @doubt.score(known.schedule, found, wait, @history.recent)
  @previous = @previous.followed_by(known.schedule, wait, found)
  waking.after_frame(edit known, found, wait)
}

fn record(
  edit drafts: Drafts,
  found: Verdict,
  gap_from: Int,
  wait: Wait,
  reading: Counter?,
  wire: Wire,
) {
  spec entry = Entry { position: wire.log.size - 1, wait, counter: reading, delay: found.delay }

  claim drafts.id == old drafts.id and drafts.entries == old drafts.entries + [entry]
  claim if found.loss is none { drafts.lost() == (old drafts).lost() }
  claim if found.loss is none and (old drafts).has_no_loss() { drafts.has_no_loss() }
  claim if found.delay is none and (old drafts).has_no_delay() { drafts.has_no_delay() }

  if found.restart is some(restart) {
    drafts.add(
      Incident { finding: :restart(restart), from: gap_from, to: wait.start, frames: 0 },
      wire,
    )
  }

  if found.loss is some(loss) {
    drafts.add(
      Incident { finding: :loss(loss), from: gap_from, to: wait.start, frames: loss.missing },
      wire,
    )
  }

  drafts.add_frame(proof_only(entry), found.delay, wire)

  // Otherwise the restart would be withdrawn along with what the change explains.
  if found.ends_mode { drafts.confirm() }
}

// Where a loss or a restart after the last frame begins.
fn Message.gap_from(self) -> Int {
  known = @tracker else return @previous.wait.start
  min(known.schedule.due(1), @previous.wait.start)
}

// Looks at the period again, after a frame.
fn Message.review(edit self, wire: Wire) {
  claim @is_review_of(old self)

  if @tracker is none {
    if @learner.is_ready(@history) and @declaration is not some(:event_driven) {
      _ = @learn(learning_frames, wire)
    }

    return
  }

  // The benefit holds drift back, so it comes first. The doubt is last, as it may take the period.
  @review_benefit(wire)
  _ = @check_drift(wire)
  @review_doubt(wire)
}

// Gives the sender the benefit of the doubt, or takes it away.
fn Message.review_benefit(edit self, wire: Wire) {
  claim @is_review_of(old self) and (old @tracker is none or @tracker is not none)

  schedule = @tracker?.schedule else return
  match benefit.standing(schedule, @previous, @history, @doubt.left_at is not none) {
    :absent => @previous.has_benefit = false
    :given => @previous.has_benefit = true
    :lapsing => if not @learn(learning_frames, wire) {
      @previous.has_benefit = benefit.lingers(schedule, @history)
    }
  }
}

// Settles the doubt, if the latest frames are enough to.
fn Message.review_doubt(edit self, wire: Wire) {
  proved require @tracker is not none
  claim @is_review_of(old self)

  if @doubt.is_back_on_schedule() {
    @settle(:kept_schedule, wire)
    if @period() is some(period) { @cycle.end_change_if_complete(@history, period) }
    return
  }

  @doubt.prolong()
  if @doubt.frames < learning_frames or @learn(learning_frames, wire) { return }
  if @doubt.is_mostly_on_schedule() {
    @settle(:kept_schedule, wire)
  } else if @doubt.has_lasted_too_long() {
    @settle(:lost_period, wire)
  }
}

// No more frames will come, so the doubt is settled by those that there are.
fn Message.settle_at_end(edit self, heard_until: Int, wire: Wire) {
  proved require @tracker is not none
  claim @is_review_of(old self)

  if @learn(settling_frames, wire) { return }
  if @change_behind_doubt() is not none or @doubt.is_mostly_on_schedule() {
    @settle(:kept_schedule, wire)
  } else if (heard_until - @previous.wait.start) / longest_stall >= @history.usual_gap() {
    @settle(:stopped, wire)
  } else if not @learn(learning_frames, wire) {
    @settle(:lost_period, wire)
  }
}

// Takes up the schedule of the latest frames, and returns false if they have none.
fn Message.learn(edit self, frames: Size, wire: Wire) -> Bool {
  proved require @tracker is not none
    or (frames == learning_frames and @history.recent.size == frames)
  proved require @declaration is not some(:event_driven)
  claim @is_review_of(old self)

  learned = @learner.learn(
    @history, frames, @limits.tolerance_percent, @baseline.period, @drafts.entries,
  ) else return false
  @settle(:found_schedule(learned), wire)
  true
}

// Every doubt ends here, where what was held back is confirmed or withdrawn.
fn Message.settle(edit self, take ruling: Ruling, wire: Wire) {
  proved require if ruling is :found_schedule(_) {
    @learner.evidence is not none and @declaration is not some(:event_driven)
  }

  claim @is_review_of(old self) and @history == old @history

  // This goes by the doubt and the old period, so it comes first.
  if @doubt.frames > 0 { @excuse_change() }
  match take ruling {
    :kept_schedule => @trust()
    :found_schedule(learned) => {
      @take_up(learned, wire)
      @trust()
    }
    :changed_mode => {
      if edit @tracker is some(known) { waking.begin_again(edit known, edit @previous) }
      @doubt = Doubt()
      @trust()
    }
    :became_event_driven => @drafts.withdraw_unconfirmed(@history.usual_gap())
    :stopped => @drafts.withdraw_even_confirmed(@history.usual_gap())
    :lost_period => {
      @drafts.withdraw_even_confirmed(@history.usual_gap())
      @tracker = none
      @doubt.abandon()
    }
  }
}

fn Message.trust(edit self) {
  claim @is_review_of(old self)

  @doubt.end()
  @drafts.confirm()
}

// Replaces the message's schedule with one that has just been learned.
fn Message.take_up(edit self, take learned: Tracker, wire: Wire) {
  proved require @learner.evidence is not none and @declaration is not some(:event_driven)

  period = learned.schedule.period
  has_benefit = benefit.is_earned(learned.schedule, @history)
  has_changed_unreported = (has_benefit or @previous.has_benefit)
    and @tracker is some(known)
    and period.differs_from(known.schedule.period, @limits.drift_ppm)
  @tracker = learned
  @previous.has_benefit = has_benefit
  @doubt = Doubt()

  // If the period has changed, the frames that were in doubt were neither late nor lost.
  if @check_drift(wire) or has_changed_unreported { @drafts.withdraw_unconfirmed(period.length) }
  @cycle.end_change_if_complete(@history, period.length)
}

// If the sender may have left its schedule for a new cycle time, this drops what the timing has
// seemed to show since the declaration.
fn Message.excuse_change(edit self) {
  claim identical(self, Message { ..old self, drafts: @drafts, previous: @previous })
  claim @drafts.add_no_blame_to(old @drafts)

  asked = @change_behind_doubt() else return
  @drafts.withdraw_unconfirmed_since(asked.since, asked.longest)
  @previous.is_behind = false
}

fn Message.change_behind_doubt(self) -> Change? {
  @cycle.change_behind(@history, try @period(), @doubt)
}

fn Message.open_change(self) -> Change? { @cycle.open_change(@history, @period(), @doubt) }

// Reports a change of period, and returns whether there was one.
fn Message.check_drift(edit self, wire: Wire) -> Bool {
  claim @is_review_of(old self)

  known = @tracker else return false
  @baseline.check(known, @previous, @limits.drift_ppm, wire, edit @drafts)
}

// Adds an episode to `out` if the period has just been found to differ from the declared cycle
// time.
fn Message.check_cycle(edit self, wire: Wire, edit out: List<Episode>) {
  claim identical(self, Message { ..old self, cycle: @cycle })
  claim out == old out
    or (out.last() is some(last)
      and out == old out + [last]
      and last.id == @drafts.id
      and last.finding is :wrong_cycle(_))

  cycle_time = @declaration?.cycle_time() else return
  known = @tracker else return

  // Dropped frames may have stretched the period, so it shows neither a wrong cycle nor a right
  // one.
  if @previous.has_benefit { return }
  wrong =
    @cycle.check(cycle_time, known.schedule.period, @history, @limits.tolerance_percent) else return
  out.push(@episode(:wrong_cycle(wrong), known.measured_from(), @history.last_stamp, wire))
}

// Adds an episode to `out` if the message had a period, and has now given it up.
fn Message.report_if_lost(self, had: Int?, wire: Wire, edit out: List<Episode>) {
  period = had else return
  if @tracker is not none { return }
  left_at =
    @doubt.left_at else panic("a period is only given up once frames have left its schedule")
  out.push(@irregular(period, left_at, @previous.wait.start, wire))
}

fn Message.irregular(self, period: Int, left_at: Int, to: Int, wire: Wire) -> Episode {
  // A rush of early frames can be over before the first of them was due.
  @episode(:irregular(Irregular { period }), min(left_at, to), to, wire)
}

// An episode that counts no frames.
fn Message.episode(self, finding: Finding, from: Int, to: Int, wire: Wire) -> Episode {
  Episode { id: @drafts.id, from, to, frames: 0, finding, traffic: wire.traffic(from, to) }
}

pub spec fn Message.has_shown_period(self) -> Bool {
  diary.shows_period(@drafts.entries, @learner.evidence, @limits.tolerance_percent)
}

// What a run may end with. A delay needs a period. If the counter has only ever gone up by one or
// wrapped, the only frames that can be lost are those that were due after the last one, and never
// came.
pub spec fn Message.may_end_with(self, episode: Episode, end: Int) -> Bool {
  match episode.finding {
    :delay(_) => @period() is not none
    :loss(loss) if diary.counts_normally(@drafts.entries) => {
      known = @tracker else return false
      not loss.is_counted
        and episode.to == end
        and episode.frames >= 1
        and known.schedule.origin + (episode.frames + 1) * known.schedule.period.length < end
    }
    else => true
  }
}

// If it `had` a period and has lost it, `out` has gained one episode that says so, and else none.
spec fn Message.owns_up_to(self, had: Int?, out_before: [Episode], out: [Episode]) -> Bool {
  added = irregulars_in(out) - irregulars_in(out_before)
  out_before.is_prefix_of(out)
    and if had is some(period) and @period() is none {
      added == 1 and out.last() is some(last) and last.says_lost(@drafts.id, period)
    } else {
      added == 0
    }
}

// It has the frames that `before` had, no more blame, and no less evidence of a period.
spec fn Message.is_review_of(self, before: Message) -> Bool {
  @drafts.add_no_blame_to(before.drafts)
    and @limits == before.limits
    and @declaration == before.declaration
    and @history.last_stamp == before.history.last_stamp
    and (before.learner.evidence is none or @learner.evidence is not none)
}

// It has the frames that `before` had, with the same counter and longest gap.
pub spec fn Message.carries_on_from(self, before: Message) -> Bool {
  @drafts.has_frames_of(before.drafts) and @history == before.history
}
