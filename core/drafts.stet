// Gathers one message's findings into episodes, and keeps those until they're over and
// confirmed.

import ./can { Id }
import ./diary { Entry, backs, ends_at }
import ./episode { Delay, Episode, Finding, delays_in, irregulars_in, lost_in }
import ./tracker { window_frames }
import ./wire { Wire }

// Most episodes go on only in the very next frame. `end_frame` counts the one that's being added
// too.
const usually_open_for = 2

// It takes a window of frames to leave the last period behind, and another to measure more drift.
const drift_open_for = 2 * window_frames

// One frame's finding, with the time that it's about and the number of frames that it affects.
pub data Incident { finding: Finding, from: Int, to: Int, frames: Int }

// The episode may still grow until `open_for` more of the message's frames have ended.
data Draft { episode: Episode, open_for: Size, is_confirmed: Bool }

pub type Drafts {
  pub readonly id: Id,
  drafts: List<Draft> = [],
  pub readonly entries: ProofOnly<List<Entry>>,
}
  claim every draft in @drafts { draft.episode.id == @id and backs(@entries, draft.episode) }
  claim every draft in @drafts { draft.episode.finding is not :irregular(_) | :timeout(_) }
  claim every draft in @drafts {
    if draft.open_for > 0 and draft.episode.finding is :delay(_) {
      ends_at(@entries, draft.episode, @entries.size)
    }
  }

pub fn Drafts.new(id: Id, first: ProofOnly<Entry>) -> Drafts {
  Drafts { id, entries: proof_only([first]) }
}

pub spec fn Drafts.lost(self) -> Int { @drafts.sum(draft => draft.episode.lost()) }

pub spec fn Drafts.has_no_delay(self) -> Bool {
  every draft in @drafts { draft.episode.finding is not :delay(_) }
}

pub spec fn Drafts.has_no_loss(self) -> Bool {
  every draft in @drafts { draft.episode.finding is not :loss(_) }
}

pub spec fn Drafts.holds(self, episode: Episode) -> Bool {
  any draft in @drafts { draft.episode == episode }
}

// No frame, no delay and no lost frame has been added since `before`.
pub spec fn Drafts.add_no_blame_to(self, before: Drafts) -> Bool {
  @has_frames_of(before)
    and @lost() <= before.lost()
    and (@has_no_delay() or not before.has_no_delay())
    and (@has_no_loss() or not before.has_no_loss())
}

pub spec fn Drafts.has_frames_of(self, other: Drafts) -> Bool {
  @id == other.id and @entries == other.entries
}

// Call this for each frame, whether it was late or not.
pub fn Drafts.add_frame(edit self, entry: ProofOnly<Entry>, delay: Delay?, wire: Wire) {
  proved require entry.delay == delay
  claim @id == old @id and @entries == old @entries + [entry]
  claim @lost() == (old self).lost() and @has_no_loss() == (old self).has_no_loss()
  claim if delay is none and (old self).has_no_delay() { @has_no_delay() }

  @entries = proof_only(@entries + [entry])
  var grown: Size? = none
  if delay is some(late) {
    incident = Incident { finding: :delay(late), from: late.due, to: late.sent, frames: 1 }
    grown = gather(edit @drafts, @id, incident, wire)
  }

  for at, edit draft in @drafts {
    if at != grown and draft.episode.finding is :delay(_) { draft.open_for = 0 }
  }
}

pub fn Drafts.add(edit self, incident: Incident, wire: Wire) {
  proved require incident.finding is :loss(_) | :restart(_) | :drift(_)
  claim @has_frames_of(old self)
  claim if incident.finding is not :loss(_) { @lost() == (old self).lost() }
  claim if (old self).has_no_delay() { @has_no_delay() }
  claim if (old self).has_no_loss() {
    every draft in @drafts {
      if draft.episode.finding is :loss(_) {
        draft.episode.finding == incident.finding
          and draft.episode.to == incident.to
          and draft.episode.frames == incident.frames
      }
    }
  }

  _ = gather(edit @drafts, @id, incident, wire)
}

// Adds the incident to a like draft that's still open, or to a new one, and returns its position.
fn gather(edit drafts: List<Draft>, id: Id, incident: Incident, wire: Wire) -> Size {
  Incident { finding, from, to, frames } = incident

  open_for = if finding is :drift(_) { drift_open_for } else { usually_open_for }
  is_confirmed = not finding.needs_schedule()
  found = drafts.find_where(draft => draft.open_for > 0 and draft.episode.finding.is_like(finding))
  at = found else {
    // A drift the other way ends the last one.
    if finding is :drift(_) and edit open_drift(edit drafts) is some(last) { last.open_for = 0 }
    episode = Episode { id, from, to, frames, finding, traffic: wire.traffic(from, to) }
    drafts.push(Draft { episode, open_for, is_confirmed })
    return drafts.size - 1
  }

  edit draft = drafts[at]
  draft.open_for = open_for
  draft.is_confirmed = is_confirmed
  draft.episode.to = to
  draft.episode.frames += frames
  if draft.episode.finding.updated_by(finding) is some(updated) {
    draft.episode.finding = updated
    draft.episode.traffic = wire.traffic(from, to)
  }

  at
}

// A drift that's still open takes a better measurement of the period that it ended at.
pub fn Drafts.refine_drift(edit self, period: Int) {
  claim @add_no_blame_to(old self)

  edit draft = open_drift(edit @drafts) else return
  if edit draft.episode.finding is :drift(drift) { drift.new_period = period }
}

fn open_drift(drafts: [Draft]) -> edit Draft? {
  drafts.last_where(draft => draft.open_for > 0 and draft.episode.finding is :drift(_))
}

// The message has shown that it still has a stable period.
pub fn Drafts.confirm(edit self) {
  claim @add_no_blame_to(old self)

  for edit draft in @drafts { draft.is_confirmed = true }
}

// The schedule that the message was judged by has turned out to be wrong, and its frames come about
// `gap` apart. Of what was still in doubt, only an outage that's long beside that stands.
pub fn Drafts.withdraw_unconfirmed(edit self, gap: Int) {
  claim @add_no_blame_to(old self)

  @drafts.retain(draft => draft.is_confirmed or draft.episode.outlasts(gap))
}

// The same, but only for what has been found since `time`.
pub fn Drafts.withdraw_unconfirmed_since(edit self, time: Int, gap: Int) {
  claim @add_no_blame_to(old self)

  @drafts.retain(draft => {
    draft.is_confirmed or draft.episode.to < time or draft.episode.outlasts(gap)
  })
}

// The frames that were due from `time` on have turned out to keep another schedule.
pub fn Drafts.withdraw_unconfirmed_delays_from(edit self, time: Int) {
  claim @add_no_blame_to(old self)

  @drafts.retain(draft => {
    draft.is_confirmed or draft.episode.finding is not :delay(_) or draft.episode.from < time
  })
}

// The message has turned out to have no stable period, and its frames come about `gap` apart. All
// that only the timing showed goes, apart from a long outage, and what's left is confirmed.
pub fn Drafts.withdraw_even_confirmed(edit self, gap: Int) {
  claim @add_no_blame_to(old self) and @has_no_delay()

  @drafts.retain(draft => not draft.episode.finding.needs_schedule() or draft.episode.outlasts(gap))
  @confirm()
}

// Call this after adding a frame's incidents. It moves the episodes that are ready to `out`.
pub fn Drafts.end_frame(edit self, edit out: List<Episode>) {
  claim only_moves(old self, old out, self, out)

  for edit draft in @drafts { draft.open_for = max(draft.open_for - 1, 0) }
  @release(draft => draft.open_for == 0 and draft.is_confirmed, edit out)
}

// It moves the confirmed episodes to `out`, though they could have grown, and drops the rest.
pub fn Drafts.end_all(edit self, edit out: List<Episode>) {
  claim only_moves(old self, old out, self, out)

  @release(draft => draft.is_confirmed, edit out)
  @drafts.clear()
}

fn Drafts.release(edit self, is_ready: pure fn(Draft) -> Bool, edit out: List<Episode>) {
  claim only_moves(old self, old out, self, out)

  while @drafts.find_where(is_ready) is some(at) { out.push(@drafts.remove(at).episode) }
}

// Drafts became episodes, and nothing was made up along the way.
pub spec fn only_moves(
  before: Drafts,
  out_before: [Episode],
  after: Drafts,
  out: [Episode],
) -> Bool {
  after.add_no_blame_to(before)
    and after.lost() + lost_in(out) <= before.lost() + lost_in(out_before)
    and (delays_in(out) == delays_in(out_before) or not before.has_no_delay())
    and irregulars_in(out) == irregulars_in(out_before)
    and out_before.is_prefix_of(out)
    and every episode in out { out_before.has(episode) or before.holds(episode) }
}

// Each episode that's new in `out` is this message's and no timeout, and its diary backs it.
pub spec fn Drafts.accounts_for(self, out_before: [Episode], out: [Episode]) -> Bool {
  every episode in out {
    out_before.has(episode)
      or (episode.id == @id and backs(@entries, episode) and episode.finding is not :timeout(_))
  }
}
