// Gathers one message's findings into episodes, and keeps those until they're over and
// confirmed.

import ./can { Id }
import ./episode { Episode, Finding }
import ./tracker { window_frames }
import ./wire { Wire }

// One frame's finding, with the time that it's about and the number of frames that it affects.
pub data Incident { finding: Finding, from: Int, to: Int, frames: Int }

// The episode may still grow in the message's next `open_for` frames.
data Draft { episode: Episode, open_for: Size, is_confirmed: Bool }

pub type Drafts { pub readonly id: Id, drafts: List<Draft> = [] }

pub fn Drafts.new(id: Id) -> Drafts { Drafts { id } }

pub fn Drafts.add(edit self, incident: Incident, wire: Wire) {
  Incident { finding, from, to, frames } = incident

  // Most episodes go on only in the very next frame, but it takes many to measure more drift.
  open_for = if finding is :drift(_) { 2 * window_frames } else { 2 }
  is_confirmed = not finding.needs_schedule()
  found = @drafts.find_where(draft => draft.open_for > 0 and draft.episode.finding.is_like(finding))
  at = found else {
    // A drift the other way ends the last one.
    if finding is :drift(_) and edit @open_drift() is some(last) { last.open_for = 0 }
    episode = Episode { id: @id, from, to, frames, finding, traffic: wire.traffic(from, to) }
    @drafts.push(Draft { episode, open_for, is_confirmed })
    return
  }

  edit draft = @drafts[at]
  draft.open_for = open_for
  draft.is_confirmed = is_confirmed
  draft.episode.to = to
  draft.episode.frames += frames
  if draft.episode.finding.updated_by(finding) is some(updated) {
    draft.episode.finding = updated
    draft.episode.traffic = wire.traffic(from, to)
  }
}

// A drift that's still open takes a better measurement of the period that it ended at.
pub fn Drafts.refine_drift(edit self, period: Int) {
  edit draft = @open_drift() else return
  if edit draft.episode.finding is :drift(drift) { drift.new_period = period }
}

fn Drafts.open_drift(self) -> edit Draft? {
  @drafts.last_where(draft => draft.open_for > 0 and draft.episode.finding is :drift(_))
}

// The message has shown that it still has a stable period.
pub fn Drafts.confirm(edit self) {
  for edit draft in @drafts { draft.is_confirmed = true }
}

// The schedule that the message was judged by has turned out to be wrong.
pub fn Drafts.withdraw(edit self) { @drafts.retain(draft => draft.is_confirmed) }

// Call this after adding a frame's incidents. It moves the episodes that are ready to `out`.
pub fn Drafts.end_frame(edit self, edit out: List<Episode>) {
  for edit draft in @drafts { draft.open_for = max(draft.open_for - 1, 0) }
  @release(draft => draft.open_for == 0 and draft.is_confirmed, edit out)
}

pub fn Drafts.end_run(edit self, edit out: List<Episode>) {
  @release(draft => draft.is_confirmed, edit out)
}

fn Drafts.release(edit self, is_ready: pure fn(Draft) -> Bool, edit out: List<Episode>) {
  while @drafts.find_where(is_ready) is some(at) { out.push(@drafts.remove(at).episode) }
}
