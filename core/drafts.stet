// Gathers one message's findings into episodes, and keeps those until they're over.

import ./can { Id }
import ./episode { Episode, Finding }
import ./wire { Wire }

// One frame's finding, with the time that it's about and the number of frames that it affects.
pub data Incident { finding: Finding, from: Int, to: Int, frames: Int }

// The episode may still grow in the message's next `open_for` frames.
data Draft { episode: Episode, open_for: Size }

pub type Drafts { id: Id, drafts: List<Draft> = [] }

pub fn Drafts.new(id: Id) -> Drafts { Drafts { id } }

pub fn Drafts.add(edit self, incident: Incident, wire: Wire) {
  Incident { finding, from, to, frames } = incident
  open_for = 2  // This frame and the next.
  found = @drafts.find_where(draft => draft.open_for > 0 and draft.episode.finding.is_like(finding))
  at = found else {
    episode = Episode { id: @id, from, to, frames, finding, traffic: wire.traffic(from, to) }
    @drafts.push(Draft { episode, open_for })
    return
  }

  edit draft = @drafts[at]
  draft.open_for = open_for
  draft.episode.to = to
  draft.episode.frames += frames
  if finding.is_worse_than(draft.episode.finding) {
    draft.episode.finding = finding
    draft.episode.traffic = wire.traffic(from, to)
  }
}

// Call this after adding a frame's incidents. It moves the episodes that are over to `out`.
pub fn Drafts.end_frame(edit self, edit out: List<Episode>) {
  if @drafts.is_empty() { return }
  for draft in take replace(edit @drafts, []) {
    if draft.open_for > 1 {
      @drafts.push(Draft { ..draft, open_for: draft.open_for - 1 })
    } else {
      out.push(draft.episode)
    }
  }
}

pub fn Drafts.end_run(edit self, edit out: List<Episode>) {
  for draft in take replace(edit @drafts, []) { out.push(draft.episode) }
}
