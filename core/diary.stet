// A message's diary has an entry for each of its frames. Only proofs see it. It lets a claim speak
// of all the frames that an episode counts, which the code doesn't keep.

import ./can { Id }
import ./counter { Counter, follows, passed_over }
import ./episode { Delay, Episode }
import ./rhythm { Sample, is_stable }
import ./wire { Passage, Wait, was_held }

// `position` is the frame's place in the wire's log.
pub spec data Entry { position: Int, wait: Wait, counter: Counter?, delay: Delay? }

// If the frame was called late, it surely started after its deadline. Congestion was blamed if the
// frames before it held the wire against it from then on, and its sender if they didn't.
pub spec fn is_fair(entry: Entry, id: Id, log: [Passage]) -> Bool {
  at = entry.position
  0 <= at < log.size
    and log[at].id == id
    and if entry.delay is some(delay) {
      delay.deadline < log[at].start <= delay.sent
        and (delay.cause is :congestion) == was_held(log[..at], id, delay.deadline, delay.sent)
    }
}

// If the episode is a delay, it's made of consecutive frames that were each late for its cause.
pub spec fn backs(diary: [Entry], episode: Episode) -> Bool {
  opaque
  episode.finding is not :delay(_) or any end in 0..=diary.size { ends_at(diary, episode, end) }
}

// The episode is made of the frames just before position `end`, and shows the worst of them.
pub spec fn ends_at(diary: [Entry], episode: Episode, end: Int) -> Bool {
  :delay(worst) = episode.finding else return false
  first = end - episode.frames
  0 <= first < end <= diary.size
    and diary[first].delay?.due == episode.from
    and diary[end - 1].delay?.sent == episode.to
    and (any at in first..end { diary[at].delay == worst })
    and every at in first..end {
      diary[at].delay is some(delay)
        and delay.cause == worst.cause
        and delay.sent - delay.due <= worst.sent - worst.due
    }
}

// The counter has always gone up by one, or wrapped around normally.
pub spec fn counts_normally(diary: [Entry]) -> Bool {
  every at in 1..diary.size { follows(diary[at - 1].counter, diary[at].counter) }
}

// The frames just before position `end`, and a schedule that they kept.
pub spec data Evidence { samples: List<Sample>, end: Int, origin: Int, period: Int }

// The message has had 32 frames in a row with a stable period.
pub spec fn shows_period(diary: [Entry], evidence: Evidence?, tolerance_percent: Int) -> Bool {
  Evidence { samples, end, origin, period } = evidence else return false
  samples.size == 32
    and are_frames_of(samples, diary, end)
    and is_stable(samples, origin, period, tolerance_percent)
}

// The samples are the frames just before position `end`, numbered by their counters.
pub spec fn are_frames_of(samples: [Sample], diary: [Entry], end: Int) -> Bool {
  first = end - samples.size
  0 <= first
    and end <= diary.size
    and (every at in 0..samples.size { samples[at].wait == diary[first + at].wait })
    and every at in 1..samples.size {
      samples[at].slot - samples[at - 1].slot
        == 1 + passed_over(diary[first + at - 1].counter, diary[first + at].counter)
    }
}

pub proof fn still_backs(diary: [Entry], longer: [Entry]) {
  require diary.is_prefix_of(longer)
  claim every episode: Episode {
    if backs(diary, episode) { backs(longer, episode) }
  }
}

pub proof fn still_fair(log: [Passage], longer: [Passage]) {
  require log.is_prefix_of(longer)
  claim every entry: Entry {
    every id: Id {
      if is_fair(entry, id, log) { is_fair(entry, id, longer) }
    }
  }
}
