// Late frames, and whether congestion or the sender is blamed.

import bustiming { Delay, Id, Share }
import ./helpers/bench { Queued, burst, frame_time, healthy, ms, postponed, transmit, us }
import ./helpers/runs { episodes_of, reader_after, story }

expect story(healthy()) == []

test "a frame that's stuck behind urgent traffic is blamed on congestion, and names the traffic" {
  [episode] = episodes_of(healthy() + burst(1, 499 * ms, 12) + burst(2, 500 * ms, 5)) else {
    panic("not one episode")
  }

  // Starts are taken to be as late as they could have been, which is 8 us after the real ones.
  // But the burst may have begun 53 us sooner than that, with stuff bits and timestamp error.
  expect episode.finding == :delay(Delay {
    cause: :congestion,
    due: 500_008 * us,
    deadline: 501_008 * us,
    blocked_from: 498_955 * us,
    sent: 502_910 * us,
  })

  expect episode.traffic.busy == episode.to - episode.from
  expect episode.traffic.shares == [
    Share { id: Id { number: 1 }, frames: 8, busy: 1752 * us },
    Share { id: Id { number: 2 }, frames: 5, busy: 1150 * us },
  ]
}

test "a frame that's late on an idle wire is blamed on its sender" {
  late = postponed(healthy(), 50, 51, 3 * ms)
  expect story(late) == ["5: 1 late by sender, 500-503"]
  expect episodes_of(late)[0].traffic.shares.is_empty()
}

test "a frame may start up to a tenth of its period late" {
  expect story(postponed(healthy(), 50, 51, 1 * ms)) == []

  // Stuff bits and timestamp error can account for 53 us, and the error in the period for 2.12 us.
  expect story(postponed(healthy(), 50, 51, 1 * ms + 55_120)) == []
  expect story(postponed(healthy(), 50, 51, 1 * ms + 55_121)) == ["5: 1 late by sender, 500-501"]
}

test "traffic is no excuse if it began after the deadline, or left a gap, or was less urgent" {
  traffic = each(
    burst(1, 502 * ms, 8),
    burst(1, 499 * ms, 10) + burst(1, 501_500 * us, 10),
    burst(9, 499 * ms, 20),
  )

  expect story(postponed(healthy(), 50, 51, 3 * ms) + traffic) == ["5: 1 late by sender, 500-503"]
}

test "a less urgent frame is an excuse if timestamp error hides that it began after the deadline" {
  // The error is 5 us, and the error in the period moves the deadline by 2.12 us.
  (after_deadline, cause) = each((7, "congestion"), (8, "sender"))
  traffic = burst(9, (500_088 + after_deadline) * us, 5)
  expect story(postponed(healthy(), 50, 51, 1020 * us) + traffic)
    == ["5: 1 late by {cause}, 500-501"]
}

test "consecutive late frames are one episode, which shows the worst" {
  late = postponed(postponed(healthy(), 50, 55, 2 * ms), 52, 53, 4 * ms)
  expect story(late) == ["5: 5 late by sender, 500-542"]
  expect episodes_of(late)[0].finding is :delay(delay) and delay.sent - delay.due == 6 * ms
}

test "a change of cause begins a new episode" {
  expect story(postponed(healthy(), 50, 51, 3 * ms) + burst(1, 509 * ms, 20))
    == ["5: 1 late by sender, 500-503", "5: 1 late by congestion, 510-513"]
}

test "congestion that lasts for several periods delays each frame that's queued in it" {
  expect story(healthy() + burst(1, 499 * ms, 150)) == ["5: 4 late by congestion, 500-534"]
}

test "a sender that stalls for whole periods is late once, whether or not it catches up" {
  expect story(postponed(healthy(), 50, 200, 30 * ms)) == ["5: 1 late by sender, 500-530"]
  caught_up = healthy().map(each => {
    Queued { ..each, at: if 500 * ms <= each.at < 535 * ms { 535 * ms } else { each.at } }
  })

  expect story(caught_up) == ["5: 1 late by sender, 500-535"]
}

test "a few frames that are nearly late in heavy traffic don't excuse a late one" {
  first = each(100..104)
  late = first + 11
  var queued = postponed(postponed(healthy(), first, first + 10, 900 * us), late, late + 1, 3 * ms)
  for slot in first..first + 10 { queued.append(burst(1, slot * 10 * ms + 800 * us, 5)) }

  // The wire is idle until 0.3 ms after the last one's deadline.
  lines = story(queued + burst(1, late * 10 * ms + 1300 * us, 10))
  expect lines.has("5: 1 late by sender, {10 * late}-{10 * late + 3}")
}

test "an early frame doesn't make the next one late" {
  expect story(postponed(healthy(), 50, 51, -3 * ms)) == []
  expect story(postponed(healthy(), 50, 200, -3 * ms)) == []
}

test "a frame that's nearly a period late doesn't pull the schedule forward" {
  slot = each(96..112)
  queued = postponed(healthy(), slot, slot + 1, 9100 * us) + burst(1, 1_299_900 * us, 3)
  expect story(queued) == ["5: 1 late by sender, {10 * slot}-{10 * slot + 9}"]
}

test "a late sender is reported once 16 frames have kept the schedule again" {
  late = postponed(healthy(), 50, 51, 3 * ms)
  var before = reader_after(late[..66]), after = reader_after(late[..67])
  expect before.take_episodes().is_empty() and after.take_episodes().size == 1
}

test "a sender that's late for a long time and recovers is reported" {
  frames = each(15, 20, 28, 31)
  expect story(postponed(healthy(), 50, 50 + frames, 3 * ms))
    == ["5: {frames} late by sender, 500-{493 + 10 * frames}"]
}

test "a schedule that slips for good is reported, and then relearned" {
  expect story(postponed(postponed(healthy(), 50, 200, 3 * ms), 150, 151, 2 * ms))
    == ["5: 32 late by sender, 500-813", "5: 1 late by sender, 1503-1505"]
}

test "a sender that's late for every third frame is reported each time" {
  var queued = healthy()
  for at in 50..200 by 3 { queued[at].at += 3 * ms }
  expect story(queued).size == 50
}

test "a sender that's still late when the run ends is reported" {
  frames = each(1, 10, 16, 17, 25)
  expect story(postponed(healthy(), 200 - frames, 200, 3 * ms))
    == ["5: {frames} late by sender, {2000 - 10 * frames}-1993"]
}

type Slot = Int where 40 <= it < 100
type Micros = Int where 0 <= it < 8000
type Frames = Int where 1 <= it <= 40

// A frame of message 5 is postponed, and a burst of another message is queued near it.
data Upset { slot: Slot, lateness: Micros, lead: Micros, frames: Frames, is_urgent: Bool }
type Upsets = List<Upset> where it.size <= 6

test "a delay is blamed on congestion just when the wire was held against the message" (
  upsets: Upsets,
) {
  var queued = healthy()
  for upset in upsets {
    queued[upset.slot].at = upset.slot * 10 * ms + upset.lateness * us
    at = upset.slot * 10 * ms + 4 * ms - upset.lead * us
    queued.append(burst(if upset.is_urgent { 1 } else { 9 }, at, upset.frames))
  }

  sent = transmit(queued)
  for episode in episodes_of(queued) {
    :delay(delay) = episode.finding else continue

    // The frames from the one that ended last before the deadline, up to the late one.
    first = sent.partition_point(frame => frame.time <= delay.deadline)
    late = sent.partition_point(frame => frame.time <= delay.sent)
    expect sent[late].id == episode.id
    var longest_gap = sent[first].time - frame_time - delay.deadline, was_passed = false
    var was_surely_passed = false
    for at in first + 1..=late {
      longest_gap = max(longest_gap, sent[at].time - frame_time - sent[at - 1].time)
      if sent[at].id.number > episode.id.number {
        was_passed = true

        // Timestamp error could hide that it began before the deadline.
        if sent[at - 1].time > delay.deadline + 5 * us { was_surely_passed = true }
      }
    }

    // Stuff bits and timestamp error could hide a gap of 45 us, or seem to make one of 8.
    if delay.cause is :congestion {
      expect longest_gap <= 45 * us and not was_surely_passed
    } else {
      expect longest_gap > -8 * us or was_passed
    }
  }
}
