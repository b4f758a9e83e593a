// What each of the traffic's steps keeps true.

part of traffic

// Whether nothing that's new in the queue is due before now.
spec fn adds_nothing_past(before: Traffic, after: Traffic, now: Millis) -> Bool {
  if has_driven_until(before, now - 1) { has_driven_until(after, now - 1) } else { true }
}

// Whether the town has heard of all who have got out, and of nothing later than now.
spec fn is_up_to_date(fleet: Fleet, town: Town, now: Millis) -> Bool {
  town.now <= now and is_announced(fleet, town.evacuation)
}
