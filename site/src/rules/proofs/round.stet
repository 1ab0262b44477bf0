part of round

spec fn is_pair_done(before: [Marble], now: [Marble], i: Size, j: Size, is_done: Bool) -> Bool {
  if i < j < before.size and j < now.size and are_a_pair(before, i, j) {
    if is_done {
      identical((now[i].ball, now[j].ball), ball.bounced(before[i].ball, before[j].ball))
    } else {
      identical(now[i], before[i]) and identical(now[j], before[j])
    }
  }
}

// What `collide_all` has done by the time that it comes to the pair `earlier` and `later`.
spec fn is_bounced_up_to(before: [Marble], now: [Marble], later: Int, earlier: Int) -> Bool {
  now.size == before.size
    and (every i in 0..before.size { marble.is_only_deflected(before[i], now[i]) })
    and (every i in 0..before.size {
      if is_alone(before, i) { identical(now[i], before[i]) }
    })
    and every j in 0..before.size {
      every i in 0..j {
        is_pair_done(before, now, i, j, j < later or (j == later and i < earlier))
      }
    }
}

// `was` and `now` are the marbles before and after that pair's turn.
proof fn bounces_one_more(
  before: [Marble],
  was: [Marble],
  now: [Marble],
  later: Size,
  earlier: Size,
) {
  require earlier < later < before.size, now.size == before.size
  require is_bounced_up_to(before, was, later, earlier)
  require every k in 0..now.size { k == earlier or k == later or identical(now[k], was[k]) }
  require marble.is_only_deflected(was[earlier], now[earlier]),
    marble.is_only_deflected(was[later], now[later])
  require if marble.are_touching(was[earlier], was[later]) {
    identical(
      (now[earlier].ball, now[later].ball),
      ball.bounced(was[earlier].ball, was[later].ball),
    )
  } else {
    identical(now[earlier], was[earlier]) and identical(now[later], was[later])
  }

  claim is_bounced_up_to(before, now, later, earlier + 1)

  prove marble.is_only_deflected(before[earlier], was[earlier])
    and marble.is_only_deflected(before[later], was[later])
  prove touch(before, later, earlier) == touch(before, earlier, later)
}
