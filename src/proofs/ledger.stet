// The lemmas behind src/ledger.stet.
part of ledger

spec fn is_in_order(times: [Time], now: Int) -> Bool {
  (every time in times { time <= now }) and every j in 0..times.size {
    every i in 0..j { times[i] <= times[j] }
  }
}

spec fn times_in_scope(history: [Showing], scope: Scope, ad: Ad) -> [Time] {
  history.filter(showing => is_in_scope(scope, showing, ad)).map(showing => showing.time)
}

spec fn stored(times: Times, scope: Scope, ad: Ad) -> [Time] {
  if scope is :campaign { times.campaign } else { times.by_ad.get(ad) else [] }
}

spec fn is_index_of(times: Times, history: [Showing], now: Int) -> Bool {
  every scope: Scope {
    every ad: Ad {
      stored(times, scope, ad) == times_in_scope(history, scope, ad)
        and is_in_order(stored(times, scope, ad), now)
    }
  }
}

// A cap that has room for a showing isn't broken by it, then or later.
proof fn room_keeps_cap(calendar: Calendar, history: [Showing], cap: Cap, showing: Showing) {
  require obeys(calendar, history, cap),
    not is_full(calendar, history, cap, showing.ad, showing.time)
  require every earlier in history { earlier.time <= showing.time }
  claim obeys(calendar, history + [showing], cap)

  prove every ad: Ad {
    every now: Int {
      used(calendar, history + [showing], cap, ad, now) <= cap.count
    }
  }
}

// Showings stop counting in the order that they happened.
proof fn oldest_decides(calendar: Calendar, window: Window, times: [Time], now: Int, oldest: Int) {
  require is_in_order(times, now), 0 <= oldest < times.size
  claim every second: Int {
    if second >= now {
      (times.count(time => counts_at(calendar, window, time, second)) >= times.size - oldest)
        == (second < expiry_of(calendar, window, times[oldest]))
    }
  }

  prove every second: Int {
    if second >= now {
      (times.count(time => counts_at(calendar, window, time, second)) >= times.size - oldest)
        == (second < expiry_of(calendar, window, times[oldest]))
    }
  } by {
    start = calendars.start_of(calendar, window, second)
    meaning.counts_within_window(calendar, window, times[oldest], second)
    prove every time in times { counts_at(calendar, window, time, second) == (start <= time) } by {
      meaning.counts_within_window(calendar, window, time, second)
    }

    prove (times.count(time => start <= time) >= times.size - oldest) == (start <= times[oldest])
  }
}
