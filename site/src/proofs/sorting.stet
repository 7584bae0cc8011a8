// Why it makes no difference whether a log is cut short before or after it's sorted. That's easy to
// see for an insertion sort, and all stable sorts give the same order.
part of replay

spec fn up_to(log: [Entry], time: Time) -> [Entry] { log.filter(entry => entry.at <= time) }

spec fn is_in_order(log: [Entry]) -> Bool {
  every j in 0..log.size {
    every i in 0..j { log[i].at <= log[j].at }
  }
}

spec fn inserted<T>(items: [T], place: Int, item: T) -> [T] {
  require 0 <= place <= items.size

  items[..place] + [item] + items[place..]
}

// How many of the entries come no later than `time`.
spec fn place_for(sorted: [Entry], time: Time) -> Int {
  claim 0 <= result <= sorted.size
  claim if is_in_order(sorted) {
    every i, entry in sorted { (i < result) == (entry.at <= time) }
  }

  sorted.find_where(entry => entry.at > time) else sorted.size
}

spec fn by_insertion(log: [Entry]) -> [Entry] {
  claim result.size == log.size
  claim is_in_order(result)

  last = log.last() else return []
  sorted = by_insertion(log[..log.size - 1])
  inserted(sorted, place_for(sorted, last.at), last)
}

// Where in the log each entry of `by_insertion` came from.
spec fn sources(log: [Entry]) -> [Int] {
  claim result.size == log.size

  last = log.last() else return []
  before = log[..log.size - 1]
  inserted(sources(before), place_for(by_insertion(before), last.at), before.size)
}

proof fn insertion_moves_entries(log: [Entry]) {
  claim every i in 0..log.size {
    0 <= sources(log)[i] < log.size and identical(by_insertion(log)[i], log[sources(log)[i]])
  }

  if log.size > 0 { insertion_moves_entries(log[..log.size - 1]) }
}

proof fn insertion_takes_each_once(log: [Entry], source: Int) {
  claim sources(log).count_of(source) == if 0 <= source < log.size { 1 } else { 0 }

  if log.size > 0 { insertion_takes_each_once(log[..log.size - 1], source) }
}

proof fn insertion_is_stable(log: [Entry]) {
  claim every j in 0..log.size {
    every i in 0..j {
      sources(log)[i] < sources(log)[j] or by_insertion(log)[i].at < by_insertion(log)[j].at
    }
  }

  if log.size > 0 {
    insertion_is_stable(log[..log.size - 1])
    insertion_moves_entries(log[..log.size - 1])
  }
}

proof fn stable_sorting_is_insertion(log: [Entry], sorted: [Entry]) {
  require sorted.sorted((a, b) => a.at < b.at) and keeps_ties(sorted, log, (a, b) => a.at < b.at)
  claim identical(sorted, by_insertion(log))

  insertion_moves_entries(log)
  insertion_is_stable(log)
  prove every source in 0..log.size { sources(log).count_of(source) == 1 } by {
    insertion_takes_each_once(log, source)
  }

  keeps_ties_by_indexes(by_insertion(log), log, sources(log), (a, b) => a.at < b.at)
  stable_sorts_agree(sorted, by_insertion(log), log, (a, b) => a.at < b.at)
}

proof fn the_past_comes_first(sorted: [Entry], time: Time) {
  require is_in_order(sorted)
  claim identical(up_to(sorted, time), sorted[..place_for(sorted, time)])

  place = place_for(sorted, time)
  filter_join(sorted[..place], sorted[place..], entry => entry.at <= time)
  filter_all(sorted[..place], entry => entry.at <= time)
}

proof fn insertion_keeps_the_past(log: [Entry], time: Time) {
  claim identical(up_to(by_insertion(log), time), by_insertion(up_to(log, time)))

  last = log.last() else return
  before = log[..log.size - 1]
  insertion_keeps_the_past(before, time)
  the_past_comes_first(by_insertion(before), time)
  the_past_comes_first(by_insertion(log), time)
  if last.at <= time {
    prove identical(up_to(log, time), up_to(before, time) + [last])
    prove place_for(by_insertion(log), time) == place_for(by_insertion(before), time) + 1
  } else {
    prove place_for(by_insertion(log), time) == place_for(by_insertion(before), time)
  }
}

proof fn an_earlier_cut_wins(log: [Entry], earlier: Time, later: Time) {
  require earlier <= later
  claim identical(up_to(up_to(log, later), earlier), up_to(log, earlier))

  if log.size > 0 { an_earlier_cut_wins(log[..log.size - 1], earlier, later) }
}
