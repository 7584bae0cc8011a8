// What one job, press or binder has been doing, as spans of time with no gap between them.
import ./calendar { Quarters, Time }

pub data Span<T> { from: Time, until: Time, state: T }

pub fn Span.length(self) -> Quarters { @until - @from }

pub type Track<T> {
  pub readonly from: Time,
  pub readonly until: Time,
  pub readonly spans: List<Span<T>>,
}
  claim @spans.sum(span => span.until - span.from) == @until - @from
  claim @from <= @until
  claim every span in @spans { @from <= span.from < span.until <= @until }
  claim if @spans.last() is some(last) { last.until == @until }
  claim every i in 1..@spans.size { @spans[i - 1].until == @spans[i].from }

pub fn starting_at<T>(from: Time) -> Track<T> { Track { from, until: from, spans: [] } }

pub spec fn Track.time_in<T: Equal>(self, state: T) -> Quarters {
  @spans.sum(span => if span.state == state { span.until - span.from } else { 0 })
}

pub fn Track.add_quarter<T: Equal>(edit self, take state: T) {
  claim @from == old @from and @until == old @until + 1
  claim @spans.last() is some(last) and last.state == state
  claim every other: T {
    @time_in(other) == old @time_in(other) + if state == other { 1 } else { 0 }
  }

  if @spans.size > 0 and @spans[@spans.size - 1].state == state {
    @spans[@spans.size - 1].until += 1
  } else {
    @spans.push(Span { from: @until, until: @until + 1, state })
  }

  @until += 1
}

pub fn Track.time_when(self, is_wanted: fn(T) -> Bool) -> Quarters {
  @spans.sum(span => if is_wanted(span.state) { span.length() } else { 0 })
}
