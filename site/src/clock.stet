// The time on this device, for showing how long things have taken.
pub var now = Clock.now()

task tick {
  loop {
    await sleep(10s)
    @now = Clock.now()
  }
}

pub fn elapsed(from: Moment, to: Moment) -> Text {
  // The device's clock may be behind the server's.
  minutes = max(0, (to - from).ms() / 60_000)
  if minutes < 60 { return "{minutes} min" }
  if minutes < 24 * 60 { return "{minutes / 60} h {minutes % 60} min" }
  (minutes / (24 * 60)).with_noun("day", "days")
}

expect elapsed(Moment.epoch() + 5m, Moment.epoch()) == "0 min"
expect elapsed(Moment.epoch(), Moment.epoch() + 125m) == "2 h 5 min"
expect elapsed(Moment.epoch(), Moment.epoch() + 24h) == "1 day"
