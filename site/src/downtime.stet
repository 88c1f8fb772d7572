// How long a line has been stopped.

// Writes whole minutes, as in "45 min" or "2 h 05 min".
pub fn length_text(length: Duration) -> Text {
  minutes = max(0, length.ms() / 60_000)  // A device's clock may be behind the server's.
  if minutes < 60 { "{minutes} min" } else { "{minutes / 60} h {(minutes % 60).zero_pad(2)} min" }
}

pub view RunningTime(since: Moment) {
  var now = Clock.now()

  task keep_time {
    loop {
      await sleep(5s)
      @now = Clock.now()
    }
  }

  <span class="minutes">{length_text(@now - since)}</span>
}
