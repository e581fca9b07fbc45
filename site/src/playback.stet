// Which slot of the outage is being shown, and the clock that plays through them.
import ./state

var wanted: Size = 0
pub var is_playing = false

live last: Size = state.estate.outage.length - 1

// The outage may have been shortened since the slot was chosen.
pub live at: Size = min(@wanted, @last)

pub fn seek(slot: Int) { (@wanted, @is_playing) = (slot.clamp(0, @last), false) }

pub fn play_or_pause() {
  if not @is_playing and @at == @last { @wanted = 0 }
  @is_playing = not @is_playing
}

// A day takes 24 seconds, and a longer outage goes faster.
task advance {
  run while @is_playing

  loop {
    await sleep(24s / max(@last + 1, 48))
    if @at < @last { @wanted = @at + 1 } else { @is_playing = false }
  }
}
