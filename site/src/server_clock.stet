// The time by the server's clock, which is the one that deadlines go by. A phone's may be minutes
// off.
import ../../src/rooms

pub var now = Clock.now()

// Keeps `now` up to date for as long as it's awaited.
pub fn keep_time() {
  server_now = await Server.rooms.server_time() catch _ { Clock.now() }
  offset = server_now - Clock.now()
  loop {
    @now = Clock.now() + offset
    await sleep(1s)
  }
}
