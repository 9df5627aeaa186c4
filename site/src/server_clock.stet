// The time by the server's clock, which is the one that deadlines go by. A phone's may be minutes
// off.
import ../../src/rooms

pub var now = Clock.now()

// How far the server's clock is ahead of the device's.
var offset = 0s

// Keeps `now` moving for as long as it's awaited.
pub fn keep_time() {
  loop {
    @now = Clock.now() + @offset
    await sleep(1s)
  }
}

// Keeps `now` right for as long as it's awaited. Asking once wouldn't do, since the call may fail,
// and the device's clock may be reset.
pub fn follow_server() {
  loop {
    await set_by_server()
    await sleep(15s)
  }
}

fn set_by_server() {
  @now = await Server.rooms.server_time() catch _ { return }
  @offset = @now - Clock.now()
}
