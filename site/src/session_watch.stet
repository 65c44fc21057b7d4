// The server ends a session that isn't used. A query only counts as a use if it follows a key or a
// press, so a screen that follows other people's changes doesn't keep its session alive.
import web
import ../../share/limits { idle_limit }
import ../../src/account

const pause = 15s

// The session is due to have ended, and the server hasn't said that it lives on.
var is_overdue = false

pub live has_ended = Server.session_ended or @is_overdue

// This draws nothing. It goes on each screen that needs an account.
pub view SessionWatch() {
  var used_at = Clock.now()

  // Without this, someone who is typing or reading would be signed out.
  task report_use {
    loop {
      await Window.wait_for(["keydown", "input", "pointerdown", "wheel"])
      reply = await web.send("/in-use")
      if reply.status() == 204 { @used_at = Clock.now() }
      await sleep(pause)
    }
  }

  // A tab that's covered or offline isn't told when its session ends. Nor is one told that another
  // tab has used it, so this asks.
  task check_when_due {
    run while not Server.session_ended

    _reset = on_exit(() => @is_overdue = false)
    loop {
      await sleep(pause)
      @is_overdue = Clock.now() - @used_at >= idle_limit and not await is_confirmed()
    }
  }
}

fn is_confirmed() -> Bool {
  _ = await Server.account.my_name() catch _ { return false }
  true
}
