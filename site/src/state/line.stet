// Carries text between the observer's window and the baby's screen. It's a port so that a test can
// cut it without a word, as a crash would. A window that a test closes always says goodbye.
import browser

pub type End = observer | screen

// Each line has a name, and a window holds just one of its ends.
pub port Line {
  // The window hears the line for as long as the task that opened it runs.
  open(name: Str)
  send(name: Str, to: End, message: Str)
  receive(name: Str, at: End) within forever -> heard(Text)
}

data Opened { channel: BroadcastChannel, unread: List<Text> = [] }

var opened = Map<Text, Opened>()

pub data BrowserLine {}

pub BrowserLine is Line {
  fn open(self, name: Str) { open_channel(name) }

  fn send(self, name: Str, _to: End, message: Str) {
    if line.opened.get(name) is some(it) { it.channel.post_message(message) }
  }

  fn receive(self, name: Str, _at: End) -> Line.receive { :heard(await next_message(name)) }
}

fn open_channel(name: Text) {
  channel = BroadcastChannel(name)
  @opened[name] = Opened { channel }
  channel.on_message(event => {
    if event.data?.as_text() is some(message) { @opened[name].unread.push(message) }
  })
}

fn next_message(name: Text) -> Text {
  await until not @opened[name].unread.is_empty()
  @opened[name].unread.remove(0)
}
