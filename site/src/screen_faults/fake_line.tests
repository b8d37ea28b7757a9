// Lines between observers and their screens, which a test can cut as a crash or a freeze would.
import ../state/line { End, Line }

data Letter { name: Text, to: End, message: Text }

// A screen that's stalled says nothing, and hears what it missed once it wakes. One that's deaf
// goes on talking. An observer who's behind hears the screen's words late.
pub shared type FakeLine {
  pub is_cut: Bool = false,
  pub is_screen_stalled: Bool = false,
  pub is_screen_deaf: Bool = false,
  pub is_observer_behind: Bool = false,
  pub unread: List<Letter> = [],
}

pub FakeLine is Line {
  fn open(edit self, name: Str) { @unread.retain(letter => letter.name != name) }

  fn send(edit self, name: Str, to: End, message: Str) {
    if @is_screen_stalled and to is :observer { return }
    if @is_screen_deaf and to is :screen { return }
    if not @is_cut { @unread.push(Letter { name, to, message }) }
  }

  fn receive(edit self, name: Str, at: End) -> Line.receive {
    if @is_screen_stalled and at is :screen { return :timed_out }
    if @is_observer_behind and at is :observer { return :timed_out }
    next =
      @unread.find_where(letter => letter.name == name and letter.to == at) else return :timed_out
    :heard(@unread.remove(next).message)
  }
}
