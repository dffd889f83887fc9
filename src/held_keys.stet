// Keeps a key that's held down from counting as a new press. A terminal doesn't say when a key
// comes up, and one that's held just repeats, so such a key has to wait until it has been quiet.
// The game says when a wait begins.
import ./direction { Direction }

// The longest gap is before the first repeat, and is 660 ms at most unless someone has changed the
// setting.
const max_repeat_gap = 750ms

// Each of these has two uses: it goes back from a prompt, and elsewhere moves on or starts over.
pub type CommandKey = space | enter | escape

pub type Key = direction(Direction) | command(CommandKey)

// The press that began a key's wait, or its latest repeat.
pub data Press { key: Key, time: Duration, is_repeat: Bool }

fn Press.may_be_held(self, now: Duration) -> Bool { now - @time <= max_repeat_gap }

pub type HeldKeys {
  pub readonly pointing: Press? = none,  // the eight share one wait, which the latest takes over
  pub readonly commands: [Press?; 3] = [none; 3],  // each has its own
}
  claim every command in CommandKey.all {
    if @commands[Int(command)] is some(press) { press.key == :command(command) }
  }

pub fn HeldKeys.new() -> HeldKeys { HeldKeys {} }

pub fn HeldKeys.begin_wait(edit self, key: Key, now: Duration) {
  @record(Press { key, time: now, is_repeat: false })
}

// Returns whether this press counts. If it doesn't, it's a repeat, and its key has to wait again.
pub fn HeldKeys.press(edit self, key: Key, now: Duration) -> Bool {
  is_repeat = @latest(key) is some(press) and press.key == key and press.may_be_held(now)
  if is_repeat { @record(Press { key, time: now, is_repeat }) }
  not is_repeat
}

// Says whether some pointing key wouldn't count yet.
pub fn HeldKeys.is_pointing_key_waiting(self, now: Duration) -> Bool {
  @pointing is some(press) and press.may_be_held(now)
}

// Says whether some command key has been ignored, and wouldn't count yet.
pub fn HeldKeys.is_command_key_repeating(self, now: Duration) -> Bool {
  @commands.any(latest => latest is some(press) and press.is_repeat and press.may_be_held(now))
}

// The latest press of the wait that this key uses.
fn HeldKeys.latest(self, key: Key) -> Press? {
  match key {
    :direction(_) => @pointing
    :command(command) => @commands[Int(command)]
  }
}

fn HeldKeys.record(edit self, press: Press) {
  match press.key {
    :direction(_) => @pointing = press
    :command(command) => @commands[Int(command)] = press
  }
}
