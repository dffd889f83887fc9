// These tests run the real main on a fake terminal. Time is simulated, so waiting takes no time.
import sockets { FakeSignals }
import system { FakeEnv, FakeLog, FakeStdin, FakeStdout }
import unix { FakeTerminal }
import extra/tui

with Env = FakeEnv.new(),
  Log = FakeLog.new(),
  Signals = FakeSignals.new(),
  Stdin = FakeStdin { input: [], stays_open: true },
  Stdout, Console = FakeStdout.new(),
  Terminal = FakeTerminal.new()

test "a walk plays by itself, Ctrl-Q and Y quit, and the terminal is put back" {
  // If the Ctrl-Q were lost, the program would rightly keep running.
  run_as_written()
  Stdin.after(1s, " ")
  Stdin.after(20s, "\x11y")
  expect main() == 0 and Terminal.mode is :normal
  expect Stdout.out.contains("Which way is home?")
}

// Plays the practice walk and watches the next, with Enter to move on. Returns all that was drawn.
fn output_with(options: List<Text>) -> List<u8> {
  Env.arguments = options + ["--pace", "100ms"]
  Stdout.out.clear()
  for at, key in ["\r", "c", "\r", "x", "\x11", "y"] { Stdin.after(1s * (at + 1), key) }
  expect main() == 0 and Stdout.out.contains("You'll see how you did at the end.")
  Stdout.out
}

test "--seed repeats a game's walks, and --pace speeds them up" {
  run_as_written()
  first = output_with(["--seed", "7"])
  expect output_with(["--seed", "7"]) == first and output_with(["--seed", "8"]) != first
}

test "without --pace, a flash lasts two seconds" {
  run_as_written()
  (wait, is_asked) = each((7900ms, false), (8100ms, true))  // The practice walk has four flashes.
  Stdin.after(1s, " ")
  Stdin.after(1s + wait, "\x11y")
  expect main() == 0 and Stdout.out.contains("Which way is home?") == is_asked
}

test "without --seed, the walks aren't the same each time" {
  run_as_written()
  var outputs = Set<List<u8>>()
  for _ in 0..5 { outputs.add(output_with([])) }
  expect outputs.size > 1
}

// Runs main on these keys, with time for a whole walk after each. Returns its exit code.
fn run_with_keys(keys: [Str], options: List<Text> = []) -> u8 {
  run_as_written()
  Env.arguments = options + ["--pace", "100ms"]
  for at, key in keys { Stdin.after(2s * (at + 1), key) }
  exit_code = main()

  // The shell's screen comes back just once, so the program was never suspended.
  expect Stdout.out.utf8_lossy().count("\x1b[?1049l") == 1 and Terminal.mode is :normal
  exit_code
}

// Sends these keys at the first walk's question, and says whether X can then still answer it.
fn game_survives(keys: [Str]) -> Bool {
  expect run_with_keys([" ", "c", " "] + keys + ["x", "\x11", "y"]) == 0
  Stdout.out.contains("You'll see how you did at the end.")
}

test "Esc and Y start over, but Alt and a pointing key isn't Esc" {
  (bytes, survives) = each(("\x1b", false), ("\x1bz", true))
  expect game_survives([bytes, "y"]) == survives
}

test "Ctrl with Q, C or Z doesn't leave a visitor at the shell" {
  expect game_survives([each("\x1a", "\x11", "\x03"), "n"])
}

// Space and then this key, in turn. Two presses finish the practice walk, and two more each walk.
fn presses(count: Size, pointing_key: Str) -> List<Text> {
  List.filled_by(count, at => if at % 2 == 0 { " " } else { "{pointing_key}" })
}

// Runs once for each control key, with Alt and without. It's sent after `keys`, or together with
// the last of them if `is_at_once`. The library acts by itself on some keys that the view doesn't
// take, which no claim can see.
fn expect_control_keys_to_be_harmless(
  take keys: List<Text>,
  is_at_once: Bool = false,
  options: List<Text> = [],
) {
  slip = "{each("", "\x1b")}{Char(u8(each(0..32)))}"
  if is_at_once { keys[keys.size - 1].add(slip) } else { keys.push(slip) }

  // The program is still running a minute later, and hasn't gone back to the welcome.
  Signals.after(1m, :term)
  _ = run_with_keys(keys.map(key => key[..]), options)
  expect Signals.exit_signal == :term
  expect Stdout.out.utf8_lossy().count("Can you find your way home") == 1
}

test "no control key ends a game unasked, on any screen, with Alt or without" {
  set_time_limit(120s)

  // It comes right after the key that brings up a walk, the practice map, the screen between walks,
  // the summary or a map, or else it waits for a question.
  (count, is_at_once) = each((1, true), (2, true), (4, true), (22, true), (23, true), (3, false))
  var keys = presses(count, "c")
  if count >= 22 { keys[21].add("k") }  // The tenth answer may lead to an offer.
  expect_control_keys_to_be_harmless(keys, is_at_once)
}

test "no control key ends a game at the offer" {
  set_time_limit(120s)
  expect_control_keys_to_be_harmless(presses(22, "x"), options: ["--seed", "7"])
  expect Stdout.out.contains("We have a hunch")
}

test "no control key ends a game at K's prompt, or cuts it short" {
  set_time_limit(120s)
  expect_control_keys_to_be_harmless(presses(12, "x") + ["k"])
  expect Stdout.out.contains("Do you want to stop here?") and not Stdout.out.contains("give a hint")
}

test "no key that types a character loses the game, with Alt or without" {
  set_time_limit(120s)
  expect game_survives(["{each("", "\x1b")}{Char(u8(each(32..=127)))}"])
}

test "Enter, Tab, the arrows and the function keys don't lose the game" {
  key = each("\r", "\t", "\x1b[A", "\x1b[D", "\x1b[1;3D", "\x1b[3~", "\x1bOP")
  expect game_survives(["{each("", "\x1b")}{key}"])
}

// The library doesn't know this key, so it would read an Esc in front as Esc. These are xterm's.
test "the number pad's 5 with Num Lock off doesn't lose the game, with Alt or without" {
  expect game_survives([each("\x1b[E", "\x1b[1;3E")])
}

test "a pace of no time is refused" {
  Env.arguments = ["--pace", "0s"]
  expect main() == 2 and Log.lines.any(line => line.contains("has to be more than 0s"))
}

test "a command line that's wrong is refused in one line on standard error" {
  line = each("--pace fast", "--pace 2", "--seed seven", "--speed 2s", "extra")
  Env.arguments = line.words().map(word => "{word}")
  expect main() == 2 and Stdout.out.is_empty()
  expect Log.lines is [message] and not message.contains("\n")
}

test "a seed can be negative" {
  // This stops after five walks, to see the first one's map.
  keys = presses(12, "x") + ["k", "y", " ", "\x11", "y"]
  expect run_with_keys(keys.map(key => key[..]), ["--seed", "-1"]) == 0
  expect was_shown("From home, walk 5, right 90°, walk 5, left 135°, walk 1\n")
}

test "Ctrl-C isn't a success" {
  run_as_written()
  Stdin.after(1s, "\x03")
  expect main() == 130
}

test "on the welcome screen, Ctrl-Q quits at once" { expect run_with_keys(["\x11"]) == 0 }

test "the key that brought up the prompt decides the exit code" {
  (keys, exit_code) = each(
    ("\x03\x03y", 130),
    ("\x03\x11Y", 130),
    ("\x11y", 0),
    ("\x11\x03y", 0),
    ("\x03n\x11y", 0),
    ("\x03n\x1by\x11", 0),
    ("\x11n\x1by\x03", 130),
  )
  after_one_answer = " c x{keys}".char_list().map(key => "{key}")
  expect run_with_keys(after_one_answer.map(key => key[..])) == exit_code
  expect Stdin.scheduled.is_empty()
}

// Only the cells that change are sent, so this plays the output on a terminal, a frame at a time.
fn was_shown(text: Str) -> Bool {
  var screen = tui.Pane.new(80, 24, 0)
  for frame in Stdout.out.utf8_lossy().split_text("\x1b[?2026l") {
    _ = screen.push(frame)
    if screen.frame(0).text().contains(text) { return true }
  }

  false
}

// The terminal library waits after each Esc, to see whether it begins another key.
test "Esc that's held to go back doesn't bring the prompt up again" {
  run_as_written()
  Stdin.after(1s, " ")
  Stdin.after(2s, "\x11")
  Stdin.after(3s, "\x1b")
  for at in 0..each(100, 101) { Stdin.after(3500ms + 30ms * at, "\x1b") }
  Stdin.after(20s, "\x11y")
  Signals.after(1m, :term)
  expect main() == 0 and not was_shown("start over?")
  expect was_shown("Let go of the key for a moment.")
}

test "a signal or a hang-up ends the program even at a prompt" {
  signal: unix.SignalKind = each(:term, :int, :hup)
  Signals.after(1m, signal)
  _ = run_with_keys([" ", "c", " ", "x", each("\x1b", "\x11", "\x03")])
  expect Stdout.out.contains("This game will be lost.") and Signals.exit_signal == signal
}

test "Ctrl-C is caught even if the screen has no room for the prompt" {
  (Terminal.columns, Terminal.rows) = (1, 1)
  expect run_with_keys([" ", "\x03", "\x03", "\x1a", "n", "\x11", "y"]) == 0
}

test "the terminal is put back after SIGTERM" {
  run_as_written()  // If the signal were lost, the program would rightly keep running.
  Signals.after(1s, :term)
  _ = main()
  expect Terminal.mode is :normal and Signals.exit_signal == :term
}

test "the program says so if there's no terminal" {
  Terminal.attached = false
  expect main() == 1 and Log.lines.any(line => line.contains("can't use the terminal"))
}
