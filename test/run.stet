// Types into the built program, PROGRAM, on a terminal of its own, and checks what it draws.
import exec
import net
import system
import tasks
import extra/tui

// Plays the program's output on `screen`, which is a terminal emulator, until that shows `text`.
fn wait_for(terminal: net.Conn, edit screen: tui.Pane, text: Str) {
  while not screen.frame(0).text().contains(text) {
    output = tasks.limit_waits(10s, () => terminal.next()) catch _ { none }
    _ = screen.push(output else panic("it didn't show {text}, but {screen.frame(0).text()}"))
  }
}

fn main() {
  program = Env.get("PROGRAM") else panic("PROGRAM isn't set")
  command = exec.any_command([copy Str(program), "--pace", "10ms", "--seed", "7"])
  options = exec.Start {
    input: :terminal,
    output: :terminal,
    rows: 24,
    columns: 80,
    input_permit: exec.any_input(),
  }

  :started(child) = exec.start(command, options) else panic("it didn't start")
  terminal = Exec.stream(child, :input) else panic("it has no terminal")
  var screen = tui.Pane.new(80, 24, 0)
  wait_for(terminal, edit screen, "Space: start")
  terminal.add(" ".bytes)
  wait_for(terminal, edit screen, "Which way is home?")
  terminal.add("c".bytes)
  wait_for(terminal, edit screen, "Right!")
  for walk in 1..=16 {
    terminal.add(" ".bytes)
    wait_for(terminal, edit screen, "Which way is home?")
    terminal.add("x".bytes)
    wait_for(terminal, edit screen, match walk {
      10 => "We have a hunch"
      16 => "Sixteen walks give a hint"
      else => "Space: next walk"
    })
  }

  terminal.add(" ".bytes)
  wait_for(terminal, edit screen, "What you seemed to imagine")

  // The next visitor stops early, after the practice walk and five more.
  terminal.add("\x1b".bytes)
  wait_for(terminal, edit screen, "Do you want to start over?")
  terminal.add("y".bytes)
  wait_for(terminal, edit screen, "Space: start")
  for walk in 0..=5 {
    terminal.add(" ".bytes)
    wait_for(terminal, edit screen, "Which way is home?")
    terminal.add("c".bytes)
    wait_for(terminal, edit screen, if walk == 0 { "Right!" } else { "{walk} of 10 done" })
  }

  terminal.add("k".bytes)
  wait_for(terminal, edit screen, "Do you want to stop here?")
  terminal.add("y".bytes)
  wait_for(terminal, edit screen, "Five walks give a hint")

  // Ctrl-Z mustn't suspend it, or Ctrl-Q would go unread.
  terminal.add("\x1a\x11".bytes)
  wait_for(terminal, edit screen, "Do you want to quit?")
  terminal.add("y".bytes)

  // Read to the end, since it can't end while the terminal's buffer is full.
  while tasks.limit_waits(10s, () => terminal.next()) is not none {}
  if not exec.wait_for_end(child) is :exited(0) { panic("it didn't end cleanly") }
}
