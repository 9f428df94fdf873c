// The Cat Is on It. Reads the player's lines, and prints the game's.
import cli
import io
import ./dialogue
import ./game { Game }
import ./narration
import ./page { Page }

// All dialogue goes through the function that's proved to put its speakers in one room.
claim never uses dialogue.talk_lines except [narration.tell_scene]
claim never uses dialogue.small_talk_line except [narration.tell_scene]
claim never uses dialogue.weather_line except [narration.tell_scene]

// Play a cat whose only power is choosing where to sleep. Type "help" in the game for its commands.
data Options {}

Options is cli.Cli

fn show(page: Page) { io.write_stdout(page.lines.join("\n") + "\n\n") }

fn play() {
  var game = Game.new(), input = io.stdin()
  show(game.opening())
  while not game.is_finished {
    line = input.read_line() else return
    show(game.respond(line.utf8_lossy()))
  }
}

fn main() -> u8 {
  _ = cli.read<Options>("cat-is-on-it") catch e { return cli.report(e) }
  play() catch e { return io.report(1, "cat-is-on-it: {e}") }
  0
}
