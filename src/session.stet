// The conversation with the player: a line comes in, and whole lines go out.
import ./budding
import ./command { Command }
import ./game { Game }
import ./moves { PrivateMove, Refusal }
import ./outlook
import ./picture { Ink }
import ./screen

pub type Session { pub readonly night: Game, ink: Ink, has_quit: Bool = false }
  claim every method { @night.wall.canvas.keeps_ice_of(old @night.wall.canvas) }

pub fn Session.new(take night: Game, ink: Ink = :plain) -> Session { Session { night, ink } }

pub fn Session.is_over(self) -> Bool { @has_quit or @night.wall.is_sunrise() }

pub fn Session.look(self) -> Text {
  tent = @night.wall
  if tent.is_sunrise() {
    screen.sunrise(tent, @ink)
  } else {
    screen.turn(tent, @night.player_hand(), @ink)
  }
}

pub fn Session.answer(edit self, line: Str) -> Text {
  require not @is_over()

  // A legal move always takes the night forward, and no other line changes the wall or a deck.
  claim if command.parse(line) returns :play(private_move)
      and private_move.is_legal(old @night.wall, :player) {
    @night.wall.step > old @night.wall.step
  } else {
    identical(@night, old @night)
  }

  // The move that's typed is the one that's played, and the player only misses a round once they
  // have neither tips nor buds.
  claim before Game.play(night, played) {
    if night.wall.step == old @night.wall.step {
      command.parse(line) returns :play(typed) and played == typed
    } else {
      played is none and night.wall.is_out(:player)
    }
  }

  request = command.parse(line) catch mistake { return mistake.advice }
  if @refusal(request) is some(reason) { return reason.advice() }

  match request {
    :play(private_move) => @play(private_move)
    :preview(private_move) => {
      move = private_move.revealed(@night.player_hand())
      screen.preview(move, outlook.preview(@night.wall, move), @ink)
    }
    :list_buds => screen.bud_list(outlook.best_buds(@night.wall))
    :look => @look()
    :help => screen.help()
    :quit => @quit()
  }
}

fn Session.refusal(self, request: Command) -> Refusal? {
  match request {
    :play(private_move) | :preview(private_move) => private_move.refusal(@night.wall, :player)
    :list_buds => budding.refusal(@night.wall, :player).map(reason => :cannot_bud(reason))
    :look | :help | :quit => none
  }
}

pub fn Session.quit(edit self) -> Text {
  @has_quit = true
  "You leave the tent before sunrise."
}

fn Session.play(edit self, private_move: PrivateMove) -> Text {
  require not @is_over()
  proved require private_move.is_legal(@night.wall, :player)
  claim @night.wall.step > old @night.wall.step

  var lines = screen.plays(@night.play(private_move))

  // Nothing can help a fern with neither tips nor buds, so the player isn't asked again.
  if @night.wall.is_out(:player) and not @is_over() {
    lines.push("Your last tip has died, and the night goes on without you.")
    while not @is_over() {
      invariant @night.wall.step > old @night.wall.step and @night.wall.is_out(:player)

      lines += screen.plays(@night.play(none))
    }
  }

  lines.push(@look())
  lines.join("\n")
}
