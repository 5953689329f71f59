// Runs a game at the terminal, a whole line at a time.
import io
import ./command
import ./deal { CardIndex }
import ./game { Game, Player, differs_by_own_card, has_two_people }
import ./gossip { Wits }
import ./help
import ./muttering
import ./preview
import ./results
import ./screen
import ./seating
import ./story
import ./swap_words

// A player quit, or the input ended.
pub type Abandoned {}

// These blank lines scroll a secret away, in a window that's no taller. README.md warns of that.
// The claims write 100 on purpose, so that a smaller number here fails their proofs.
const lines_to_hide = 100

pub fn run(edit game: Game) {
  proved require game.round.route.is_empty()

  var input = io.stdin()
  loop {
    play_round(edit game, edit input)
    if game.is_over() { break }
    if game.human_count() > 0 { pause(edit input, "\nPress Enter for the next rumor.") }
    game.start_next_round()
  }

  Console.print(results.verdict(game))
}

fn play_round(edit game: Game, edit input: io.Reader) {
  proved require game.round.route.is_empty()

  // Every knock's retelling is printed.
  claim if succeeds {
    every knocks in 1..=6 {
      any story.retelling(now) returned text {
        now.round.route.size == knocks and Console.print(text) called
      }
    }
  }

  // Each knock is chosen by the player whose turn it is.
  claim before human_turn(now, _) { now.is_human_turn() }
  claim before gossip_turn(now, wits) {
    now.players[now.round.seat_to_knock()].mind == :gossip(wits)
  }

  if game.is_screen_shared() {
    for seat, player in game.players {
      if player.mind is :human { peek_at_card(game, seat, edit input) }
    }
  }

  Console.print("\n{screen.round_start(game)}")
  while not game.round.is_over() {
    invariant every knocks in 1..=game.round.route.size {
      any story.retelling(now) returned text {
        now.round.route.size == knocks and Console.print(text) called
      }
    }

    Console.print("\n{screen.turn_start(game)}")
    match game.players[game.round.seat_to_knock()].mind {
      :human => human_turn(edit game, edit input)
      :gossip(wits) => gossip_turn(edit game, wits)
    }

    Console.print(story.retelling(game))
  }

  Console.print("")
  for seat in 0..game.players.size { mutter(game, seat) }
  Console.print(results.round_end(game))
}

// Answers the player's commands until they make a knock that's allowed.
fn human_turn(edit game: Game, edit input: io.Reader) {
  claim if succeeds { game.round.route.size == old game.round.route.size + 1 }
  claim before show_card(shown, seat, _) { seat == shown.round.seat_to_knock() }

  // Only the door that was just named is tried, and only until a knock is accepted.
  claim before Game.knock(_, door) {
    last command.parse returned some(:knock(named)) and named == door
  }

  claim before Game.knock(_, _) { Game.knock never returned _ }

  // Nothing else that's typed changes the game, except that `swap` may change the player's own
  // card. So it's still the same player's knock.
  claim before Game.knock(now, _) {
    differs_by_own_card(now, old game) and (Game.swap called or identical(now, old game))
  }

  claim before swap_in_private(_, _) { last command.parse returned some(:swap) }

  // And nothing but a swap uses up the swap.
  claim before swap_in_private(now, _) { Game.swap called or identical(now, old game) }

  // The doors can take a search of every route, so they're kept until a swap may change them.
  var doors = preview.doors(game)
  Console.print(doors)
  loop {
    invariant doors == preview.doors(game)  // They're never out of date.

    line = ask(edit input, screen.prompt(game))
    match command.parse(line.utf8_lossy(), game.round.deal.street) {
      none => Console.print("That's neither a door nor a command. Type help to see them.")
      some(:look) => Console.print(doors)
      some(:imagine(route)) => Console.print(preview.imagined(game, route))
      some(:hopes) => Console.print(screen.hope_list(game.round))

      // This refusal needs no privacy. It depends only on which knock this is, which everyone sees,
      // and reads the same whether or not the player has swapped.
      some(:swap) if game.round.is_players_last_knock() => Console.print(swap_words.too_late)
      some(:swap) => {
        swap_in_private(edit game, edit input)
        doors = preview.doors(game)
        Console.print(doors)
      }
      some(:story) => Console.print(story.so_far(game))
      some(:card) => {
        peek_at_card(game, game.round.seat_to_knock(), edit input)
        if game.is_screen_shared() { Console.print(doors) }
      }
      some(:board) => Console.print(screen.board(game.round))
      some(:help) => Console.print(help.rules(game.players))
      some(:quit) => fail Abandoned {}
      some(:knock(neighbor)) => {
        game.knock(neighbor) catch reason {
          Console.print(screen.refusal(reason, neighbor))
          continue
        }

        return
      }
    }
  }
}

fn peek_at_card(game: Game, seat: Size, edit input: io.Reader) {
  show_card(game, seat, edit input)
  hide_card(game, edit input)
}

// Even the refusal of a second swap is a secret, since it tells of the first.
fn swap_in_private(edit game: Game, edit input: io.Reader) {
  claim differs_by_own_card(game, old game)
  claim Game.swap called or identical(game, old game)
  claim Game.swap.calls.size <= 1
  claim never uses Game.swap_of except [Game.may_swap]

  // A player who may swap is asked, and gets the card that they name and no other.
  claim before Game.swap(_, card) {
    last command.parse_swap_answer returned some(:card(named)) and named == card
  }

  claim if succeeds and (old game).may_swap() {
    last command.parse_swap_answer returned some(answer)
      and (answer is :keep
        or answer is :card(named) and game.hand_of(game.round.seat_to_knock()) == named)
  }

  // On a shared screen, all of it comes after the player's name, and is then scrolled away.
  claim before Game.may_swap(now) { identical(now, old game) and show_card returned _ }
  claim if succeeds and has_two_people(game.players) {
    io.printed() is some(printed) and printed.ends_with(repeated_byte('\n', 100))
  }

  show_card(game, game.round.seat_to_knock(), edit input)
  if game.may_swap() {
    Console.print(screen.hope_list(game.round))
    has_swapped = ask_for_card(edit input) is some(card) and game.swap(card)
    Console.print(swap_words.outcome(has_swapped))
  } else {
    Console.print(swap_words.swapped_already)
  }

  hide_card(game, edit input)
}

// Returns none for an empty line.
fn ask_for_card(edit input: io.Reader) -> CardIndex? {
  loop {
    match command.parse_swap_answer(ask(edit input, swap_words.question).utf8_lossy()) {
      some(:card(card)) => return card
      some(:keep) => return none
      some(:quit) => fail Abandoned {}
      none => {}
    }
  }
}

fn show_card(game: Game, seat: Size, edit input: io.Reader) {
  claim before screen.secret_card(_, shown) { shown == seat }
  claim before screen.secret_card(_, _) {
    not has_two_people(game.players)
      or (wait_for_name(holder: game.players[seat]) returned _
        and last io.Reader.read_line returned some(line)
        and seating.is_name_of(game.players[seat], line))
  }

  claim if succeeds {
    any screen.secret_card(_, _) returned text { Console.print(text) called }
  }

  if game.is_screen_shared() { wait_for_name(edit input, game.players[seat]) }
  Console.print(screen.secret_card(game, seat))
}

fn hide_card(game: Game, edit input: io.Reader) {
  claim if succeeds and has_two_people(game.players) {
    io.printed() is some(printed) and printed.ends_with(repeated_byte('\n', 100))
  }

  if not game.is_screen_shared() { return }
  pause(edit input, "Press Enter to hide it.")
  for done in 0..lines_to_hide {
    invariant io.printed() is some(printed) and printed.ends_with(repeated_byte('\n', done))

    Console.print("")
  }
}

// The name is tried before `quit`, since somebody may be called Quit.
fn wait_for_name(edit input: io.Reader, holder: Player) {
  claim if succeeds {
    last io.Reader.read_line returned some(line) and seating.is_name_of(holder, line)
  }

  // The holder is asked before each line is read.
  claim before io.Reader.read_line(_, _) {
    last Console.print(question) returned _
      and question
        == if io.Reader.read_line called {
          screen.name_reminder(holder)
        } else {
          screen.name_prompt(holder)
        }
  }

  // The name is never refused, however many wrong answers came first.
  claim every io.Reader.read_line(_, _) returned answer {
    if answer is some(line) and seating.is_name_of(holder, line) { succeeds }
  }

  // Nothing is read after the name, or after the end of the input.
  claim before io.Reader.read_line(_, _) {
    every io.Reader.read_line(_, _) returned answer {
      answer is some(line) and not seating.is_name_of(holder, line)
    }
  }

  // No wrong answer but `quit` ends the game.
  claim if fails Abandoned(_) {
    last io.Reader.read_line returned answer
      and (answer is none or answer is some(line) and command.is_quit(line))
  }

  var line = ask(edit input, screen.name_prompt(holder))
  while not seating.is_name_of(holder, line) {
    invariant last io.Reader.read_line returned some(latest) and latest == line
    invariant every io.Reader.read_line(_, _) returned answer {
      answer is some(typed) and (typed == line or not seating.is_name_of(holder, typed))
    }

    if command.is_quit(line) { fail Abandoned {} }
    line = ask(edit input, screen.name_reminder(holder))
  }
}

fn gossip_turn(edit game: Game, wits: Wits) {
  claim game.round.route == old game.round.route + [(old game).gossip_door(wits)]
  claim Game.knock.calls.size <= 1

  // After the knock it's a rival's turn, so asking for a door then would read the rival's card.
  claim before Game.gossip_door(_, _) { Game.knock never called }

  mutter(game, game.round.seat_to_knock())
  game.knock(game.gossip_door(wits)) catch _ { panic("a gossip picks an open door") }
}

fn mutter(game: Game, seat: Size) {
  if game.players[seat].mind is :gossip(:sharp) {
    for line in muttering.suspicions(game, seat) { Console.print(line) }
  }
}

fn ask(edit input: io.Reader, question: Str) -> List<u8> {
  Console.print(question)
  input.read_line() else fail Abandoned {}
}

fn pause(edit input: io.Reader, message: Str) {
  // It goes on only when the message has been printed, and then a line has been read.
  claim before io.Reader.read_line(_, _) { Console.print(message) called }
  claim if succeeds { io.Reader.read_line returned some(_) }

  if command.is_quit(ask(edit input, message)) { fail Abandoned {} }
}
