// Proposes hand rankings for an invented deck.
import cli
import io
import system
import ./description
import ./report
import ./simulation { Deals }

// Deals many hands from the deck that DECK describes, and ranks its scoring combinations from
// rarest to most common. With - for DECK, it reads standard input.
data Options {
  deck: cli.FileOrDash,
  deals: Deals = 10_000_000,  // how many hands to deal
  seed: Int?,                 // repeat the deals of an earlier report
  plain: Bool,                // inspect each hand alone, which is slow and gives the same report
  brief: Bool,                // print just the ranking, on one line (≈ is too close to order)
}

Options is cli.Cli { deck as "DECK", deals as "-n --deals", seed as "--seed" }

fn complain(exit_code: u8, message: Str) -> u8 {
  io.report(exit_code, "handrank: {system.unquoted_line(message)}")
}

fn main() -> u8 {
  // --plain decides which version counts. Their reports are the same, so no test could tell.
  claim before simulation.simulate_plainly(_, _, _) {
    cli.read<Options> returned Options { plain: true, .. }
  }

  claim before simulation.simulate_deals(_, _, _) {
    cli.read<Options> returned Options { plain: false, .. }
  }

  options = cli.read<Options>("handrank") catch e { return cli.report(e) }
  bytes = io.reader_or_stdin(options.deck.path()).read_all() catch e { return complain(2, "{e}") }
  text = bytes.utf8() else return complain(1, "the description isn't UTF-8 text")
  game = (if options.brief {
    description.parse_for_brief(text)
  } else {
    description.parse(text)
  }) catch mistake {
    place = if mistake.line is some(line) { "line {line}: " } else { "" }
    return complain(1, "{place}{mistake.message}")
  }

  seed = options.seed else Random.below(1_000_000_000)
  tally = if options.plain {
    simulation.simulate_plainly(game, options.deals, seed)
  } else {
    simulation.simulate_deals(game, options.deals, seed)
  }

  output = if options.brief {
    report.write_brief(game, tally)
  } else {
    report.write(game, tally, seed)
  }

  io.write_stdout(output) catch e { return complain(3, "the report is incomplete: {e}") }

  0
}
