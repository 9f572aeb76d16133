// The `shrimp` command. This is the only module that reads or prints.
import cli
import io
import system
import ./crop
import ./entries { read_entries }
import ./farm { Farm }
import ./farm_file { parse_farm }
import ./measures { Count }
import ./plan { Plan }
import ./ranking
import ./report
import ./sample { read_sample }
import ./shorthand { read_packing }
import ./unreadable { BadLine, Unreadable }
import ./writing { offer_line }

// Decodes shrimp trade shorthand, and restates offers in terms of live animals.
data Options {
  farm: cli.File?,  // the farm's abbreviations and yields, if they aren't in farm.txt
  command: Command,
}

type Command =
  | decode(offers: cli.FileOrDash?)                    // spell out each offer
  | rank(offers: cli.FileOrDash?)                      // rank offers by price per live kg
  | fit(sample: cli.FileOrDash?, FitOptions)           // show which grades a pond sample fits
  | buyers(offers: cli.File, sample: cli.FileOrDash?)  // share a sample among the best offers
  // plan the sale of a whole harvest
  | harvest(offers: cli.File, sample: cli.FileOrDash?, HarvestOptions)

data FitOptions {
  cut: Text?,      // the cut to grade for, if it isn't the first that has grades
  packing: Text?,  // for the offer lines, such as "6x1.8kg 10% glaze"
}

data HarvestOptions {
  kg: Count,  // the harvest's live kilograms
}

FitOptions is cli.Cli { cut as "--cut CODE", packing as "--packing TEXT" }
HarvestOptions is cli.Cli { kg as "--kg N" }
Options is cli.Cli { farm as "--farm FILE", command as "COMMAND" }

data Outcome { output: Text, has_flags: Bool }

// An input that the command can't go on without.
data BadInput { message: Text }

// A file's text, and its name for messages.
data Source { name: Text, text: Text }

fn read_source(name: Str, path: Path?) -> Source {
  bytes = io.reader_or_stdin(path).read_all() catch e {
    fail BadInput { message: "{e.unquoted()}" }
  }

  text = bytes.into_text() else fail BadInput { message: "{name}: it isn't UTF-8 text" }
  Source { name, text }
}

fn read_named(file: cli.File) -> Source { read_source(file.text(), file.path()) }

fn read_operand(operand: cli.FileOrDash?) -> Source {
  file = operand?.file() else return read_source("standard input", none)
  read_named(file)
}

fn Source.parse<T>(self, parser: fn(Str) -> T fails BadLine | Unreadable) -> T {
  parser(@text) catch e {
    fail BadInput {
      message: match e {
        BadLine(line) => "{@name}, line {line.number}: {line.reason}"
        Unreadable(file) => "{@name}: {file.reason}"
      },
    }
  }
}

fn read_farm(file: cli.File?) -> Farm {
  source = match file {
    some(named) => read_named(named)
    none => read_source("farm.txt", "farm.txt")
  }

  source.parse(text => parse_farm(text))
}

fn decode(farm: Farm, offers: Source) -> Outcome {
  found = read_entries(farm, offers.text)
  Outcome {
    output: report.decoded(farm, found),
    has_flags: not found.all(entry => entry.is_fully_decoded()),
  }
}

fn rank(farm: Farm, offers: Source) -> Outcome {
  ranked = ranking.rank(read_entries(farm, offers.text))
  Outcome { output: report.ranked(farm, ranked), has_flags: not ranked.left_out.is_empty() }
}

fn fit(farm: Farm, weights: Source, options: FitOptions) -> Outcome {
  ladder = farm.ladder(options.cut) catch e { fail BadInput { message: e.reason } }
  packing = read_packing(farm, options.packing else "") catch e {
    fail BadInput { message: "--packing: {e.reason}" }
  }

  animals = weights.parse(text => read_sample(text))
  fitted = crop.fit_ladder(ladder, packing, animals)
  lines = fitted.shares.map(share => offer_line(farm, share.outlet)) catch e {
    fail BadInput { message: e.reason }
  }

  Outcome { output: report.graded(animals, fitted) + report.offer_lines(lines), has_flags: false }
}

fn buyers(farm: Farm, offers: Source, weights: Source) -> Outcome {
  ranked = ranking.rank(read_entries(farm, offers.text))
  animals = weights.parse(text => read_sample(text))
  Outcome {
    output: report.buyers(farm, animals, crop.fit_bids(ranked, animals), ranked.left_out),
    has_flags: not ranked.left_out.is_empty(),
  }
}

fn harvest(farm: Farm, offers: Source, weights: Source, kilograms: Count) -> Outcome {
  ranked = ranking.rank(read_entries(farm, offers.text))
  animals = weights.parse(text => read_sample(text))
  planned = Plan(ranked.bids, farm.costs, animals, kilograms)
  Outcome {
    output: report.harvest(farm, planned, ranked.left_out),
    has_flags: not ranked.left_out.is_empty(),
  }
}

fn run(options: Options) -> Outcome {
  farm = read_farm(options.farm)
  match options.command {
    :decode(offers) => decode(farm, read_operand(offers))
    :rank(offers) => rank(farm, read_operand(offers))
    :fit(weights, choices) => fit(farm, read_operand(weights), choices)
    :buyers(offers, weights) => buyers(farm, read_named(offers), read_operand(weights))
    :harvest(offers, weights, size) =>
      harvest(farm, read_named(offers), read_operand(weights), size.kg)
  }
}

fn main() -> u8 {
  options = cli.read<Options>("shrimp") catch e { return cli.report(e) }
  outcome = run(options) catch e {
    return io.report(2, "shrimp: {system.unquoted_line(e.message)}")
  }

  io.with_stdout(add => add(outcome.output)) catch e {
    return io.report(3, "shrimp: the output is incomplete: {e}")
  }

  if outcome.has_flags { 1 } else { 0 }
}
