// energy-savings BILLS TEMPERATURES RENOVATIONS
//   [--activity FILE] [--fahrenheit] [--confidence PERCENT]
//
// Exits with 0 if every site was assessed, whatever the verdicts, and with 1 if some site's data
// was rejected. It exits with 2, and reports on no site, if a file can't be read or has a bad row.
import cli
import io
import system
import ./input { BadFile, Portfolio }
import ./regression { Confidence }
import ./report
import ./sites
import ./weather { Scale }

// Says whether each site's renovation saved energy, once the weather is allowed for.
data Options {
  bills: cli.File,              // CSV with site, first_day, last_day, usage and maybe estimated
  temperatures: cli.File,       // CSV with site, date and temperature, which is the day's mean
  renovations: cli.File,        // CSV with site, first_day and last_day
  activity: cli.File?,          // CSV with site, first_day, last_day and level: how busy it was
  fahrenheit: Bool,             // the temperatures are in Fahrenheit, and not Celsius
  confidence: Confidence = 95,  // the intervals' confidence level
}

Options is cli.Cli {
  bills as "BILLS",
  temperatures as "TEMPERATURES",
  renovations as "RENOVATIONS",
  activity as "--activity FILE",
  confidence as "--confidence PERCENT"
}

type Failure { message: LogLine }

fn load(file: cli.File, add: fn(Str) fails BadFile) {
  text = io.read_text(file.path()) catch e { fail Failure { message: "{file}: {e.reason}" } }
  add(text) catch e {
    fail Failure { message: "{file}: {system.unquoted_line(e.message)}" }
  }
}

// Returns how many sites were rejected.
fn run(options: Options) -> Int {
  // A report is on the assessment just made, and names the scale and the level that it was made at.
  claim before report.assessed(_, reported, scale, level) {
    level == options.confidence
      and (scale is :fahrenheit) == options.fahrenheit
      and last sites.assess(_, scale, level) returned made
      and identical(made, reported)
  }

  scale: Scale = if options.fahrenheit { :fahrenheit } else { :celsius }
  var portfolio = Portfolio {}
  load(options.bills, text => portfolio.add_bills(text))
  load(options.renovations, text => portfolio.add_renovations(text))
  load(options.temperatures, text => portfolio.add_temperatures(text, scale))
  if options.activity is some(file) { load(file, text => portfolio.add_activity(text)) }
  if portfolio.sites.is_empty() {
    fail Failure { message: "{options.bills}: there are no bills" }
  }

  var rejected = 0, separator = ""
  for name, site in portfolio.sites {
    section = report.assessed(
      name,
      sites.assess(site, scale, options.confidence),
      scale,
      options.confidence,
    ) catch rejection {
      rejected += 1
      report.rejected(name, rejection)
    }

    io.write_stdout(separator + section) catch e {
      fail Failure { message: "the report is incomplete: {e}" }
    }

    separator = "\n"
  }

  rejected
}

fn main() -> u8 {
  options = cli.read<Options>("energy-savings") catch e { return cli.report(e) }
  rejected = run(options) catch failure { return io.report(2, failure.message) }
  if rejected > 0 { return io.report(1, "sites with rejected data: {rejected}") }
  0
}
