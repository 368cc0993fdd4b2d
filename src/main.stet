// cable-review SITE ROUTE [--previous ROUTE]
import cli
import io
import system
import ./geometry { Polyline }
import ./input { Mistake }
import ./report
import ./review { Review, review }
import ./site { Site, is_faraway, max_route_gap }

// No route that's far from the site is ever reviewed.
claim before review(route, against) { not is_faraway(route, against) }

// Nor is a site with a repeater that's too far from its cable to protect it.
claim before review(_, against) {
  every cable in against.cables { cable.has_no_stray_repeater() }
}

// Checks a proposed cable route against existing cables and anchorages. Exits with 0 if the route
// passes, 1 if it fails, and 2 if it couldn't be reviewed.
data Options {
  site: cli.File,       // the limits, existing cables and anchorages
  route: cli.File,      // the proposed route, with X Y in whole meters on each line
  previous: cli.File?,  // compare the findings with those of this earlier route
}

Options is cli.Cli {
  site as "SITE", route as "ROUTE", previous as "-p --previous ROUTE"
}

data BadFile { message: Text }

fn load<T: Owned>(file: cli.File, parse: fn(Str) -> T fails Mistake) -> T {
  text = io.read_text(file.path())
  parse(text) catch mistake {
    line = if mistake.line is some(number) { ":{number}" } else { "" }
    fail BadFile { message: "{file.text()}{line}: {mistake.message}" }
  }
}

fn load_site(file: cli.File) -> Site { load(file, input.read_site) }

fn load_route(file: cli.File) -> Polyline { load(file, input.read_route) }

fn review_file(file: cli.File, site: Site) -> Review {
  claim if succeeds {
    any load_route(from) returned route {
      identical(from, file) and identical(result, review(route, site))
    }
  }

  proposed = load_route(file)
  if site.is_far_from(proposed) {
    reason = "the route is more than {max_route_gap} m from all of the site"
    fail BadFile { message: "{file.text()}: {reason}: X and Y may be swapped" }
  }

  review(proposed, site)
}

// Prints the report, and returns true if the route passes.
fn run(options: Options) -> Bool {
  // What's printed is the whole report, on the review whose verdict is returned.
  claim if succeeds {
    any report.render(_, reviewed, _) returned text {
      io.printed() == text and result == reviewed.passes()
    }
  }

  // The report is on the routes that were named, each in its role, against all of the site.
  claim before report.render(shown, reviewed, earlier) {
    any load_site(from) returned loaded {
      identical(from, options.site)
        and identical(shown, loaded)
        and (any review_file(file, against) returned found {
          identical((file, against, found), (options.route, loaded, reviewed))
        })
        and match (options.previous, earlier) {
          (some(named), some(before)) => any review_file(file, against) returned found {
            identical((file, against, found), (named, loaded, before))
          }
          (none, none) => true
          else => false
        }
    }
  }

  site = load_site(options.site)
  current = review_file(options.route, site)
  previous = options.previous.map(file => review_file(file, site))
  io.write_stdout(report.render(site, current, previous))
  current.passes()
}

fn main() -> u8 {
  // Apart from --help, only a route that passes exits with 0.
  claim (result == 0) == ((run returned true) or (cli.report returned 0))

  options = cli.read<Options>("cable-review") catch e { return cli.report(e) }
  passes = run(options) catch e {
    message = match e {
      BadFile(bad) => bad.message
      io.Error(failure) => "{failure.unquoted()}"
    }

    return io.report(2, "cable-review: {system.unquoted_line(message)}")
  }

  if passes { 0 } else { 1 }
}
