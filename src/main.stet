// regroup [--last MANIFEST] [--prefetch PERCENT] [FILE]
//
// Reads an application's description, and prints the manifest of its bundles.
import cli
import io
import json
import ./app { App, Description }
import ./comparison { Comparison }
import ./last { LastManifest, LastProblem, LastRelease }
import ./manifest { Manifest }
import ./outcome { Outcome, is_chosen_against }
import ./plan { BadProposal }
import ./prefetch { Threshold }
import ./prefetch_rules { prefetches_rightly }
import ./release_rules { follows }
import ./rules { keeps_rules }
import ./warnings { has_warned, warn_about }

// Regroups a web application's modules into shared downloads, and prints a manifest as JSON.
data Options {
  file: cli.FileOrDash?,  // the modules, screens and visits, as JSON (default: standard input)
  last: cli.File?,        // the last release's manifest, whose bundles and ids may be kept
  prefetch: Threshold?,   // prefetch the screens that at least this share of visitors opens next
}

Options is cli.Cli {
  file as "FILE", last as "--last MANIFEST", prefetch as "--prefetch PERCENT"
}

type FailureCode = u8 where it != 0
type Failure { exit_code: FailureCode, message: LogLine }

fn read_app(file: cli.FileOrDash?) -> App {
  source = io.reader_or_stdin(file?.path()).read_all() catch e {
    fail Failure { exit_code: 2, message: "{e}" }
  }

  App.read(source) catch e { fail Failure { exit_code: 1, message: "{e}" } }
}

fn read_last(file: cli.File) -> LastRelease {
  claim if succeeds {
    any io.Reader.read_all(_) returned source {
      json.decode_strict<LastManifest>(source, ignores_unknown_names: true) returns manifest
        and result.matches(manifest)
    }
  }

  source = io.reader(file.path()).read_all() catch e { fail last_failure(2, "{e}") }
  LastRelease.read(source) catch e { fail last_failure(1, "{e}") }
}

fn last_failure(exit_code: FailureCode, reason: LogLine) -> Failure {
  Failure { exit_code, message: "can't use the last manifest: {reason}" }
}

fn bundler_bug(problem: BadProposal) -> Failure {
  Failure { exit_code: 4, message: "this is a bug: a bundler's proposal {problem.message}" }
}

fn as_json(manifest: Manifest) -> Text {
  claim json.try_decode<Manifest>(result) == manifest

  "{json.pretty(json.encode(manifest))}\n"
}

fn run(options: Options) {
  // All that's printed is one manifest, which is for the description that was read and keeps the
  // rules, whatever the last manifest says.
  claim if succeeds {
    any io.Reader.read_all(_) returned source {
      json.decode_strict<Description>(source) returns description
        and any publish(manifest, compared) returned _ {
          compared.old_way.plan.app.matches(description)
            and manifest.is_of(compared)
            and keeps_rules(manifest, description)
            and prefetches_rightly(manifest, description, options.prefetch)
            and (if options.last is none {
              manifest.stands_alone()
            } else {
              any read_last(_) returned earlier { follows(manifest, earlier, description) }
            })
            and io.printed() == as_json(manifest).bytes
        }
    }
  }

  // With a last manifest, it's the release that was chosen against that one.
  claim if succeeds and options.last is not none {
    any read_last(_) returned earlier {
      any publish(manifest, _) returned _ { is_chosen_against(manifest, earlier) }
    }
  }

  // The only warnings are for that manifest's rejection and heavy screens, and none is left out.
  claim if succeeds {
    any publish(manifest, compared) returned _ { has_warned(manifest, compared) }
  }

  claim publish.calls.size <= 1

  app = read_app(options.file)
  last = options.last.map(file => read_last(file))
  outcome = Outcome.new(app, last, options.prefetch) catch e {
    fail match e {
      BadProposal(problem) => bundler_bug(problem)
      LastProblem(problem) => last_failure(1, "{problem}")
    }
  }

  publish(outcome.manifest, outcome.comparison)
}

fn publish(manifest: Manifest, comparison: Comparison) {
  claim if succeeds { io.printed() == as_json(manifest).bytes }
  claim if succeeds { has_warned(manifest, comparison) }

  io.write_stdout(as_json(manifest)) catch e {
    fail Failure { exit_code: 3, message: "the manifest is incomplete: {e}" }
  }

  warn_about(manifest, comparison)
}

fn main() -> u8 {
  // A build goes by the exit code, and saves whatever was printed. So once the options are read, 0
  // means that one run succeeded, and nothing else writes to standard output.
  claim if cli.read<Options> returned _ { (result == 0) == (run returned _) }
  claim run.calls.size <= 1
  claim never uses Stdout except [run, cli.read, cli.report]

  options = cli.read<Options>("regroup") catch e { return cli.report(e) }
  run(options) catch failure {
    return io.report(failure.exit_code, "regroup: {failure.message}")
  }

  0
}
