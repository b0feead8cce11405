// fieldaudit MODULE APPROVED --goroot DIR [--goroot-src DIR] [--tags LIST] [--also FILE]
import cli
import grants
import io
import system
import ./approvals { ApprovedList }
import ./audit { Audit, Verdict }
import ./go_types { Graph }
import ./lists
import ./loader { Loaded, Loader, TypeName }
import ./report
import ./sign_offs { Ledger, is_signed_off }
import ./stamps

// Lists the JSON keys of a Go module's published types, and compares them with approved lists.
data Options {
  module_folder: cli.File,  // the folder that has go.mod
  approved: cli.File,       // a file of published types, each with its approved keys indented below
  goroot: cli.File,         // where Go is installed, as `go env GOROOT` prints it
  goroot_src: cli.File?,    // GOROOT's src folder, if that's a link, so that it may be followed
  tags: List<Text>,         // the build tags that the feed is built with, separated by commas
  also: List<cli.File>,     // another approved list, which is read after those before it
}

Options is cli.Cli {
  module_folder as "MODULE"
  approved as "APPROVED"
  goroot as "--goroot DIR"
  goroot_src as "--goroot-src DIR"
  tags as "--tags LIST"
  also as "--also FILE"
}

table exit_code(verdict: Verdict) -> u8 {
  :passed       => 0
  :failed       => 1
  :needs_review => 3
}

// The audit couldn't be finished, and the program exits with 2.
type Failure { message: Text }

fn read_list(file: cli.File) -> ApprovedList {
  text = io.read_text(file.path()) catch e { fail Failure { message: "{e.unquoted()}" } }
  approvals.parse(text) catch e { fail Failure { message: "{file.text()}: {e}" } }
}

// Go takes any other value to mean that it should look for a C compiler.
fn has_cgo() -> Bool? {
  value = try Env.get("CGO_ENABLED")
  if value == "1" { true } else if value == "0" { false } else { none }
}

fn load_types(options: Options, names: [TypeName]) -> Loaded {
  // The sandbox's folders are fixed before main starts, so a path inside --goroot can't be granted.
  extra = if options.goroot_src is some(folder) { folder.path() } else { options.goroot.path() }
  Loader.load(
    grants.readable(options.module_folder.path()),
    grants.readable(options.goroot.path()),
    grants.readable(extra),
    options.tags,
    has_cgo(),
    names,
  ) catch e {
    fail Failure { message: "{options.module_folder.text()}: {e.message}" }
  }
}

fn print(text: Str) {
  io.write_stdout(text) catch e { fail Failure { message: "the report is incomplete: {e}" } }
}

fn print_report(graph: Graph, audits: [Audit], ledger: Ledger) {
  claim if succeeds { io.write_stdout never failed }

  for audited in audits { print("{report.section(graph, audited, ledger)}\n") }
  print(report.unused_sign_offs(ledger) + report.summary(audits, ledger))
}

fn run(options: Options) -> Verdict {
  // There's no verdict unless the lists and the source were read, and the report was written.
  claim if succeeds { Loader.load returned _ and io.write_stdout never failed }
  claim if succeeds { io.read_text never failed and approvals.parse never failed }
  claim if succeeds {
    any lists.combine(given) returned _ { given.size == 1 + options.also.size }
  }

  // There's an audit for each type on the lists, and any one of them can keep the run from passing.
  claim if succeeds {
    any lists.combine(_) returned list { audit.of_type.calls.size == list.approvals.size }
  }

  // Each type is judged by its own approvals, though the types are loaded in another order.
  claim before audit.of_type(_, root, approval) {
    any load_types(_, names) returned loaded {
      any at, name in names { name == approval.type_name and loaded.roots.get(at) == root }
    }
  }

  claim if succeeds and result is :passed {
    every audit.of_type(graph, _, _) returned audited {
      (every checked in audited.keys { checked.is_approved })
        and not any lists.combine(_) returned list {
          any review in audited.to_review {
            not is_signed_off(
              graph,
              list.sign_offs,
              review,
              stamps.of_type(graph, review.place.type_id),
            )
          }
        }
    }
  }

  // A team may accept reviews by hand, so an unapproved key mustn't be taken for one.
  claim if succeeds {
    (result is :failed) == any audit.of_type(_, _, _) returned audited {
      any checked in audited.keys { not checked.is_approved }
    }
  }

  claim if succeeds and result is :needs_review {
    any audit.of_type(graph, _, _) returned audited {
      not any lists.combine(_) returned list {
        every review in audited.to_review {
          is_signed_off(graph, list.sign_offs, review, stamps.of_type(graph, review.place.type_id))
        }
      }
    }
  }

  given = [read_list(options.approved)] + options.also.map(file => read_list(file))
  names = lists.load_order(given)
  list = lists.combine(given) catch e { fail Failure { message: "{options.approved.text()}: {e}" } }
  Loaded { graph, roots } = load_types(options, names.keys())

  var audits = List<Audit>()
  for at, approval in list.approvals {
    invariant audit.of_type.calls.size == at
    invariant every audit.of_type(passed, _, _) returned audited {
      identical(passed, graph) and any kept in audits { identical(kept, audited) }
    }

    invariant every kept in audits {
      any audit.of_type(_, _, _) returned audited { identical(kept, audited) }
    }

    position = names.position(approval.type_name) else panic("every listed type is loaded")
    audits.push(audit.of_type(graph, roots[position], approval))
  }

  ledger = sign_offs.judge(graph, audits, list.sign_offs)
  print_report(graph, audits, ledger)
  audit.verdict(audits, ledger)
}

fn main() -> u8 {
  // Only a command line that's wrong, or that asks for help, skips the audit.
  claim run called or cli.read<Options> failed _
  claim if run called { (result == 0) == (run returned :passed) }
  claim if run returned :failed { result == 1 }
  claim if run returned :needs_review { result == 3 }
  claim if run failed _ { result == 2 }

  options = cli.read<Options>("fieldaudit") catch e { return cli.report(e) }
  verdict = run(options) catch failure {
    return io.report(2, "fieldaudit: {system.unquoted_line(failure.message)}")
  }

  exit_code(verdict)
}
