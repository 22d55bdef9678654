// kosher-prep FILE...
//
// Reads an event from the files, and prints its schedule. README.md describes the input.
import cli
import io
import printf
import system
import zone
import ./planner
import ./reader { BadInput, Source }
import ./refusal
import ./report

// Schedules a kosher caterer's cooking backward from serving time. The files give the event, the
// equipment, the recipes and the authority's rules, and README.md describes their lines.
data Options {
  files: Files,  // the files to read, in any order
}

type Files = List<cli.File> where it.size > 0

Options is cli.Cli { files as "FILE" }

table Outcome  | exit_code: u8 {
  scheduled    | 0
  no_schedule  | 1
  bad_input    | 2
  needs_ruling | 3
  output_lost  | 4
}

// The schedule that's printed is for the event that was read. It's never one of those that
// questions.stet plans on the assumption that the supervisor says yes.
claim before report.report(_, plan) {
  any reader.read_event(_, _) returned event { identical(plan.event, event) }
}

// A dish that has equipment of its own designation only uses any other if the menu gets no schedule
// with all such dishes kept to their own.
claim before report.report(_, plan) {
  if any stay in plan.stays { plan.event.leaves_own(stay.dish, stay.station) } {
    planner.search(plan.event.kept_to_own()) is :stuck(_)
  }
}

fn complain(outcome: Outcome, messages: [Text]) -> Outcome {
  for message in messages {
    io.print_error("kosher-prep: {printf.replace_control_chars(message)}")
  }

  outcome
}

fn print(outcome: Outcome, text: Str) -> Outcome {
  io.with_stdout(add => add(text)) catch e {
    return complain(:output_lost, ["the output is incomplete: {e.text()}"])
  }

  outcome
}

// A file that was read twice would double its orders. It's known by its device and inode, which are
// the same under every name, and is refused before it's opened again, since a pipe would wait.
fn read_sources(files: [cli.File]) -> List<Source> {
  var sources = List<Source>(), names = Map<(Int, Int), Text>()
  for file in files {
    name = file.text()
    stat = io.stat(file.path()) catch e { fail BadInput { messages: ["{e}"] } }
    if stat.map(found => (found.device, found.inode)) is some(identity) {
      if names.get(identity) is some(first) {
        fail BadInput { messages: ["{name}: this file is already given as {first}"] }
      }

      names[identity] = name
    }

    text = io.read_text(file.path()) catch e { fail BadInput { messages: ["{e}"] } }
    sources.push(Source { name, text })
  }

  sources
}

fn run(options: Options) -> Outcome {
  local = zone.local(system.time_zone()) catch e { return complain(:bad_input, ["{e}"]) }
  sources = read_sources(options.files) catch bad { return complain(:bad_input, bad.messages) }
  event = reader.read_event(local, sources) catch bad { return complain(:bad_input, bad.messages) }
  match planner.search(event) {
    :found(plan) => print(:scheduled, report.report(local, planner.keep_to_own(plan)))
    :stuck(dishes) => {
      why = refusal.explain(event, dishes)
      print(if why.awaits_ruling { :needs_ruling } else { :no_schedule }, why.text)
    }
  }
}

fn main() -> u8 {
  options = cli.read<Options>("kosher-prep") catch e { return cli.report(e) }
  run(options).exit_code
}
