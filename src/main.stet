// The command: reads a league as JSON, resolves it and prints the report.
import cli
import io
import json
import system
import ../draft_picks { League, resolve }
import ./report { report }

// Works out who owns each draft pick. FILE holds the teams, drafts and agreements as JSON. With no
// FILE, or with -, they're read from standard input.
data Options { file: cli.FileOrDash? }

Options is cli.Cli { file as "FILE" }

fn report_error(exit_code: u8, message: Str) -> u8 {
  io.report(exit_code, "draft-picks: {system.unquoted_line(message)}")
}

// Returns the id of the agreement that has the `after` at `path`, where decoding `input` failed.
// Every refusal of a wait names its agreement, but a decoding error has only a path, such as
// "agreements[1].terms[0].after.years". There's no league to look the id up in, so this parses the
// input again, leniently enough to get past a repeated key or deep nesting.
fn agreement_with_wait(input: [u8], path: Str) -> Text? {
  if not is_in_wait(path) { return none }

  (index, _) = (try path.strip_prefix("agreements[")).cut(']')
  options = json.Options { allow_duplicates: true, keep_deeper_raw: true }
  document = json.parse_with(input, options) catch _ { return none }
  agreement = (try first_member(document.root(), "agreements")).item(try index.to_int())
  try (try first_member(agreement, "id")).as_text()
}

// A term is an item of a list, so the path to its `after` has "].after". That also matches a
// mistyped key such as `after_years`, or an `after` that's put on the agreement itself, so those
// refusals name the agreement too. It misses an `after` that's spelled with a JSON escape, since a
// path spells each key as the input does.
fn is_in_wait(path: Str) -> Bool { path.contains("].after") }

// Returns an object's first member with this name. Decoding stops where a key is repeated, so the
// first is the one that it read.
fn first_member(object: json.Node, name: Str) -> json.Node? {
  members = object.entries() catch _ { return none }
  (try members.first_where(member => member.name == name)).value
}

fn main() -> u8 {
  options = cli.read<Options>("draft-picks") catch e { return cli.report(e) }
  input = io.reader_or_stdin(options.file?.path()).read_all() catch e {
    return report_error(2, "{e}")
  }

  // Reading is strict, since skipping a misspelled "protected_top" would give a pick away.
  league = json.decode_strict<League>(input) catch e {
    subject = if agreement_with_wait(input, e.path) is some(id) { "agreement {id}: " } else { "" }
    return report_error(1, "{subject}{e}")
  }

  resolution = resolve(league) catch invalid { return report_error(1, "{invalid}") }
  io.with_stdout(print => print(report(resolution))) catch e {
    return report_error(3, "the output is incomplete: {e}")
  }

  0
}
