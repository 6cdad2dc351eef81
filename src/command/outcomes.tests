// Reads what a run of the command printed.
import server/scenarios { CommandResult }

// ## Problems

pub const across_both = "across both services"

pub const in_home_assistant = "within Home Assistant"

pub fn has_one_loop(run: CommandResult, status: Str, place: Str = across_both) -> Bool {
  has_one_problem(run, "1 loop and 0 conflicts", "{status} loop {place}")
}

pub fn has_one_conflict(run: CommandResult, status: Str, place: Str = across_both) -> Bool {
  has_one_problem(run, "0 loops and 1 conflict", "{status} conflict {place}")
}

fn has_one_problem(run: CommandResult, counts: Str, heading: Str) -> Bool {
  run.exit_code == 1 and run.stdout.contains("Found {counts}.\n\n1. {heading}\n")
}

// Each problem's heading, without its number, by the device whose change begins it.
pub fn headings(run: CommandResult) -> Map<Text, Text> {
  Map.of_pairs(run.stdout.split_text("\n\n").filter_map(paragraph => {
    (heading, steps) = paragraph.cut_text("\n  When \"")
    (Text((try steps).cut('"').0), Text(try heading.cut(' ').1))
  }))
}

pub fn sentence_for(run: CommandResult, rule: Str) -> Text {
  run.stdout.lines().first_where(line => line.contains("rule \"{rule}\" turns")) else ""
}

// What a device's report says after its summary, if one problem is left out.
pub const one_other = "\n1 other problem doesn't involve it."

// ## What couldn't be checked

pub fn is_all_clear(run: CommandResult) -> Bool {
  run.exit_code == 0 and run.stdout.ends_with("\nFound no loops or conflicts.\n")
}

// Nothing is reported, and just one line under "What couldn't be checked" has all of `words`.
pub fn has_just_a_line(run: CommandResult, words: [Str]) -> Bool {
  run.exit_code == 0
    and run.stdout.contains(
      "\nFound no loops or conflicts in what could be checked.\n\nWhat couldn't"
    )
    and caveats_with(run, words).size == 1
    and not run.stdout.contains("Suggestion")
}

// The lines under "What couldn't be checked" that have all of `words`.
pub fn caveats_with(run: CommandResult, words: [Str]) -> List<Text> {
  (_, caveats) = run.stdout.cut_text("\nWhat couldn't be checked:\n")
  (caveats else "").lines()
    .filter(line => words.all(word => line.contains(word)))
    .map(line => copy line)
}

// How the line about an automation's unread parts begins.
pub fn unread_in(automation: Str) -> Text { "In the Home Assistant rule \"{automation}\": " }
