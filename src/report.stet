// Writes the report that the support team reads.
import ./advice { Adviser }
import ./blind_spots { are_left_out, has_no_blind_spot }
import ./caveats
import ./devices { Service }
import ./explanations
import ./history { History }
import ./home { Home }
import ./problems { Problem, Search }
import ./rules { DeviceId }
import ./scope { Scope }
import ./verdict { Verdict, rests_on }
import ./wording

pub data HistoryFailure { service: Service, device: DeviceId, reason: Text }

pub data Report {
  home: Home,
  search: Search,
  history: History,
  history_length: Duration,
  history_failures: List<HistoryFailure> = [],
  scope: Scope = :whole_home,
}

pub fn Report.verdict(self) -> Verdict { Verdict(@search, @history) }

pub fn Report.text(self, verdict: Verdict) -> Text {
  proved require every entry in verdict.reported { rests_on(entry, @history) }
  proved require if verdict.reported.is_empty() and verdict.doubtful.is_empty() {
    @search.problems.is_empty()
  }

  claim if result.starts_with("{@inventory()}\n{all_clear(@for_whom())}") {
    (if @scope is :whole_home { @search.problems.is_empty() })
      and (every entry in verdict.reported { not scope.is_in(@scope, entry.problem) })
      and (every problem in verdict.doubtful { are_left_out(problem.rule_ids, self) })
      and (every entry in verdict.reported {
        if entry.covered is some(problem) { not scope.is_in(@scope, problem) }
      })
      and has_no_blind_spot(self)
  }

  told = @scope.told(verdict.reported)
  doubts = @scope.kept_doubts(verdict, @home).map(problem => caveats.doubt(@home, problem))
  unchecked = doubts + caveats.lines(self)
  inventory = "{@inventory()}\n"
  headline =
    summary(told.map(entry => entry.problem), @for_whom(), is_complete: unchecked.is_empty())
  var text = "{inventory}{headline}\n"

  left_out = verdict.reported.size - told.size
  if left_out > 0 {
    text += "{left_out.with_noun("other problem doesn't", "other problems don't")} involve it.\n"
  }

  // A suggestion weighs all of the home's problems, whichever are told.
  adviser = Adviser(verdict.reported.map(entry => entry.problem))

  // What was seen to happen matters most, and then what neither service could have shown.
  ranked = told.sorted_by(
    entry => (entry.sighting is none, @home.services_of(entry.problem.rule_ids).size < 2)
  )
  for at, entry in ranked {
    text += "\n{explanations.paragraph(self, at + 1, entry, adviser)}\n"
  }

  if not unchecked.is_empty() {
    text += "\n{wording.paragraph("What couldn't be checked:", unchecked)}\n"
  }

  text
}

fn Report.inventory(self) -> Text {
  counts = Service.all.map(service => {
    device_count = @home.devices.count(device => device.listing(service) is not none)
    rule_count = @home.rules.count(rule => rule.service == service)
    "{service.title} has {device_count.with_noun("on/off device", "on/off devices")} and "
      + "{rule_count.with_noun("enabled rule", "enabled rules")}."
  })

  shared = @home.devices.count(device => device is :linked(_, _))
  "{counts.join(" ")} They share {shared.with_noun("device", "devices")}."
}

// What the summary adds if it's for one device.
fn Report.for_whom(self) -> Text {
  if @scope is :one_device(focus) { " for {wording.device(@home, focus.device)}" } else { "" }
}

fn all_clear(for_whom: Str) -> Text { "Found no loops or conflicts{for_whom}." }

fn summary(reported: [Problem], for_whom: Str, is_complete: Bool) -> Text {
  claim result.size >= all_clear(for_whom).size
  claim result.starts_with(all_clear(for_whom)) == (reported.is_empty() and is_complete)

  loops = reported.count(problem => problem.is_loop())
  conflicts = reported.size - loops
  if loops + conflicts > 0 {
    "Found {loops.with_noun("loop", "loops")} and {conflicts.with_noun("conflict", "conflicts")}"
      + "{for_whom}."
  } else if is_complete {
    all_clear(for_whom)
  } else {
    "Found no loops or conflicts{for_whom} in what could be checked."
  }
}
