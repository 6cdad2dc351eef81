// flicker [--hours N] [--device NAME]
//
// HOME_ASSISTANT_URL and OPENHAB_URL say where the customer's two services are, and
// HOME_ASSISTANT_TOKEN and OPENHAB_TOKEN give access to them.
import cli
import io
import system
import tasks
import web
import ./api
import ./devices { Device, Service }
import ./history { History }
import ./home { Home }
import ./home_assistant { HomeAssistant, Snapshot }
import ./home_assistant_rules
import ./openhab { OpenHab }
import ./openhab_rules
import ./problems
import ./report { HistoryFailure, Report }
import ./rules { DeviceId, Rule }
import ./scope
import ./timeline { Sample }
import ./wording { listed, quoted }

// Nothing in the customer's home is changed. Rendering a template is a POST, but it only reads.
claim before web.Client.request(_, path, call) { call.method == "GET" or path == "/api/template" }
claim never uses network except [web.Client.request]

// Finds loops and conflicts in a home's rules, across Home Assistant and openHAB.
data Options {
  hours: Hours = 24,  // how much recent history to check
  device: Text?,      // tell only what involves the device with this name or id
}

Options is cli.Cli { device as "--device NAME" }

type Hours = Int where it >= 1

// 0 and 1 are for a report without and with problems.
type Failure = bad_setting(LogLine) | no_report(LogLine)

data Services { home_assistant: HomeAssistant, openhab: OpenHab }

// Half a home could look fine when the whole isn't, so if either service fails, there's no report.
fn read_home(services: Services, now: Moment) -> Home {
  (ours, theirs) = tasks.all(
    () => services.home_assistant.snapshot() catch e {
      fail Failure.no_report("can't read Home Assistant: {e}")
    },
    () => services.openhab.snapshot() catch e { fail Failure.no_report("can't read openHAB: {e}") },
  )

  linked = devices.link(ours.listings(), theirs.catalog().listings)
  their_zone = theirs.zone else ours.zone
  clock_shift = 1s * (ours.zone.offset_at(now).seconds - their_zone.offset_at(now).seconds)
  zone = copy ours.zone
  automations = read_automations(services.home_assistant, ours, linked) catch e {
    fail Failure.no_report("can't read Home Assistant: {e}")
  }

  all = automations + openhab_rules.read(theirs, linked, clock_shift)
  Home { devices: linked, rules: all, zone, is_openhab_zone_assumed: theirs.zone is none }
}

// A script is only fetched once an automation is known to reach it, so that no other can cost the
// report.
fn read_automations(
  service: HomeAssistant,
  take snapshot: Snapshot,
  linked: [Device],
) -> List<Rule> {
  var automations = home_assistant_rules.read(snapshot, linked)
  loop {
    wanted = home_assistant_rules.scripts_wanted(automations, snapshot)
    if wanted.is_empty() { return automations }
    for script in take service.scripts(wanted, snapshot.entities) {
      snapshot.scripts[copy script.entity_id] = script
    }

    home_assistant_rules.read_again(edit automations, Set.of(wanted), snapshot, linked)
  }
}

// A failure is returned as a value, so that it doesn't cancel the requests for other devices.
type HistoryReply = samples(List<Sample>) | failed(Text)

fn Services.history(self, service: Service, key: Str, from: Moment, to: Moment) -> HistoryReply {
  samples = match service {
    :home_assistant => @home_assistant.samples(key, from, to)
    :openhab => @openhab.samples(key, from, to)
  } catch e {
    return :failed(e.operator_message())
  }

  :samples(samples)
}

// The problems are worth reporting without a history, so a failure here only goes in the report.
fn add_history(edit report: Report, services: Services, now: Moment) {
  from = now - report.history_length
  findings = (report.search.problems + report.search.chases).flat_map(problem => problem.findings)
  for event in Set.of(findings.flat_map(finding => finding.events())) {
    if event is :clock(second) { report.history.record_clock(second, from, now) }
  }

  involved = Set.of(findings.flat_map(finding => finding.witnesses()))
  for service in Service.all {
    keys = involved.filter_map(id => (id, copy (try report.home.devices[id].listing(service)).key))
    replies = tasks.map(keys, max_tasks: api.calls_at_once, ((id, key)) => {
      (id, services.history(service, key, from, now))
    })

    for (device, reply) in replies {
      match reply {
        :samples(samples) => report.history.record(service, device, samples)
        :failed(reason) => report.history_failures.push(HistoryFailure { service, device, reason })
      }
    }
  }
}

fn pick_device(all: [Device], word: Str) -> DeviceId {
  fitting = devices.called(all, word)
  if fitting is [only] { return only }

  complaint = if fitting.is_empty() {
    "no on/off device has the name or id {quoted(word)}"
  } else {
    ids = fitting.map(id => quoted(all[id].key()))
    "{quoted(word)} fits several devices, so give one of their ids: {listed(ids)}"
  }

  fail Failure.bad_setting(system.unquoted_line(complaint))
}

fn run(history_length: Duration, device: Str?) -> u8 {
  claim before io.write_stdout(_) {
    HomeAssistant.snapshot returned _
      and OpenHab.snapshot returned _
      and HomeAssistant.scripts never failed
  }

  services = Services {
    home_assistant: home_assistant.connect(),
    openhab: openhab.connect(),
  } catch e {
    fail Failure.bad_setting("{e}")
  }

  now = Clock.now()
  if history_length > now - Moment.epoch() {
    fail Failure.bad_setting("--hours reaches back before 1970")
  }

  home = read_home(services, now)
  picked: DeviceId? = if device is some(word) { pick_device(home.devices, word) } else { none }
  search = problems.search(home.rules)
  var report = Report { home, search, history: History(home.zone), history_length }
  if picked is some(id) {
    report.scope = scope.around(id, report.home.rules, report.search)
  }

  add_history(edit report, services, now)
  verdict = report.verdict()
  io.write_stdout(report.text(verdict)) catch e {
    fail Failure.no_report("can't print the report: {e}")
  }

  if report.scope.told(verdict.reported).is_empty() { 0 } else { 1 }
}

fn main() -> u8 {
  options = cli.read<Options>("flicker") catch e { return cli.report(e) }
  run(1h * options.hours, options.device) catch failure {
    match failure {
      :bad_setting(message) => io.report(2, "flicker: {message}")
      :no_report(message) => io.report(3, "flicker: {message}")
    }
  }
}
