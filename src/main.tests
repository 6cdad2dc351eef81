// The command's options, settings and failures. The tests of what it reports are in command/, with
// a file for each subject, beside the helpers that they share: hubs, flat, stock and outcomes.
import server/scenarios {
  Behavior, Peers, peer_address, run_command, set_peer, set_peer_behavior, start_command,
}
import ./command/flat { Flat }
import ./command/hubs { Hubs, in_flat, serve }
import ./command/stock { keep_lit, save }

with scenarios
with Peers = Hubs {}

// Runs the real main against two fake services, on a simulated network and clock. The scene begins
// on 2027-03-01 at 09:00 UTC.
pub fn with_hubs(scene: fn()) { with_openhab_at(peer_address("openhab"), scene) }

fn with_openhab_at(url: Str, scene: fn()) {
  variables: [Str] = [
    "HOME_ASSISTANT_URL={peer_address("assistant")}",
    "HOME_ASSISTANT_TOKEN=assistant-token",
    "OPENHAB_URL={url}",
    "OPENHAB_TOKEN=openhab-token",
  ]
  scenarios.run(main, autostart: false, settings: variables, scene)
}

// ## Options and settings

test "a missing setting or a bad option exits with 2" {
  scenarios.run(main, autostart: false, () => {
    run = run_command("")
    expect run.exit_code == 2 and run.stderr.contains("HOME_ASSISTANT_URL")
    expect run_command("--hours 0").exit_code == 2
  })
}

test "--help names the options, a name with no option is refused, and neither sends a request" {
  with_hubs(() => {
    help = run_command("--help")
    expect help.exit_code == 0
      and help.stdout.contains("--hours")
      and help.stdout.contains("--device")

    bare = run_command("Lamp")
    expect bare.exit_code == 2 and bare.stdout == ""
    expect Peers.request_count == 0
  })
}

test "a token isn't sent to a plain http address, and nothing is sent to the other service" {
  with_openhab_at("http://hub.example", () => {
    run = run_command("")
    expect run.exit_code == 2 and run.stdout == ""
    expect run.stderr.contains("OPENHAB_TOKEN") and not run.stderr.contains("openhab-token")
    expect Peers.request_count == 0
  })
}

test "--hours says how far back both histories go" {
  with_hubs(() => {
    expect run_command("--hours 48").exit_code == 1
    expect Peers.asked_from.keys() == ["2027-02-27T09:00"] and Peers.request_count > 0
    expect run_command("--hours 9223372036854775807").exit_code == 2
  })
}

// ## Failures

test "if any part of either service can't be read, there's no report" {
  (peer, path, name) = each(
    ("assistant", "/api/states", "Home Assistant"),
    ("assistant", "/api/template", "Home Assistant"),
    ("assistant", "/api/config/automation", "Home Assistant"),
    ("openhab", "/rest/things", "openHAB"),
    ("openhab", "/rest/rules", "openHAB"),
  )
  behavior = each(Behavior { path, response: :status(401) }, Behavior { path, body: "<html>" })
  with_hubs(() => {
    set_peer_behavior(peer, behavior)
    run = run_command("")
    expect run.exit_code == 3 and run.stdout == "" and run.stderr.contains("can't read {name}")
    expect not run.stderr.contains("-token")
  })
}

test "whatever fails, the loop is reported or nothing is" {
  with_hubs(() => {
    set_peer(each("assistant", "openhab"), :flaky(20))
    run = simulate(only: [], () => run_command(""))
    expect (run.exit_code, run.stdout.contains("Found 1 loop")) is (1, true) | (3, false)
  })
}

// test/run.py tries a full disk.
test "a report that can't be printed exits with 3, though it has a problem" {
  serve(Flat { automations: [save()], rules: [keep_lit()] })
  in_flat(() => {
    process = start_command("")
    process.close_output()
    expect process.wait_for_exit(1m) == 3 and process.stderr().contains("can't print the report")
  })
}
