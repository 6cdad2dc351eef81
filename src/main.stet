import cli

// Finds loops and conflicts in a home's rules, across Home Assistant and openHAB.
data Options is cli.Cli {}

fn main() -> u8 {
  _ = cli.read<Options>("flicker") catch e { return cli.report(e) }
  0
}
