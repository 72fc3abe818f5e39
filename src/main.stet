import cli

// Bluff against sumo wrestlers about how much lunch was eaten.
data Options {}

Options is cli.Cli

fn main() -> u8 {
  _ = cli.read<Options>("stew") catch e { return cli.report(e) }
  Console.print("WHO ATE THE STEW")
  0
}
