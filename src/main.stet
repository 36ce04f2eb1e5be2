// icache: predicts instruction cache misses in Lark images.
import cli

// Predicts instruction cache misses in a Lark image.
data Options {}

Options is cli.Cli

fn main() -> u8 {
  _ = cli.read<Options>("icache") catch e { return cli.report(e) }
  0
}
