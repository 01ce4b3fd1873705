// settle CONTRACT LOAD
import cli

// Settles a load of wastepaper against a contract.
data Options {
  contract: cli.File,  // the contract's deduction bands
  load: cli.File,      // the load's scales and weighings
}

Options is cli.Cli { contract as "CONTRACT", load as "LOAD" }

fn main() -> u8 {
  _ = cli.read<Options>("settle") catch e { return cli.report(e) }
  0
}
