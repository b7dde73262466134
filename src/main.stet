// portfolio-links NAME
import cli
import ./address

// Prints the address of a gallery.
data Options { name: Text }

Options is cli.Cli { name as "NAME" }

fn main() -> u8 {
  options = cli.read<Options>("portfolio-links") catch e { return cli.report(e) }
  Console.print(address.of_gallery(options.name))
  0
}
