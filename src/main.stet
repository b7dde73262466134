// portfolio-links LISTING
import cli
import io
import system
import ./address
import ./listing

// Prints the address of each picture in a gallery listing.
data Options { listing: cli.File }

Options is cli.Cli { listing as "LISTING" }

fn main() -> u8 {
  options = cli.read<Options>("portfolio-links") catch e { return cli.report(e) }
  entries = listing.parse(io.read_text(options.listing.path())) catch listing.Invalid(e) {
    return io.report(2, "portfolio-links: line {e.line}: {system.unquoted_line(e.reason)}")
  }

  for entry in entries {
    Console.print(address.of_picture(entry.gallery_address, entry.title, entry.file))
  }

  0
}
