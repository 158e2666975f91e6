// The command line.
import cli
import ./solids

// Describes a four-dimensional solid.
data Options {
  solid: Text = "tesseract",  // 5-cell, tesseract, 16-cell, 24-cell, 120-cell, 600-cell, 3x5 or 3+5
}

Options is cli.Cli { solid as "SOLID" }

fn main() -> u8 {
  options = cli.read<Options>("shadows") catch e { return cli.report(e) }
  solid = solids.parse(options.solid)
    else return cli.report(cli.invalid("shadows", "there's no solid called {options.solid}"))

  Console.print("{solid.title()}: {solid.build().summary()}")
  0
}
