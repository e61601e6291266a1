import cli

// Keeps folders of links in step with photo tags and usage dates.
data Options {
  library: cli.File,  // the folder that has albums.txt and photos/
}

Options is cli.Cli { library as "LIBRARY" }

fn main() -> u8 {
  _ = cli.read<Options>("albums") catch e { return cli.report(e) }
  0
}
