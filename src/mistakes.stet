// What is wrong with an input file, and where.

pub type Source = adjacency | plan | allowances

// `line` is none if the mistake is something that the file leaves out.
pub data InvalidInput { source: Source, line: Int?, message: LogLine }

pub fn invalid(source: Source, line: Int?, take message: LogLine) -> InvalidInput {
  InvalidInput { source, line, message }
}

pub fn unknown_precinct(name: Str, source: Source, line: Int) -> InvalidInput {
  invalid(source, line, "precinct {name} isn't in the adjacency file")
}
