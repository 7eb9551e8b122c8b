// The one argument that a benchmark may take, which is its number of points.

// `usual` stands in if it's left out. If there's no number to use, this logs the usage and returns
// none.
pub fn requested_points(usual: Size?, least: Size = 0) -> Size? {
  size = match Env.args() {
    [] => usual
    [arg] if arg.to_int() is some(n) and n >= least => Size.of(n)
    else => none
  }

  if size is none {
    Log.line("usage: give the number of points, which is at least {least}")
  }

  size
}
