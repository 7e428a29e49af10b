// What README.md's `perform` has printed, after its first `skipped` lines.
pub fn switched(skipped: Size = 0) -> List<Text> {
  Console.print.calls[skipped..].map(call => call.args.t)
}
