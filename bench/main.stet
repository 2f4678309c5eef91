// Times three programs that use the heap: a server, a compiler and an editor. Run it as
// `bench JOB COUNT`, where COUNT is the number of requests, modules or editing sessions.

import ./compiler
import ./editor
import ./server

fn main() -> u8 {
  [job, number] = Env.args() else return usage()
  count = Size.of(number.to_int() else return usage()) else return usage()
  start = Clock.monotonic()
  report = match job {
    "server" => "{server.run(count)}"
    "compiler" => "{compiler.run(count)}"
    "editor" => "{editor.run(count)}"
    else => return usage()
  }

  Console.print(report)
  Log.line("took {Clock.monotonic() - start}")
  0
}

fn usage() -> u8 {
  Log.line("usage: bench server|compiler|editor COUNT")
  2
}
