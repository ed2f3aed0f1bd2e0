// The tests that run main are in src/scenes, with a file for each topic. This is here because it
// needs main's private names.

import ./listening

// The real server, but with room for two clients where it would have thousands.
pub fn serve_two_clients() -> u8 {
  options = cli.read<Options>("maildrop") catch _ { return 2 }
  :serve(serving) = options.action else return 2
  usual = listening.options(serving.idle_limit)
  serve("data", serving.listen, listener.Options { ..usual, max_connections: 2 })
  0
}
