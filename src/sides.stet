// The pool has two sides: the local zone, and all of the other zones together.
import ./config { Config, Server }

pub type Side = local | remote

// The code asks this, and the claims ask `side_of`, so that one slip can't change both.
pub fn Side.of(config: Config, server: Server) -> Side {
  claim result == side_of(config, server)

  if server.zone == config.local_zone { :local } else { :remote }
}

pub spec fn side_of(config: Config, server: Server) -> Side {
  if server.zone == config.local_zone { :local } else { :remote }
}

// The server is in service on this side.
pub spec fn serves(config: Config, server: Server, side: Side) -> Bool {
  not server.drain and side_of(config, server) == side
}
