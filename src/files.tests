// The files that a keeper is started on. They're written by hand, and not by the code that reads
// them.
import json { Json }
import server/scenarios { peer_address }
import ./config { Server }

// A config, with each value as JSON. Nothing is checked, so that a test can write a wrong one.
pub type PoolFile { settings: Fields, servers: List<(Text, Fields)> }
type Fields = Map<Text, Text>

// The total is 1000, and the local zone is east. Whatever has a default is left out.
pub fn pool_file(demand: Int, servers: [(Str, Server)]) -> PoolFile {
  listed = servers.map(((name, server)) => (copy name, fields_of(server)))
  PoolFile { settings: Map(), servers: listed }
    .set("total", 1000)
    .set("local_zone", "east")
    .set("demand", demand)
}

fn fields_of(server: Server) -> Fields {
  var fields = Fields()
  fields["zone"] = json.encode(server.zone)
  fields["capacity"] = json.encode(server.capacity)
  fields["probe_url"] = "\"{server.probe_url}\""
  if server.drain { fields["drain"] = "true" }
  if server.max_weight is some(cap) { fields["max_weight"] = json.encode(cap) }
  fields
}

pub fn PoolFile.set<T: Json>(take self, key: Str, value: T) -> PoolFile {
  @settings[key] = json.encode(value)
  self
}

// Sets a field of the server with this name.
pub fn PoolFile.set_for<T: Json>(take self, name: Str, key: Str, value: T) -> PoolFile {
  edit server = @servers.first_where(listed => listed.0 == name) else panic("no such server")
  server.1[key] = json.encode(value)
  self
}

// Has each server probed at the simulated peer of the same name.
pub fn PoolFile.at_peers(take self) -> PoolFile {
  for edit server in @servers {
    server.1["probe_url"] = json.encode("{peer_address(server.0)}/health")
  }

  self
}

pub fn PoolFile.text(self) -> Text {
  servers = object(@servers.map(((name, fields)) => member(name, object(fields.map(member)))))
  object(@settings.map(member) + [member("servers", servers)])
}

// Each entry is a name, a weight and a readiness.
pub fn weights_file(entries: [(Str, Int, Int)]) -> Text {
  servers = entries.map(((name, weight, readiness)) => {
    member(name, json.object().put("weight", weight).put("readiness", readiness).finish())
  })

  object([member("servers", object(servers))])
}

// The library's writer would leave out a name that's repeated.
fn object(members: [Text]) -> Text { "\{{members.join(",")}\}" }

fn member(name: Str, value: Str) -> Text { "{json.encode(name)}:{value}" }
