// The file that the load balancer reads. It's also all that the keeper needs after a restart.
import io
import json
import ./weights { Weights }

pub type WeightsFile {
  path: Path,
  known: Weights,  // what was last read or saved
  is_saved: Bool,  // whether this run has seen `known` safely onto the disk
}

// Fails if the file is there but isn't a weights file, since it may be someone else's.
pub fn starting_weights(path: Path) -> Weights {
  match read(path) {
    some(contents) => json.decode<Weights>(contents)
    none => Weights.empty()
  }
}

pub fn WeightsFile.open(take path: Path) -> WeightsFile {
  known = starting_weights(path)
  WeightsFile { path, known, is_saved: false }
}

// Returns the weights that the load balancer can see. They're read from the disk each time, because
// a save that failed may or may not have taken effect, and a draining server mustn't gain on
// either. If the file has been removed or damaged, this returns the last known weights, and the
// next `publish` puts it back.
pub fn WeightsFile.current(edit self) -> Weights {
  claim if fails { io.read failed _ }
  claim if succeeds {
    last read(path) returned found
      and identical(path, (old self).path)
      and if found is some(contents) and parse(contents) is some(weights) {
        identical(result, weights) and identical(@known, weights)
      } else {
        identical(result, old @known) and not @is_saved
      }
  }

  if read(@path) is some(contents) and parse(contents) is some(found) {
    @known = found
  } else {
    @is_saved = false
  }

  @known
}

// Replaces the file in one step, unless it already has these weights. Returns whether it did.
pub fn WeightsFile.publish(edit self, weights: Weights) -> Bool {
  // Only `io.save` replaces a file in one step, and only a durable one outlasts a power cut.
  claim never uses files except [io.save]
  claim before io.save(path, contents, durable) {
    identical(path, (old self).path) and contents == json.encode(weights).bytes and durable
  }

  claim if succeeds {
    io.save returned _ or (old @is_saved and weights == old @known)
  }

  claim if succeeds { @known == weights } else { io.save failed _ and not @is_saved }

  if @is_saved and weights == @known { return false }
  @is_saved = false
  io.save(@path, json.encode(weights))
  @known = weights
  @is_saved = true
  true
}

fn read(path: Path) -> List<u8>? {
  claim if succeeds and result is some(contents) {
    last io.read(from, _) returned found and identical(from, path) and found == contents
  } else {
    io.read failed _
  }

  io.read(path) catch io.Error { reason: :missing, .. } { none }
}

fn parse(contents: [u8]) -> Weights? { json.try_decode<Weights>(try contents.utf8()) }

// What's saved reads back as the same weights.
claim every weights: Weights { json.try_decode<Weights>(json.encode(weights)) == weights }
