// Reads the weights, and has the C scorer load them.
import cli
import io
import ./old_scorer { OldScorer }
import ./outcome { Failure }
import ./scorer { Scorer }

pub fn load_scorer(weights: cli.File) -> Scorer {
  // C gets just what was read from the weights.
  claim before OldScorer.load(given) {
    any io.read(path, _) returned contents { identical(path, weights.path()) and contents == given }
  }

  contents = read_weights(weights)
  Scorer.load(contents) catch e { fail Failure { message: "{weights.text()}: {e.message}" } }
}

// These four faults are worded as `strerror` does it, unlike those of the other inputs. Users may
// rely on the words, so they have to stay.
fn read_weights(weights: cli.File) -> List<u8> {
  io.read(weights.path()) catch e {
    reason = match e.reason {
      :missing => "No such file or directory"
      :denied => "Permission denied"
      :is_folder => "Is a directory"
      :not_folder => "Not a directory"
      else => fail e
    }

    fail Failure { message: "{weights.text()}: {reason}" }
  }
}

// It's left to `read_weights` to report a missing file or a folder.
pub fn refuse_special_weights(weights: cli.File) {
  stat = io.stat(weights.path()) else return
  if stat.kind is not :file | :folder {
    fail Failure { message: "{weights.text()}: the weights must be an ordinary file" }
  }
}

// Whether the system has said that `file` is no pipe, socket or device, which a read could use up.
pub spec fn is_ordinary_or_missing(file: Path) -> Bool {
  is_missing = any io.stat(path) returned none { identical(path, file) }
  is_stored = any io.stat(path) returned some(stat) {
    identical(path, file) and stat.kind is :file | :folder
  }

  is_missing or is_stored
}
