// Keeps the garden in one JSON file. A save replaces the whole file or leaves it as it was.
import io
import json { Json }
import ./garden { Garden }
import ./record { Record }

pub type Problem = missing | exists | damaged(json.Error) | stray_planting(Record)

pub Problem is Shown {
  fn text(self) -> Text {
    match self {
      :missing => "there's no garden here yet: start one with `garden init`, or name its --file"
      :exists => "the garden's file already exists, and was left as it is"
      :damaged(e) => "the garden's file can't be understood, and was left as it is: {e}"
      :stray_planting(record) => "the garden's file can't be understood, and was left as it is: "
        + "{record.title()} isn't in its list of crops, or has another family or habit there"
    }
  }
}

// A Garden's records default to none, and a saved type's default can't be taken away. So a garden
// with none is also read as this, to tell empty ground from a file that has lost the entry.
data Required { records: List<Record> }

Required is Json

fn encode(garden: Garden) -> List<u8> { concat([json.pretty(json.encode(garden)), "\n"]) }

fn decode(saved: [u8]) -> Garden {
  claim if succeeds { result.knows_its_plantings() }

  garden = json.decode_saved<Garden>(saved) catch e { fail Problem.damaged(e) }
  if garden.records.is_empty() {
    _ = json.decode<Required>(saved) catch e { fail Problem.damaged(e) }
  }

  if garden.first_stray_planting() is some(record) { fail Problem.stray_planting(record) }
  garden
}

pub fn create(path: Path, garden: Garden) {
  claim never uses files except [io.save_new]

  io.save_new(path, encode(garden)) catch io.Error { reason: :exists, .. } { fail Problem.exists }
}

pub fn load(path: Path) -> Garden {
  decode(io.read(path) catch io.Error { reason: :missing, .. } { fail Problem.missing })
}

// Applies a change and saves it, while other runs wait. Returns the change's reply, which is then
// safe to show. If the change fails, nothing is saved.
pub fn change<E>(path: Path, apply: pure fn(edit Garden) -> Text fails E) -> Text {
  claim never uses files except [io.update]
  claim before encode(_) { decode returned _ }

  var reply = ""
  io.update(path, saved => {
    var garden = decode(saved else fail Problem.missing)
    reply = apply(edit garden)
    encode(garden)
  })

  reply
}
