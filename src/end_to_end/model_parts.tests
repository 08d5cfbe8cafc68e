// What the models have in common: small numbers to draw, and the text of rows and shared sensors.
//
// Each *_model.tests file works out the command's answer from the written rules. So that one slip
// can't change both sides of a comparison, a model calls neither the program's code nor another
// model. Nothing here decides whether a batch is accepted.
import half { F16 }
import ../main { heading }

// These are small, so that hubs, sensors, ranges and times often meet.
pub type Few = u8 where it <= 2
pub type Several = u8 where it <= 9

pub data Row { sensor: u32, time: Int, bits: u16, file: Text }

pub fn model_time(seconds: Int) -> Text { "1970-01-01T00:00:{seconds.zero_pad(2)}Z" }

pub fn model_csv(rows: [Row]) -> Text {
  var stdout = copy heading
  for row in rows.sorted_by(row => (row.sensor, row.time)) {
    stdout += "{row.sensor},{model_time(row.time)},{F16.from_bits(row.bits)}\n"
  }

  stdout
}

// One sensor in the header of an accepted batch.
pub data Mention { sensor: u32, hub: u32, file: Text }

pub fn model_shared(mentions: [Mention]) -> Text {
  var stderr = ""
  for sensor in Set.of(mentions.map(it => it.sensor)).keys().sorted() {
    own = mentions.filter(it => it.sensor == sensor)
    other = own.first_where(it => it.hub != own[0].hub) else continue
    stderr += "shared sensor {sensor}: hub {own[0].hub} in {own[0].file}, "
      + "hub {other.hub} in {other.file}\n"
  }

  stderr
}
