// Rounds and writes the lengths, areas and counts that people read. A large wall's tables have
// millions of them, so each can be appended to a buffer, with no text made for it.
import ./axis { Millimeters }
import ./survey { Survey }

const square_millimeters_per_hundredth = 10_000

// An area as it's printed, in hundredths of a square meter.
pub type Area { hundredths: Int }

// Rounds a fraction of so many square millimeters to the nearest hundredth. A half goes up.
pub inline fn Area.share_of(square_millimeters: Int, numerator: Int, denominator: Int) -> Area {
  divisor = denominator * square_millimeters_per_hundredth
  hundredths = numerator.mul_div(square_millimeters, divisor, :half_up)
    else panic("a share is no larger than the whole")
  Area { hundredths }
}

pub fn Area.of_cells(survey: Survey, cells: Size) -> Area {
  Area.share_of(survey.across.length * survey.up.length, cells, survey.all_cells())
}

// The area of the cells that are left out as windows.
pub fn Area.left_out(survey: Survey) -> Area {
  Area.of_cells(survey, survey.all_cells() - survey.painted_cells())
}

pub fn Area.write(self, edit out: List<u8>) {
  write_count(edit out, @hundredths / 100)
  out.extend(['.', digit(@hundredths / 10), digit(@hundredths)])
}

pub Area is Shown {
  fn text(self) -> Text {
    var out = List<u8>()
    @write(edit out)
    out.into_text() else panic("a number is text")
  }
}

// Leaves out any zeros at the end of the fraction, and the point if that's all of it.
pub fn write_meters(edit out: List<u8>, length: Millimeters) {
  out.extend_number(length / 1000, 10)
  out.extend(['.', digit(length / 100), digit(length / 10), digit(length)])
  unwanted = Int(length % 10 == 0) + Int(length % 100 == 0) + 2 * Int(length % 1000 == 0)
  out.truncate(out.size - unwanted)
}

pub fn meters(length: Millimeters) -> Text {
  var out = List<u8>()
  write_meters(edit out, length)
  out.into_text() else panic("a number is text")
}

// Puts commas between the thousands, as `with_commas` does.
pub fn write_count(edit out: List<u8>, count: Int) {
  require count >= 0

  if count < 1000 { return out.extend_number(count, 10) }
  write_count(edit out, count / 1000)
  out.extend([',', digit(count / 100), digit(count / 10), digit(count)])
}

// Returns the number's last digit.
inline fn digit(number: Int) -> u8 {
  require number >= 0

  u8('0' + number % 10)
}
