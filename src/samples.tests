// Values that several modules' tests share.
import time
import ./clocks { Instant }
import ./family_file
import ./households { Household }

// Reads a time such as "2027-03-28 07:30".
pub fn at(text: Str) -> Instant {
  moment = time.parse("{text.replace(" ", "T")}:00Z") else panic("not a time")
  moment.seconds() / 60
}

const example_bytes: [u8] = embed "../family.example.txt"

pub fn example_file() -> Text { example_bytes.utf8_lossy() }

pub fn example_family() -> List<Household> { family_file.parse(example_file()) }
