// What dealers and technicians write down. A form shows the message that follows each `where`.
//
// A Sale and a Fault go to and from the page whole, so they hold only what a form may set. Whose
// they are is kept outside them.
import json { Json }
import time
import ./documents { Document }

// The limit catches a mistyped year.
pub type Day = time.Date where it.year >= 1990, "Enter a date in 1990 or later."

pub type Months = Int where 0 <= it <= 240, "Enter 0 to 240 months."

pub type Serial = Text
  where it.size <= 40
      and it.bytes.any(c => c is '0'..='9' | 'A'..='Z' | 'a'..='z')
      and it.bytes.all(c => c is ' '..='~'),
    "Enter a serial number of up to 40 characters, with no accents."

pub type Name = Text
  where not it.is_blank() and it.char_count() <= 100, "Enter a name of up to 100 characters."

pub type Description = Text
  where not it.is_blank() and it.char_count() <= 300, "Describe the fault in up to 300 characters."

pub data Sale {
  serial: Serial,
  product: Name,
  customer: Name,
  sold_on: Day,
  parts_months: Months,
  labor_months: Months,
}

pub Sale is Json

// This only tells a fault's stays apart, so that a form can match two people's edits.
pub type StayId = Text where it.size <= 64

// `left_on` is none while the machine is still in the workshop.
pub data Stay { key id: StayId, arrived_on: Day, left_on: Day? = none }
  where (left_on else arrived_on) >= arrived_on, "A machine can't leave before it arrives."

pub type Stays = List<Stay> where it.size <= 20, "A fault can have at most 20 stays."

pub data Fault { description: Description, reported_on: Day, stays: Stays = [] }
  where stays.all(stay => stay.arrived_on >= reported_on),
    "A stay can't begin before its fault was reported."

pub Fault is Json

pub fn Fault.has_open_stay(self) -> Bool { @stays.any(stay => stay.left_on is none) }

// `before` is none for something that was added, and `after` for something that was removed. A
// fault is closed by issuing a bill, and reopened by issuing a credit note.
pub type Change =
  | sale(before: Sale?, after: Sale?)
  | fault(before: Fault?, after: Fault?)
  | issued(Document)
  | moved_out(id: Text, fault: Fault)
  | moved_in(id: Text, fault: Fault)

pub Change is Json

// The machine that a fault was moved to or from, with the names that it had then.
pub data OtherMachine { id: Text, product: Text, serial: Text, customer: Text }

pub OtherMachine is Json

// People copy a serial number from a plate with or without its spaces, hyphens and capitals.
pub fn serial_key(serial: Str) -> Text {
  var key = ""
  for c in serial.upper_ascii().chars {
    if c is '0'..='9' | 'A'..='Z' { key.push_char(c) }
  }

  key
}

expect serial_key(" wm-20 41/b") == "WM2041B"
