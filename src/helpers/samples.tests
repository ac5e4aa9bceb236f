// Dates, sales and faults to test with. These are plain values, and need no server.
import time { Date }
import ../records { Fault, Sale, Stay }

pub fn day(text: Str) -> Date { Date.parse(text) else panic("that isn't a date") }

// With no `left_on`, the machine is still in the workshop.
pub fn stay(arrived_on: Str, left_on: Str = "") -> Stay {
  Stay {
    id: "{arrived_on} {left_on}",
    arrived_on: day(arrived_on),
    left_on: if left_on.is_empty() { none } else { day(left_on) },
  }
}

// As it comes, its labor runs through February 9, 2027, and its parts through February 9, 2028.
pub fn washer(serial: Str = "WM-1001", sold_on: Str = "2026-02-10") -> Sale {
  Sale {
    serial,
    product: "Aqua 700 washer",
    customer: "Rosa Marin",
    sold_on: day(sold_on),
    parts_months: 24,
    labor_months: 12,
  }
}

// Both of its warranties run through March 9, 2027.
pub fn year_old_washer(serial: Str = "WM-100") -> Sale {
  Sale { ..washer(serial, "2026-03-10"), parts_months: 12 }
}

// Its labor runs through February 24, 2027, and its parts through February 24, 2028.
pub fn ivos_sale() -> Sale {
  Sale { ..washer("WM-1010", "2026-02-25"), customer: "Ivo Lind" }
}

// A fault that was reported on this day.
pub fn fault_on(
  reported_on: Str,
  stays: [Stay] = [],
  description: Str = "Door seal leaks",
) -> Fault {
  Fault { description, reported_on: day(reported_on), stays }
}
