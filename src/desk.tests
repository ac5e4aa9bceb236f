// The people and records that scenes share. Each scene begins on March 1, 2027.
import time
import server/scenarios { TestClient, checkpoint, move_clock }
import ./account { signed_in }
import ./coverage { day }
import ./dealerships
import ./machine_details { MachineDetails }
import ./people { invited }
import ./records { Fault, Sale, Stay }

// Someone who works for a new dealership.
pub fn dealer(name: Str, dealership: Str) -> TestClient {
  invited(name, :dealer, signed_in("admin").send(Server.dealerships.add(dealership))).0
}

pub fn technician(name: Str) -> TestClient { invited(name, :technician).0 }

// As it comes, its labor runs through February 9, 2027, and its parts through February 9, 2028.
pub fn washer(serial: Str = "WM-1001", sold_on: Str = "2026-02-10") -> Sale {
  Sale {
    serial,
    product: "Aqua 700 washer",
    customer: "Rosa Marin",
    sold_on: day(sold_on),
    parts_months: 24,
    labor_months: 12,
  }
}

// Both of its warranties run through March 9, 2027.
pub fn year_old_washer(serial: Str = "WM-100") -> Sale {
  Sale { ..washer(serial, "2026-03-10"), parts_months: 12 }
}

pub fn leak(reported_on: Str, stays: [Stay] = [], description: Str = "Door seal leaks") -> Fault {
  Fault { description, reported_on: day(reported_on), stays }
}

pub fn details(client: TestClient, id: Str) -> MachineDetails {
  client.send(Server.machine_details.get(id))
}

pub fn set_clock(to: Str) {
  moment = time.parse(to) else panic("that's no time")
  move_clock(Duration.from_ms(moment.ms() - checkpoint().at))
}
