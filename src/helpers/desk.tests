// What most scenes need of the running server. Each scene begins on March 1, 2027.
import time
import server/scenarios { TestClient, checkpoint, move_clock }
import ../machine_details { MachineDetails }

pub fn details(client: TestClient, id: Str) -> MachineDetails {
  client.send(Server.machine_details.get(id))
}

pub fn set_clock(to: Str) {
  moment = time.parse(to) else panic("that's no time")
  move_clock(Duration.from_ms(moment.ms() - checkpoint().at))
}
