// The people and the store that the scenes begin with.
import server/scenarios { TestClient }
import ./account { signed_in }
import ./machines
import ./people { invited }

// Ann is an attendant, and Cal is a cash clerk.
pub data Cast { manager: TestClient, ann: TestClient, cal: TestClient }

// The store has machines 1 to 3.
pub fn open_store() -> Cast {
  manager = signed_in("admin")
  for number in 1..=3 { manager.send(Server.machines.add(number, "")) }
  Cast { manager, ann: invited("ann").0, cal: invited("cal", :clerk).0 }
}
