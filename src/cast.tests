// The people in the scenes, and the things that they often do.
import server/scenarios { TestClient }
import ./account { joined }
import ./memoirs

// Scenes take place in 2027, so she's 85.
pub fn grandmother(name: Str) -> TestClient {
  client = joined(name)
  client.send(Server.memoirs.start(1942))
  client
}
