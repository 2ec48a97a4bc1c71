// Steps that the scenario tests share. A scene begins on Monday 2027-03-01, just after 09:00 UTC.
import server/scenarios { TestClient, anonymous, as_user }

pub fn sign_up(name: Str) -> TestClient {
  as_user(name).with_login(anonymous().post("/join", "name={name}&password={name}+password", :form))
}
