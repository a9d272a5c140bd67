import json
import keys
import server/scenarios
import ./samples { nominate_as, open }
import ./scenes { admin, try_to_propose, with_office }

with scenarios
with Keys, keys.KeyChecks = scenes.fake_keys()

test "a name of one zero-width space gets 400" {
  with_office(office => {
    body = json.object().text("name", "\u{200b}")
    expect office.supervisor.post("/villages", (copy body).finish()).status() == 400
    expect admin().post("/accounts", body.text("role", "clerk").finish()).status() == 400
    expect try_to_propose(office.clerk, [open("A", name: "\u{200b}")]).status() == 400
    expect try_to_propose(office.clerk, [open("A"), nominate_as("A", "\u{200b}", "son")]).status()
      == 400
  })
}

test "a name keeps an invisible character between its letters" {
  with_office(office => {
    _ = office.enact([open("A", name: "क्\u{200d}षमा")])
    expect office.file("A").text_at("pensioner.name") == "क्\u{200d}षमा"
  })
}
