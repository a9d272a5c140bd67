import json
import keys
import random
import server/scenarios
import ./samples { nominate_as, open }
import ./spellings
import ./scenes { Office, admin, refusal, try_to_propose, with_office }

with scenarios
with Keys, keys.KeyChecks = scenes.fake_keys()

test "a name of one zero-width space gets 400" {
  with_office(office => {
    body = json.object().text("name", "\u{200b}")
    expect office.supervisor.post("/villages", (copy body).finish()).status() == 400
    expect admin().post("/accounts", body.text("role", "clerk").finish()).status() == 400
    expect try_to_propose(office.clerk, [open("A", name: "\u{200b}")]).status() == 400
    expect try_to_propose(office.clerk, [open("A"), nominate_as("A", "\u{200b}", "son")]).status()
      == 400
  })
}

test "a name keeps an invisible character between its letters" {
  with_office(office => {
    _ = office.enact([open("A", name: "क्\u{200d}षमा")])
    expect office.file("A").text_at("pensioner.name") == "क्\u{200d}षमा"
  })
}

// Sends the name in each place that takes a name or a relation, and returns each status and body.
// It's put into the JSON as text, since a Change can't hold a blank one.
fn replies_to(office: Office, name: Str) -> List<(Int, Text)> {
  var replies = [
    office.supervisor.post("/villages", json.object().text("name", name).finish()),
    admin().post("/accounts", json.object().text("name", name).text("role", "clerk").finish()),
    office.clerk.get("/files?name={name.percent_encode()}"),
  ][..].map(reply => (reply.status(), copy reply.body))

  for change in [
    open("B", name: "?"),
    nominate_as("A", "?", "son"),
    nominate_as("A", "Ravi", "?"),
  ] {
    body =
      json.object().put("changes", [open("A"), change]).finish().replace(`"?"`, json.quote(name))
    for path in ["/proposals", "/proposals/999/resubmit"] {
      reply = office.clerk.post(path, body)
      replies.push((reply.status(), reply.body))
    }
  }

  replies
}

test "a name with nothing to see is refused just as a blank one is, and no other is" {
  var rng = random.new(1)
  with_office(office => {
    refusals = replies_to(office, " ")
    expect refusals.all(reply => reply.0 == 400)

    for invisible in spellings.invisibles {
      expect replies_to(office, invisible) == refusals
      expect replies_to(office, spellings.padded(edit rng, "{invisible} {invisible}")) == refusals
    }

    for name in spellings.names {
      expect replies_to(office, spellings.padded(edit rng, name)).all(reply => reply.0 != 400)
    }
  })
}

test "a name that ends in a direction mark gets 400, which says where it is" {
  with_office(office => {
    body = json.object().put("changes", [open("A", name: "?")]).finish()
    expect refusal(office.clerk.post("/proposals", body.replace("?", "Asha\u{200f}")))
      == "400 at changes[0].pensioner.name"
  })
}
