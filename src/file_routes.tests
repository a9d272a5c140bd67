import json
import keys
import random
import server/scenarios { anonymous }
import ./changes { Change }
import ./samples { open }
import ./scenes { Office, admin, column, with_office }
import ./spellings

with scenarios
with Keys, keys.KeyChecks = scenes.fake_keys()

test "the office, and nobody else, finds files by village and by part of a name" {
  with_office(office => {
    _ = office.enact([open("B"), open("C", village: 2), open("A")])
    for (query, numbers) in [
      ("", "ABC"),
      ("village=1", "AB"),
      ("name=devi&limit=1", "A"),
      ("name=%25", ""),
    ] {
      expect column(office.clerk.get("/files?{query}"), "number").join("").replace(`"`, "")
        == numbers
    }

    for path in ["/files", "/files/A", "/proposals", "/proposals/1", "/proposals/1/history"] {
      expect anonymous().get(path).status() == 401 and admin().get(path).status() == 403
    }
  })
}

fn found_by(office: Office, part: Str) -> List<File> {
  json.parse(office.clerk.get("/files?name={part.percent_encode()}").body)
    .at("items").decode<List<File>>()
}

test "a search finds a name whichever way its accent was typed, and shows it as typed" {
  with_office(office => {
    _ = office.enact([open("P", name: "Jos\u{e9}"), open("Q", name: "Jose\u{301}")])
    for part in ["Jos\u{e9}", "Jose\u{301}"] {
      expect found_by(office, part).map(file => copy file.pensioner.name)
        == ["Jos\u{e9}", "Jose\u{301}"]
    }
  })
}

test "what a search finds doesn't depend on how the name or the search was typed" {
  var rng = random.new(each(0..3))
  with_office(office => {
    // Each file's name, as spellings has it.
    var name_of = Map<Text, Text>()
    for round in 0..4 {
      var openings = List<Change>()
      for at, name in spellings.names {
        name_of["F{round}-{at}"] = name
        openings.push(open("F{round}-{at}", name: "Asha {spellings.retyped(edit rng, name)} Devi"))
      }

      _ = office.enact(openings)
    }

    for part in spellings.names + ["jos", "sè", "ệ", "ê", "ose", "pur", "गर"] {
      expected = name_of.keys().filter(file => "asha {name_of[file]} devi".contains(part))
      for _ in 0..4 {
        typed = spellings.retyped(edit rng, part)
        expect found_by(office, typed).map(file => copy file.number) == expected
      }
    }
  })
}
