import json
import keys
import server/scenarios { anonymous }
import ./samples { open }
import ./scenes { Office, admin, column, with_office }

with scenarios
with Keys, keys.KeyChecks = scenes.fake_keys()

test "the office, and nobody else, finds files by village and by part of a name" {
  with_office(office => {
    _ = office.enact([open("B"), open("C", village: 2), open("A")])
    for (query, numbers) in [
      ("", "ABC"),
      ("village=1", "AB"),
      ("name=devi&limit=1", "A"),
      ("name=%25", ""),
    ] {
      expect column(office.clerk.get("/files?{query}"), "number").join("").replace(`"`, "")
        == numbers
    }

    for path in ["/files", "/files/A", "/proposals", "/proposals/1", "/proposals/1/history"] {
      expect anonymous().get(path).status() == 401 and admin().get(path).status() == 403
    }
  })
}

fn found_by(office: Office, part: Str) -> List<File> {
  json.parse(office.clerk.get("/files?name={part.percent_encode()}").body)
    .at("items").decode<List<File>>()
}

test "a search finds a name whichever way its accent was typed, and shows it as typed" {
  with_office(office => {
    _ = office.enact([open("P", name: "Jos\u{e9}"), open("Q", name: "Jose\u{301}")])
    for part in ["Jos\u{e9}", "Jose\u{301}"] {
      expect found_by(office, part).map(file => copy file.pensioner.name)
        == ["Jos\u{e9}", "Jose\u{301}"]
    }
  })
}
