import keys
import server/scenarios { anonymous }
import ./samples { open }
import ./scenes { admin, column, with_office }

with scenarios
with Keys, keys.KeyChecks = scenes.fake_keys()

test "the office, and nobody else, finds files by village and by part of a name" {
  with_office(office => {
    _ = office.enact([open("B"), open("C", village: 2), open("A")])
    for (query, numbers) in [
      ("", "ABC"),
      ("village=1", "AB"),
      ("name=devi&limit=1", "A"),
      ("name=%25", ""),
    ] {
      expect column(office.clerk.get("/files?{query}"), "number").join("").replace(`"`, "")
        == numbers
    }

    for path in ["/files", "/files/A", "/proposals", "/proposals/1", "/proposals/1/history"] {
      expect anonymous().get(path).status() == 401 and admin().get(path).status() == 403
    }
  })
}
