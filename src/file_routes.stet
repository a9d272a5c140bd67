// The routes that show the live records. None changes them.
import error
import server/db { Tx }
import server/http
import server/verbs { Verbs }
import ./access { Clerk }
import ./file_store
import ./records { File, FileNumber }

pub fn add_routes(edit router: http.Router<Text>) { router.query("GET /files/:number", show_file) }

fn show_file(_: Clerk, edit tx: Tx, number: FileNumber) -> File {
  error.found(records.file_in(file_store.load(edit tx, [number]), number))
}
