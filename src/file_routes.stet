// The routes that show the live records. None changes them.
import error
import server/db { Page, Tx }
import server/http
import server/owned
import server/verbs { Verbs }
import ./access { Bearer, Clerk }
import ./file_store { Filter }
import ./records { File, FileNumber }

pub fn add_routes(edit router: http.Router<Bearer>) {
  router.query("GET /files", list_files)
  router.query("GET /files/:number", show_file)
}

fn list_files(_: Clerk, edit tx: Tx, filter: Filter, paging: owned.Wanted<100>) -> Page<File> {
  file_store.search(edit tx, filter, paging.page())
}

fn show_file(_: Clerk, edit tx: Tx, number: FileNumber) -> File {
  error.found(records.file_in(file_store.load(edit tx, [number]), number))
}
