// Sends the file that came with a piece of evidence. Anything but a picture is downloaded.
import calls
import server/backend { Request }
import server/backend_uploads
import server/http
import ./access
import ./state { database }

pub fn send(
  caller: http.SignedIn<Text>,
  edit out: http.Stream,
  request: Request,
  id: Str,
  number: Int,
) {
  folder = database.upload_folder()
  backend_uploads.send(request, caller, database.state(), folder, edit out, (db, user) => {
    access.viewer(db, user, id).file(db, number) else fail calls.not_found()
  })
}
