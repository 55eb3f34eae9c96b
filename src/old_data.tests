// Data that earlier builds saved, which every later one has to open.
import server/scenarios { TestClient }
import ./main
import ./scenes { logged_in }

// The last build without corrections saved these files, when it was sent README's example.
pub const before_corrections = embed "../test/before_corrections/"

// The last build that couldn't list withdrawn samples, or mark a piece as tied, saved these. It was
// sent README's example, and then Ann withdrew both samples.
pub const before_withdrawn_lists = embed "../test/before_withdrawn_lists/"

// Starts the server on files that an earlier build saved. A scene fakes the hashing of passwords,
// so the saved ones don't work, and it's given a new admin, who is a technician too.
pub fn with_saved_data(saved: [(Str, [u8])], admin: Str, scene: fn(TestClient)) {
  paths = saved.map(((name, _)) => "data/{name}")
  files = List.filled_by(paths.size, i => (paths[i][..], saved[i].1))
  (name, password) = ("ADMIN_NAME={admin}", "ADMIN_PASSWORD={admin} password")
  scenarios.run(main.main, settings: [name, password], files: files, () => {
    client = logged_in(admin)
    expect client.put("/members/{admin}/roles", `{"roles":["technician"]}`).status() == 200
    scene(client)
  })
}
