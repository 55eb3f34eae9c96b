import server/scenarios { Reply, anonymous }
import ./scenes { places_at, readme_example, sign_up, with_server }

fn refused_field(reply: Reply) -> Text {
  expect reply.status() == 400 and reply.text_at("error") == "bad_request"
  reply.text_at("field")
}

test "a read refuses the first parameter that it doesn't take" with scenarios {
  with_server(() => {
    chief = readme_example()
    for (path, field) in [
      ("/measurements?type=caco3&Scale=ccsf", "Scale"),
      ("/measurements?type=caco3&scale=ccsf&holes=A&from=3", "holes"),
      ("/measurements?Type=caco3", "Type"),
      ("/cores?hole=A", "hole"),
      ("/cores/B/1?scael=", "scael"),
      ("/cores/B/1??scale=ccsf", "?scale"),
      ("/conversions?hole=B&depth_m=4&from=ccsf&to=drilled&core=2", "core"),
      ("/splices/main/measurements?type=caco3&hole=A", "hole"),
    ] {
      expect refused_field(chief.get(path)) == field
    }

    expect places_at(chief, "/measurements?type=caco3&%73cale=ccsf&") == "B1 2.8000, B1 4.0000"
    expect chief.get("/healthz?x=1").status() == 200
  })
}

test "a splice takes no scale but its own" with scenarios {
  with_server(() => {
    chief = readme_example()
    expect places_at(chief, "/splices/main/measurements?type=caco3&scale=ccsf") == "B1 4.0000"
    expect chief.get("/splices/main?scale=ccsf").body == chief.get("/splices/main").body
    for path in ["/splices/main?", "/splices/main/measurements?type=caco3&"] {
      for scale in ["drilled", "nope", "CCSF", ""] {
        expect refused_field(chief.get("{path}scale={scale}")) == "scale"
      }
    }
  })
}

test "someone who may not read is told so, whatever their query" with scenarios {
  with_server(() => {
    _ = readme_example()
    ann = sign_up("ann")
    for path in ["/measurements?type=caco3&Scale=ccsf", "/splices/main?scale=drilled"] {
      expect anonymous().get(path).status() == 401 and ann.get(path).status() == 403
    }
  })
}
