// Tests of the list of withdrawn samples.
import server/scenarios { TestClient }
import ./readme { readme_example }
import ./scenes {
  depths_in, fault, member_with, places_at, record_at, sign_up, with_saved_data, with_server,
  withdraw_samples,
}

const on_ccsf = "/measurements?type=caco3&scale=ccsf"

// Both of B-1's samples in README.md's example have to be listed, as Ann withdrew them.
fn check_both_listed(reader: TestClient) {
  listed = reader.get("{on_ccsf}&withdrawn=true")
  expect depths_in(listed) == [2.8, 4]
  var cursor = ""
  for i, value in ["41.50", "63.2"] {
    page = reader.get("{on_ccsf}&withdrawn=true&limit=1&cursor={cursor}")
    expect page.json_at("items.0.value") == value
      and page.text_at("items.0.withdrawal.signed.by") == "ann"
    by_id = reader.get("/samples/{page.text_at("items.0.id")}?scale=ccsf").body
    expect page.json_at("items") == "[{by_id}]" and listed.json_at("items.{i}") == by_id
    expect (page.json_at("next") == "null") == (i == 1)
    if i == 0 { cursor = page.text_at("next") }
  }
}

test "withdrawn samples are listed by themselves, with who withdrew them" with scenarios {
  with_server(() => {
    chief = readme_example()
    in_b = chief.get(on_ccsf)
    ids = [in_b.text_at("items.0.id"), in_b.text_at("items.1.id")]
    _ = record_at(chief, "caco3", "A", 1, [(2, 100)])
    expect withdraw_samples(member_with("ann", ["technician"]), ids).status() == 204

    expect places_at(chief, on_ccsf) == "A1 2.5000"
    expect places_at(chief, "{on_ccsf}&withdrawn=false") == "A1 2.5000"
    check_both_listed(member_with("rae", ["reader"]))
    expect places_at(chief, "{on_ccsf}&withdrawn=true&from_m=3") == "B1 4.0000"
    expect places_at(chief, "{on_ccsf}&withdrawn=true&hole=A") == ""
    expect sign_up("sam").get("{on_ccsf}&withdrawn=true").status() == 403
  })
}

test "withdrawn is true or false, and a splice doesn't take it" with scenarios {
  with_server(() => {
    chief = readme_example()
    for path in [
      "{on_ccsf}&withdrawn=maybe",
      "{on_ccsf}&withdrawn",
      "{on_ccsf}&withdrawn=",
      "{on_ccsf}&withdrawn=true&withdrawn=false",
      "/splices/main/measurements?type=caco3&withdrawn=true",
      "/splices/main/measurements?type=caco3&withdrawn=false",
    ] {
      expect fault(chief.get(path)) == "400 bad_request withdrawn"
    }
  })
}

test "other ways to write true and false mean the same" with scenarios {
  with_server(() => {
    chief = readme_example()
    for (yes, no) in [("TRUE", "False"), ("1", "0"), ("yes", "no"), ("on", "off")] {
      expect places_at(chief, "{on_ccsf}&withdrawn={yes}") == ""
      expect places_at(chief, "{on_ccsf}&withdrawn={no}") == "B1 2.8000, B1 4.0000"
    }
  })
}

// The last build that couldn't list withdrawn samples saved these files. It was sent README's
// example, and then Ann withdrew both samples.
const old_data = embed "../test/before_withdrawn_lists/"

test "samples that were withdrawn before they could be listed are found too" with scenarios {
  with_saved_data(old_data, "rae", reader => {
    check_both_listed(reader)
    expect places_at(reader, on_ccsf) == ""
  })
}
