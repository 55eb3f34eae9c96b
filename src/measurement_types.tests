import server/scenarios
import ./scenes { define_type, member_with, with_server }

test "a lab lead defines a type once, and anyone with a role reads it" with scenarios {
  with_server(() => {
    (lead, tech) = (member_with("lea", ["lab_lead"]), member_with("tom", ["technician"]))
    body = `{"name":"caco3","values":{"kind":"number","unit":"wt%","min":0,"max":100}}`
    expect tech.post("/types", body).status() == 403
    expect lead.post("/types", body).status() == 201
    expect lead.post("/types", `{"name":"caco3","values":{"kind":"text"}}`).status() == 409

    shown = tech.get("/types/caco3")
    expect shown.json_at("values") == `{"kind":"number","unit":"wt%","min":0,"max":100}`
    expect shown.text_at("defined.by") == "lea"
    expect tech.get("/types/ph").status() == 404
  })
}

test "a type with a bad name, or that no value could fit, is refused" with scenarios {
  with_server(() => {
    lead = member_with("lea", ["lab_lead"])
    for body in [
      `{"name":"a b","values":{"kind":"text"}}`,
      `{"name":"a","values":{"kind":"number","unit":"g","min":2,"max":1}}`,
      `{"name":"a","values":{"kind":"number","unit":"g","max":1e999}}`,
      `{"name":"a","values":{"kind":"choice","choices":[]}}`,
    ] {
      expect lead.post("/types", body).status() == 400
    }
  })
}

test "types are listed by name, a page at a time" with scenarios {
  with_server(() => {
    lead = member_with("lea", ["lab_lead"])
    for name in ["ms", "gra", "ngr"] { define_type(lead, name) }
    first = lead.get("/types?limit=2")
    expect first.text_at("items.0.name") == "gra" and first.int_at("items.size") == 2
    second = lead.get("/types?limit=2&cursor={first.text_at("next")}")
    expect second.text_at("items.0.name") == "ngr" and second.json_at("next") == "null"
  })
}
